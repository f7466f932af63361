// The three gigs. Each has a stage and a tune.
import ./track { Track, flat, hill, jump, loop_the_loop, ramp }
import ./tune { Tune, dorian, major, minor }

// `hue` is the color of the stage lights, in degrees.
pub table Course | title: Str       | blurb: Str                        | hue: Int {
  soundcheck     | "Soundcheck"     | "Gentle ramps and two jumps"      | 275
  overpass       | "Neon Overpass"  | "Steep hills and your first loop" | 190
  encore         | "The Big Encore" | "Fast, with loops back to back"   | 345
}

pub fn Course.track(self) -> Track {
  Track(match self {
    :soundcheck => flat(22)
      + hill(2, 14)
      + flat(8)
      + jump(6)
      + flat(8)
      + ramp(5, 17)
      + flat(6)
      + ramp(5, -17)
      + flat(6)
      + hill(2, 22)
      + flat(6)
      + jump(8)
      + flat(8)
    :overpass => flat(14)
      + hill(3, 22)
      + flat(5)
      + jump(6)
      + flat(7)
      + loop_the_loop()
      + flat(9)
      + ramp(5, 27)
      + flat(4)
      + jump(8)
      + flat(5)
      + ramp(5, -27)
      + flat(6)
      + loop_the_loop()
      + flat(7)
      + hill(1, 25)
      + flat(7)
    :encore => flat(13)
      + hill(1, 26)
      + hill(2, 30)
      + flat(4)
      + loop_the_loop()
      + flat(5)
      + jump(8)
      + flat(4)
      + ramp(4, 34)
      + flat(3)
      + jump(6)
      + flat(3)
      + ramp(4, -34)
      + flat(5)
      + loop_the_loop()
      + flat(4)
      + loop_the_loop()
      + flat(6)
      + hill(2, 30)
      + flat(4)
      + jump(10)
      + flat(8)
  })
}

pub fn Course.tune(self) -> Tune {
  match self {
    :soundcheck => soundcheck_tune
    :overpass => overpass_tune
    :encore => encore_tune
  }
}

const soundcheck_tune = Tune {
  beat: 600,
  home: 45,
  scale: minor,
  chords: [0, 5, 2, 6],
  bass: "0--0..0-0-..4-7.",
  guitar: "..0...00..0...0.",
  organ: "0-----0-------..",
  horns: "................0..0..0---......",
  choir: "0--------------.",
  keytar: "4--4--7-6-4-2-3-" + "2-----0-..0-2-3-" + "4--4--6-4-3-2-4-" + "3-----1-----....",
}

const overpass_tune = Tune {
  beat: 540,
  home: 38,
  scale: dorian,
  chords: [0, 2, 3, 3],
  bass: "0-7.0-7.0-7.0.47",
  guitar: "0..0..0...0.0...",
  organ: "..0-..0-..0-..0-",
  horns: "0--...0-........" + "........0.0.0---",
  choir: "0--------------.",
  keytar: "7--7--6-7---9-8-" + "9--8--6-4-----.." + "5--7--8-7-5-3-4-" + "5-----7-----....",
}

const encore_tune = Tune {
  beat: 480,
  home: 40,
  scale: major,
  chords: [0, 4, 5, 3],
  bass: "0-0-0-0-0-0-7-4-",
  guitar: "0--0--0-0--0--0-",
  organ: "0-------0-----..",
  horns: "......0-..0-0---" + "0---............",
  choir: "0--------------.",
  keytar: "4-4-7---9--8--7-" + "8-----6---4---.." + "5-5-7---9--8--7-" + "7-----5---7-8---",
}

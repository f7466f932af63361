// What the band plays.
import ./band { Lineup, Member, full_size, members_of }
import ./sounds { Drum, Note, Sound }
import ./timing { BeatLength }

pub const minor = [0, 2, 3, 5, 7, 8, 10]
pub const dorian = [0, 2, 3, 5, 7, 9, 10]
pub const major = [0, 2, 4, 5, 7, 9, 11]

// A part has a character for each sixteenth note, and repeats. A digit starts a note, `-` holds it
// and `.` is a rest. The keytar's digits count up the scale from the key's note, and the bass's
// from the bar's chord. The others play that whole chord.
pub type Part = Text where it.size > 0 and it.size % 16 == 0

// `home` is the key's note in the bass, and `chords` has a degree of the scale for each bar.
pub data Tune {
  beat: BeatLength,
  home: Int,
  scale: [Int; 7],
  chords: [Int; 4],
  bass: Part,
  guitar: Part,
  organ: Part,
  horns: Part,
  choir: Part,
  keytar: Part,
}

pub fn Tune.bar(self) -> Int { 4 * @beat }
pub fn Tune.beats_a_minute(self) -> Int { 60_000 / @beat }

// The notes that start on a sixteenth of the song, from the members who are on stage.
pub fn Tune.notes_at(self, sixteenth: Size, lineup: Lineup) -> List<Note> {
  claim every note in result {
    members_of(lineup).any(member => member.instrument == note.instrument)
  }

  members_of(lineup).flat_map(member => @notes_of(member, sixteenth))
}

// Everyone holds the home chord to end the song.
pub fn Tune.last_chord(self, lineup: Lineup) -> List<Note> {
  claim every note in result {
    members_of(lineup).any(member => member.instrument == note.instrument)
  }

  members_of(lineup).flat_map(member => @voice(member, 0, 0, 3 * @beat))
}

// Every sound that a show of this tune can make, with the first to be needed at the front.
pub fn Tune.repertoire(self) -> List<Sound> {
  var notes: List<Note> = [click(0), click(1)]
  for member in Member.all {
    for sixteenth in 0..64 { notes.append(@notes_of(member, sixteenth)) }
  }

  notes.append([Note { instrument: :cheer }, Note { instrument: :groan }] + @last_chord(full_size))
  var sounds = Set.of(Drum.all.map(drum => Sound.drum(drum)))
  for note in notes { sounds.add(:note(note)) }
  sounds.keys()
}

// The bandleader's sticks, which are higher on the first beat of a bar.
pub fn click(beat: Int) -> Note {
  Note { instrument: :click, pitch: if beat % 4 == 0 { 91 } else { 86 } }
}

fn Tune.notes_of(self, member: Member, sixteenth: Size) -> List<Note> {
  claim every note in result { note.instrument == member.instrument }

  part = @part_of(member)
  place = sixteenth % part.size
  digit = part[place].to_digit(10) else return []
  var held = 1
  while part.bytes.get(place + held) == some('-') { held += 1 }
  @voice(member, @chords[sixteenth / 16 % 4], digit, held * @beat / 4)
}

fn Tune.part_of(self, member: Member) -> Str {
  match member {
    :bass => @bass
    :guitar => @guitar
    :organ => @organ
    :horns => @horns
    :choir => @choir
    :keytar => @keytar
  }
}

fn Tune.voice(self, member: Member, chord: Int, digit: Int, length: Int) -> List<Note> {
  claim every note in result { note.instrument == member.instrument }

  pitches: List<Int> = match member {
    :bass => [@pitch(chord + digit) - if chord > 3 { 12 } else { 0 }]
    :keytar => [@pitch(digit) + 24]
    :guitar => @triad(chord, 52)
    :organ => @triad(chord, 62)
    :horns => @triad(chord, 58)
    :choir => @triad(chord, 65)
  }

  pitches.map(pitch => Note { instrument: member.instrument, pitch, length })
}

fn Tune.pitch(self, degree: Int) -> Int {
  @home + @scale[degree.floor_mod(7)] + 12 * degree.floor_div(7)
}

// A chord is folded into the octave from `lowest`, so that each voice moves as little as it can.
fn Tune.triad(self, chord: Int, lowest: Int) -> List<Int> {
  [0, 2, 4].map(above => lowest + (@pitch(chord + above) - lowest).floor_mod(12))
}

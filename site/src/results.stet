// The panel beside a playback, which says how the show went and saves its song.
import worker
import ./audio/mixdown
import ./game
import ./ride
import ./rules/band { full_size }
import ./rules/review { Review, three_star_percent, two_star_percent, verdict }
import ./rules/sounds { Cue }
import ./trophies { StarRow }

// A stalled network may delay the file by five seconds at most, and a timer can be late.
const longest_load = 3s

// Mixing takes a moment, so it's done in a worker while the playback goes on. If the worker can't
// be loaded in time, the page does it.
action save_song() {
  skip if running

  (cues, name) = (ride.song(), "drum-cage-{ride.course.name}.wav")
  bytes = await mix_in_worker(cues) else mixdown.song_file(cues)
  Files.download(Files.from_bytes(name, "audio/wav", bytes))
}

// Only the loading is timed, since a long song may take longer than that to mix.
fn mix_in_worker(cues: List<Cue>) -> List<u8>? {
  var mixer = try await race(
    () => await worker.keep(() => copy cues),
    () => {
      await sleep(longest_load)
      none
    },
  )

  await mixer.run(kept => mixdown.song_file(kept))
}

pub view Results() {
  live summary = Review(ride.show)

  <section class="panel results" aria-label="How it went">
    <p class="kicker">
      if ride.driver == :roadie { "The roadie's song" } else { "Your song" }
      " · {ride.course.title}"
    </p>
    <div class="verdict">
      <h2>{verdict(@summary.stars)}</h2>
      <StarRow stars={@summary.stars}/>
    </div>
    <dl>
      <Figure
        label={if ride.is_new_record { "Points: a new best!" } else { "Points" }}
        text={ride.show.points.with_commas()}
      />
      <Figure label="On the beat" text="{@summary.percent_on_time}%"/>
      <Figure label="Biggest band" text="{@summary.biggest_band} of {full_size}"/>
      <Figure label="Fills landed" text="{@summary.fills_landed} of {@summary.jumps}"/>
    </dl>
    match @summary.stars {
      0 => <p class="hint">"The stadium closed before you reached the flag."</p>
      1 => <p class="hint">"Keep {two_star_percent}% of the beats for a second star."</p>
      2 => <p class="hint">"Keep {three_star_percent}% of the beats for the third star."</p>
      else => {}
    }
    // Only a player who reached the flag has a best to lose.
    if trophies.is_unsaved and ride.driver == :player and @summary.stars > 0 {
      <p class="hint" role="alert">"Your best couldn't be saved on this device."</p>
    }
    <div class="row">
      <button class="primary" on.click={game.start(:player)}>
        if ride.driver == :roadie { "Your turn" } else { "Roll again" }
      </button>
      <button aria-busy={save_song.running} on.click={save_song()}>"Save song"</button>
      <button on.click={game.open_lobby(ride.course)}>"Courses"</button>
    </div>
  </section>
}

view Figure(label: Str, text: Str) {
  <div><dt>{label}</dt><dd>{text}</dd></div>
}

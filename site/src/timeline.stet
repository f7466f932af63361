// The whole song at a glance, with the controls for its playback. The drawing's units are
// milliseconds across and lanes down.
import icons { Icon }
import ./picture/paint { color_of }
import ./playback
import ./ride
import ./rules/review { clock_text }
import ./rules/show { Show }
import ./rules/sounds { Cue, Drum }

live drums = ride.rims.drums()

// There's a lane for each different drum, one for missed beats, and three for the band.
live lane_count = @drums.size + 4

pub view Timeline() {
  live now = playback.time.to_int_clamped(0)
  live length = ride.show.now()
  live hits = ride.song().filter(cue => cue.is_hit())
  var dragging_pointer: Int? = none

  fn grab(event: PointerEvent) {
    @dragging_pointer = event.id
    follow(event)
  }

  // A drag may go past either end.
  fn follow(event: PointerEvent) {
    if @dragging_pointer != some(event.id) { return }
    playback.seek((event.x / event.width * F64(@length)).to_int_clamped(0, @length))
  }

  <section class="panel timeline" aria-label="Playback" style.--lanes={@lane_count}>
    <div class="transport">
      <button
        class="icon primary"
        autofocus
        aria-label={if playback.is_playing { "Pause the song" } else { "Play the song" }}
        on.click={playback.toggle()}
      >
        <Icon name={if playback.is_playing { icons.pause } else { icons.play }}/>
      </button>
      <span class="clock">"{clock_text(@now)} / {clock_text(@length)}"</span>
    </div>
    <ol class="names" class.crowded={@drums.size > 4} aria-label="Drums">
      for drum in @drums key drum.name {
        <li style.color={color_of(drum)}><span>{drum.label}</span></li>
      }
    </ol>
    // A slider's travel is shorter than its box, so this one only takes the keys. A click on its
    // label gives it the focus.
    <label
      class="lanes"
      on.pointerdown={if event.button == 0 { grab(event) }}
      on.pointermove={follow(event)}
      on.pointerup={@dragging_pointer = none}
      on.pointercancel={@dragging_pointer = none}
    >
      <svg viewBox="0 0 {@length} {@lane_count}" preserveAspectRatio="none" aria-hidden="true">
        <Lanes hits={@hits}/>
        <path class="cursor" d="M{@now} 0V{@lane_count}"/>
      </svg>
      <input
        type="range"
        aria-label="Place in the song"
        aria-valuetext={clock_text(@now)}
        min="0"
        max={@length / 1_000}
        value={@now / 1_000}
        on.input={playback.seek(1_000 * value)}
      />
    </label>
    <ul class="legend">
      <li class="hits">{@hits.size.with_noun("hit", "hits")}</li>
      <li class="jumps">"Jumps"</li>
      <li class="misses">"Off the beat"</li>
      <li class="size">"Band"</li>
    </ul>
  </section>
}

view Lanes(hits: [Cue]) {
  for landing in ride.show.landings key landing.at {
    <rect
      class="flight"
      x={landing.took_off}
      width={landing.at - landing.took_off}
      height={@drums.size}
    />
  }
  for lane, drum in @drums key lane {
    <path class="lane" d={lane_path(hits, drum, lane)} stroke={color_of(drum)}/>
  }
  <path class="off-beat" d={off_beat_path(ride.show, @drums.size)}/>
  <path class="lineup" d={lineup_path(ride.show, @lane_count)}/>
}

fn lane_path(hits: [Cue], drum: Drum, lane: Int) -> Text {
  hits.filter(cue => cue.sound == :drum(drum)).map(cue => "M{cue.at} {lane}v1").join("")
}

fn off_beat_path(show: Show, lane: Int) -> Text {
  var path = ""
  for i, mark in show.band.marks {
    if mark == :on_beat { continue }
    path.add("M{show.time_of_mark(i) - show.tune.beat / 2} {lane}.5h{show.tune.beat}")
  }

  path
}

// This steps up half a lane for each member of the band.
fn lineup_path(show: Show, bottom: Int) -> Text {
  bars = show.lineups.map(lineup => "V{F64(bottom) - F64(lineup) / 2.0}h{show.tune.bar()}")
  "M0 {bottom}{bars.join("")}V{bottom}z"
}

// Plays cues through the browser's Web Audio. It's behind a port so that a test can listen in.
import browser
import ../rules/sounds { Cue, Sound }
import ./signal { sample_rate }
import ./sync { Feed, Sync }
import ./synth

pub port Speaker {
  // Call this from a click or a key press, since a browser allows no sound before one.
  wake()

  // Whether there's a sound card that isn't running. What's played meanwhile is lost.
  is_asleep() -> Bool

  // Whether sound that was running has stopped since the last `wake`, even if it has come back. The
  // cues that hadn't started are held.
  was_interrupted() -> Bool

  // Synthesizes a sound ahead of time, so that no frame has to wait for it.
  prepare(sound: Sound)

  // `now` is where the show's clock stands.
  play(cues: [Cue], feed: Feed, now: Int)

  // Takes back the cues that haven't started. The next `play` puts them ahead of its own.
  hold()

  // Cuts off all that's sounding or about to.
  hush()

  // Takes back the cues that haven't started, and keeps them out of reach of `play` and `hush`.
  set_aside()

  // Hushes, and then holds the cues that were set aside.
  bring_back()
  set_muted(is_muted: Bool)
}

// Each sound goes through `bus`, which `hush` swaps for a new one, and then through `volume`.
data Output { context: AudioContext, bus: GainNode, volume: GainNode }

// A cue that the card has been given, and when it's to start by the card's clock.
data Booking { cue: Cue, source: AudioBufferSourceNode, starts_at: Int }

// A sound that's due within this many milliseconds may be on its way out of the card already.
const too_late_to_hold = 20

var output: Output? = none
var bookings: List<Booking> = []
var held: List<Cue> = []
var aside: List<Cue> = []
var buffers = Map<Sound, AudioBuffer>()
var clocks = Sync()
var level = 1.0
var was_running = false
var has_stopped = false

pub data WebAudio {}

// Each call passes on to the function of the same name below.
pub WebAudio is Speaker {
  fn wake(self) { wake() }
  fn is_asleep(self) -> Bool { is_asleep() }
  fn was_interrupted(self) -> Bool { was_interrupted() }
  fn prepare(self, sound: Sound) { prepare(sound) }
  fn play(self, cues: [Cue], feed: Feed, now: Int) { play(cues, feed, now) }
  fn hold(self) { hold() }
  fn hush(self) { hush() }
  fn set_aside(self) { set_aside() }
  fn bring_back(self) { bring_back() }
  fn set_muted(self, is_muted: Bool) { set_muted(is_muted) }
}

fn wake() {
  if @output is none and window.supports("AudioContext") { @output = open_output() }
  if @output is some(output) { resume(output.context) }
  check_card()
  @has_stopped = false
  @clocks.interrupt()
}

fn is_asleep() -> Bool { @output is some(output) and output.context.state != :running }

fn was_interrupted() -> Bool {
  check_card()
  @has_stopped
}

// Sounds that are left on a stopped card would play whenever it came back, so they're taken off.
fn check_card() {
  is_running = @output is not none and not is_asleep()
  if @was_running and not is_running {
    @has_stopped = true
    hold()
  }

  @was_running = is_running
}

// The sound can go and come back between two frames.
task watch_card {
  run while @output is not none

  if @output is some(output) { output.context.on_statechange(_ => check_card()) }
}

action resume(context: AudioContext) {
  overlap if running

  // If the browser refuses, the show goes on in silence, and the next click asks again.
  await context.resume() catch _ {}
}

fn open_output() -> Output {
  context = AudioContext(latency_hint: :interactive)
  (bus, volume) = (GainNode(context), GainNode(context, gain: @level))
  limiter = DynamicsCompressorNode(context, threshold: -5, knee: 3, ratio: 20, attack: 0.001)
  bus.connect(volume).connect(limiter).connect(context.destination)
  Output { context, bus, volume }
}

fn prepare(sound: Sound) {
  if window.supports("AudioBuffer") { _ = buffer_for(sound) }
}

fn buffer_for(sound: Sound) -> AudioBuffer {
  if @buffers.get(sound) is some(buffer) { return buffer }
  samples = synth.render(sound).map(sample => F32(sample))
  buffer = AudioBuffer(length: samples.size, sample_rate: sample_rate)
  buffer.copy_to_channel(samples, 0)
  @buffers[sound] = buffer
  buffer
}

fn card_time(context: AudioContext) -> Int {
  (context.current_time * 1000.0).ceil().to_int_clamped()
}

fn play(new_cues: [Cue], feed: Feed, now: Int) {
  // The card's clock runs on while a sound is being made, so a reading from before that is stale.
  claim before synth.render(_) { card_time never called }

  Output { context, bus, .. } = @output else return
  @held.extend(new_cues)
  cues = replace(edit @held, [])

  // The clock of a context that isn't running stands still, so its cues would all come at once.
  if cues.is_empty() or is_asleep() { return }
  ready = cues.map(cue => buffer_for(cue.sound))
  card_now = card_time(context)
  @bookings.retain(booking => booking.starts_at > card_now)
  for i, placed in @clocks.place(cues, feed, now, card_now) {
    source = AudioBufferSourceNode(context, buffer: ready[i])
    source.connect(StereoPannerNode(context, pan: synth.pan(placed.sound))).connect(bus)
    source.start(F64(placed.at) / 1000.0)
    @bookings.push(Booking { cue: cues[i], source, starts_at: placed.at })
  }
}

fn hold() {
  Output { context, .. } = @output else return

  // Nothing is on its way out of a card that has stopped.
  cutoff = card_time(context) + if is_asleep() { 0 } else { too_late_to_hold }
  for booking in @bookings.filter(it => it.starts_at > cutoff) {
    booking.source.stop()
    @held.push(booking.cue)
  }

  // What's left will have started before any new cue can, so the clocks are lined up afresh.
  (@bookings, @clocks) = ([], Sync())
}

fn hush() {
  // No sound from the old place is left to be played at the new one.
  claim if old @output is not none { @held.is_empty() and @bookings.is_empty() }

  Output { context, bus, volume } = @output else return
  bus.gain.set_target_at_time(0, context.current_time, 0.015)
  fresh = GainNode(context)
  fresh.connect(volume)
  (@output, @clocks) = (Output { context, bus: fresh, volume }, Sync())
  (@bookings, @held) = ([], [])
}

fn set_aside() {
  hold()
  @aside = replace(edit @held, [])
}

fn bring_back() {
  hush()
  @held = replace(edit @aside, [])
}

fn set_muted(is_muted: Bool) {
  @level = if is_muted { 0.0 } else { 1.0 }
  if @output is some(output) {
    output.volume.gain.set_target_at_time(@level, output.context.current_time, 0.015)
  }
}

// What the checks share.

// The lengths of the frames that a check goes round. Long ones get through a song soonest.
const longFrames = [240]
const unevenFrames = [16, 40, 36, 8, 40, 32]
const stallingFrames = [248, 16, 16, 200, 248, 16, 40, 16, 16, 132]

// A sound that's cut off fades, and can't be measured after this long.
const fadeTime = 160

// Rounding to 16 bits moves a sample by less than this. Every sound peaks at over 0.04.
const tolerance = 0.001

function expect(isTrue, complaint) {
  if (!isTrue) throw new Error(complaint)
}

function between(samples, from, to) {
  return samples.subarray(from * samplesAMs, to * samplesAMs)
}

function dot(a, b) {
  return a.reduce((sum, sample, i) => sum + sample * (b[i] ?? 0), 0)
}

// When the song began in a recording, given that it was within 800 ms of `earliest`.
function findStart(recording, song, earliest) {
  const opening = between(song, 0, 300)
  const likeness = Array.from({ length: 800 }, (_, delay) => {
    return dot(opening, between(recording, earliest + delay, Infinity))
  })
  return earliest + likeness.indexOf(Math.max(...likeness))
}

// From `from` to `to`, the recording has the song that began at `start`, sample for sample, and
// nothing else. A sound that's missing, doubled or a millisecond out of place fails this.
function expectSong(recording, song, start, from, to) {
  const heard = between(recording, from, to)
  const wanted = between(song, from - start, to - start)

  // The file was turned down to fit its loudest sample.
  const gain = dot(heard, wanted) / dot(wanted, wanted)
  expect(gain > 0.99, `the recording has only ${gain} of the song's level`)
  const wrong = heard.findIndex((sample, i) => Math.abs(sample - gain * (wanted[i] ?? 0)) > tolerance)
  expect(wrong < 0, `the sound is wrong ${from - start + wrong / samplesAMs} ms into the song`)
}

function expectSilence(recording, from, to) {
  const loud = between(recording, from, to).findIndex(sample => Math.abs(sample) > tolerance)
  expect(loud < 0, `there's a sound ${loud / samplesAMs} ms into what should be silence`)
}

function expectSameSounds(heard, wanted) {
  expect(heard.length === wanted.length, `there were ${heard.length} sounds, not ${wanted.length}`)
  const wrong = heard.findIndex((sound, i) => sound.buffer !== wanted[i].buffer)
  expect(wrong < 0, `sound ${wrong} is the wrong one`)
}

// Whether a show has ended, and its playback is under way.
function isPlayingBack() {
  return control("Pause the song") !== undefined
}

// Plays a show on, and stops at the frame in which its playback begins.
async function finishShow(frames = longFrames) {
  await playUntil(isPlayingBack, frames)
}

// Plays a playback to its end.
async function finishPlayback(frames = longFrames) {
  await playUntil(() => control("Play the song"), frames)
}

// Plays the quickest show.
async function race(frames = longFrames) {
  await click("Start the show")
  holdKey("ArrowRight")
  await finishShow(frames)
}

// Takes all the sounds that have been started off the list.
function takeSounds() {
  return starts.splice(0)
}

function tempo() {
  return parseInt(document.querySelector(".tempo").textContent)
}

function saysInterrupted() {
  return document.body.textContent.includes("The sound was interrupted")
}

async function put(place, drum) {
  document.querySelector(`#place-${place}`).click()
  await click(drum)
}

// A show reads the saved wheel as it begins.
function fillWheelWith(drum) {
  localStorage.setItem("wheel", JSON.stringify({ places: Array(16).fill(drum) }))
}

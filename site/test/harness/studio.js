// This runs before the page, and takes over its frames and its sound card. Both clocks move only
// when a check moves them, so a slow machine gets the same answers. Times are in milliseconds.

const samplesAMs = 32
const longestRecording = 180_000

let now = 0

// The card's clock stands still while it isn't running. A recording and `starts` go by this one.
let cardNow = 0
let card = null
let channelCount = 1

// How long the card takes to start running, once it's been asked to.
let wakingTime = 0

// How long each sound takes to synthesize, and how far that has moved the card's clock in this frame.
let synthesisTime = 0
let busyTime = 0

// Chromium's own Web Audio, rendering to memory. Like a real card, it's suspended until resumed.
window.AudioContext = class extends OfflineAudioContext {
  state = "suspended"

  constructor() {
    super(channelCount, longestRecording * samplesAMs, 1000 * samplesAMs)
    card = this
  }

  get currentTime() {
    return super.currentTime + busyTime / 1000
  }

  async resume() {
    if (this.state === "suspended") this.wakesAt ??= now + wakingTime
    this.wakeIfDue()
  }

  wakeIfDue() {
    if (now >= this.wakesAt) this.become("running")
  }

  become(state) {
    Object.assign(this, { state, wakesAt: undefined })
    this.dispatchEvent(new Event("statechange"))
  }

  async playUntil(time) {
    // It stops at the end of the block of 4 ms that has this time in it.
    const stopped = this.suspend((time - 1) / 1000)
    if (this.rendering) await super.resume()
    else this.rendering = this.startRendering()
    await stopped
  }

  // Ends the recording, and gives all the samples of its first channel.
  async finish() {
    await super.resume()
    return (await this.rendering).getChannelData(0)
  }
}

// The saved song has no limiter and no stereo, so these two pass their sound straight through.
const realNodes = { DynamicsCompressorNode, StereoPannerNode }
window.DynamicsCompressorNode = window.StereoPannerNode = class extends GainNode {}

function useLimiterAndStereo() {
  Object.assign(window, realNodes)
  channelCount = 2
}

// Each sound that the page has handed over: its buffer, when it's to start, and when it was given.
const starts = []
const startSource = AudioBufferSourceNode.prototype.start
AudioBufferSourceNode.prototype.start = function (when = 0, ...rest) {
  starts.push({ source: this, buffer: this.buffer, at: Math.round(when * 1000), given: cardNow + busyTime })
  startSource.call(this, when, ...rest)
}

// A sound that's stopped before its start is never heard, so it comes off that list.
const stopSource = AudioBufferSourceNode.prototype.stop
AudioBufferSourceNode.prototype.stop = function () {
  const index = starts.findIndex(sound => sound.source === this && sound.at > cardNow)
  if (index >= 0) starts.splice(index, 1)
  stopSource.call(this)
}

const copyToChannel = AudioBuffer.prototype.copyToChannel
AudioBuffer.prototype.copyToChannel = function (...samples) {
  busyTime += synthesisTime
  copyToChannel.apply(this, samples)
}

// No check looks at the canvas, and painting it would take most of their time.
for (const name of ["fill", "fillRect", "stroke"]) CanvasRenderingContext2D.prototype[name] = () => {}

const frameCallbacks = new Map()
let lastFrameId = 0
window.requestAnimationFrame = callback => {
  frameCallbacks.set(++lastFrameId, callback)
  return lastFrameId
}
window.cancelAnimationFrame = id => frameCallbacks.delete(id)

// A frame's length is a multiple of 4.
async function frame(length) {
  now += length
  if (length > 0 && card.state === "running") await card.playUntil(cardNow += length)
  card?.wakeIfDue()
  busyTime = 0
  const callbacks = [...frameCallbacks.values()]
  frameCallbacks.clear()
  for (const callback of callbacks) callback(now)
  await scheduler.postTask(() => {})
}

// These two go round and round a list of frames' lengths.
async function playUntil(isDone, lengths) {
  for (let i = 0; !isDone(); i++) await frame(lengths[i % lengths.length])
}

async function playFor(time, lengths) {
  const end = now + time
  await playUntil(() => now >= end, lengths)
}

// Waits for something that takes real time, with both of the page's clocks standing still.
async function waitFor(what, find) {
  const deadline = Date.now() + 60_000
  while (!find()) {
    if (Date.now() > deadline) throw new Error(`never found ${what}`)
    await new Promise(resolve => setTimeout(resolve, 10))
    await frame(0)
  }
  return find()
}

function control(label) {
  return [...document.querySelectorAll("button, input")]
    .find(element => (element.ariaLabel ?? element.textContent.trim()) === label)
}

async function click(label) {
  const button = await waitFor(label, () => control(label))
  button.click()
  await frame(0)
}

async function slide(label, value) {
  control(label).value = value
  control(label).dispatchEvent(new Event("input", { bubbles: true }))
  await frame(0)
}

// A page test's window can't be made as small as a real one or a frame can.
async function resize(width, height) {
  Object.assign(window, { innerWidth: width, innerHeight: height })
  window.dispatchEvent(new Event("resize"))
  await frame(0)
}

async function hideAndShow() {
  for (const [hidden, visibilityState] of [[true, "hidden"], [false, "visible"]]) {
    for (const [name, value] of Object.entries({ hidden, visibilityState })) {
      Object.defineProperty(document, name, { value, configurable: true })
    }
    document.dispatchEvent(new Event("visibilitychange", { bubbles: true }))
    await frame(0)
  }
}

function sendKey(type, code) {
  const event = new KeyboardEvent(type, { code, key: code, bubbles: true })
  document.querySelector("main").dispatchEvent(event)
}

const holdKey = code => sendKey("keydown", code)
const releaseKey = code => sendKey("keyup", code)

const savedFiles = []
const createObjectURL = URL.createObjectURL
URL.createObjectURL = blob => {
  savedFiles.push(blob)
  return createObjectURL(blob)
}

// The samples of the saved song. results.tests checks that this file is a mix of the show's tape.
async function savedSong() {
  await click("Save song")
  const file = await waitFor("the saved song", () => savedFiles.at(-1))
  return Float32Array.from(new Int16Array(await file.arrayBuffer(), 44), sample => sample / 32_000)
}

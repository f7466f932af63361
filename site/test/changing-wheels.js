#!/usr/bin/env -S python3 test/harness/driver.py
// What must come out of the sound card when a show goes by way of the workshop.

// Does `work` in the workshop, and takes the sounds that it made off the list.
async function visit(work) {
  await click("Build your wheel")
  const before = starts.length
  await work()
  await click("Done")
  starts.length = before
}

async function listenFor(time) {
  await click("Listen")
  await playFor(time, unevenFrames)
}

const untilASoundIsWaiting = frames => playUntil(() => starts.at(-1).at > cardNow + 20, frames)

// Each of these leaves the speaker in a different state.
const visits = [
  async () => {},
  async () => {
    await put(2, "Cowbell")
    await playFor(400, [100])
  },
  async () => {
    await click("Disco")
    await listenFor(1_000)
    await untilASoundIsWaiting([16])
  },
  async () => {
    await click("Rock")
    await listenFor(1_000)
    await untilASoundIsWaiting([16])
    card.become("suspended")
    await playFor(400, [100])
  },
]

const checks = {
  async "a visit loses none of the sounds that a pause left waiting, and adds none of its own"() {
    await click("Start the show")
    holdKey("ArrowRight")
    for (const isInterrupted of [true, false]) {
      for (const work of visits) {
        await playFor(1_000, stallingFrames)
        await untilASoundIsWaiting(stallingFrames)
        if (isInterrupted) card.become("suspended")
        else await click("Pause")

        await visit(work)
        await visit(visits[0])
        const before = starts.length
        await playFor(400, [100])
        expect(starts.length === before, "a sound started during the pause")
        expect(saysInterrupted() === isInterrupted, "the menu gives the wrong reason")
        await click("Carry on")
      }
    }

    await finishShow()
    const live = takeSounds()
    await finishPlayback()
    expectSameSounds(live, starts)
  },

  async "starting over after a visit drops the sounds that were waiting"() {
    await click("Watch the roadie")
    await playFor(2_000, unevenFrames)
    await untilASoundIsWaiting([16])
    const firstTry = starts.slice(0, 5)
    card.become("suspended")
    await visit(visits[0])
    await click("Start over")
    starts.length = 0
    await playFor(2_000, unevenFrames)
    expectSameSounds(starts.slice(0, 5), firstTry)
  },

  async "Done silences Listen, and the show and its playback then sound like the saved song"() {
    await click("Start the show")
    holdKey("ArrowRight")
    await playFor(2_000, unevenFrames)
    await click("Pause")
    await playFor(400, [100])
    await visit(async () => {
      await put(1, "Crash")
      await listenFor(10_000)
    })

    const left = now
    await playFor(1_000, [100])
    await click("Carry on")
    const [resumed, before] = [now, starts.length]
    await finishShow(unevenFrames)
    const showEnd = now
    const delay = Math.max(...starts.slice(before).map(sound => sound.at - sound.given))
    expect(delay <= 160, `the sound is ${delay} ms behind`)
    await finishPlayback([16, 248, 100, 248])

    const [song, recording] = [await savedSong(), await card.finish()]
    expectSilence(recording, left + fadeTime, resumed)
    const replayed = findStart(recording, song, showEnd)
    expectSong(recording, song, replayed, replayed, now)

    // The show was paused 1.6 s in, and the notes from before that have died away by 5 s.
    const rest = between(song, 5_000, Infinity)
    const start = findStart(recording, rest, resumed + 3_000)
    expectSong(recording, rest, start, start, showEnd)
  },
}

#!/usr/bin/env -S python3 test/harness/driver.py
// What must come out of a sound card that's slow to start, or is taken away.

// Where the wheel is on the course's map, or else where the playback's cursor is.
function place() {
  const [wheel, cursor] = [".map circle", ".cursor"].map(name => document.querySelector(name))
  return wheel?.getAttribute("cx") ?? cursor.getAttribute("d")
}

// Takes the sound away at 24 places, one of them before the first frame and some just as the player
// has gone on. Each time, nothing may move or start to sound until `goOn` is pressed.
async function interruptOften(goOn) {
  const heard = () => starts.filter(sound => sound.at <= cardNow).length
  for (let round = 0; round < 24; round++) {
    await playFor(round % 5 * 430, round % 2 === 0 ? unevenFrames : stallingFrames)
    card.become("suspended")
    const [stoppedAt, heardBefore] = [place(), heard()]

    // It comes back before the next frame, or later, or only once it's asked to.
    const absence = [0, 500, 2_400, Infinity][round % 4]
    await playFor(Math.min(absence, 2_400), [100])
    if (absence < Infinity) card.become("running")
    await playFor(400, [100])
    expect(place() === stoppedAt && control(goOn), `it rolled on by itself in round ${round}`)
    expect(heard() === heardBefore, `a sound started during the pause in round ${round}`)
    expect(saysInterrupted() === (goOn === "Carry on"), `the words are wrong in round ${round}`)

    wakingTime = round * 80
    await click(goOn)
    await playUntil(() => card.state === "running", [40])
  }
}

const checks = {
  async "a card that's slow to start misses none of the show"() {
    wakingTime = 1_500
    await race()
    const live = takeSounds()
    await finishPlayback()
    expectSameSounds(live, starts)
  },

  async "a card that never starts holds the show up for just two seconds, and never pauses it"() {
    wakingTime = Infinity
    await click("Watch the roadie")
    await playUntil(() => tempo() > 0 || now > 5_000, [100])
    expect(now === 2_500, `the wheel set off after ${now} ms`)
    await playUntil(() => control("Play the song") || control("Carry on"), longFrames)
    const [reached, length] = document.querySelector(".clock")?.textContent.split(" / ") ?? []
    expect(reached && reached === length, "the show or its playback was paused")
  },

  async "a card that dozes off in each pause misses none of the show or its playback"() {
    const wakingTimes = [16, 300, 700, 1_900]
    async function playWithNaps(pause, carryOn) {
      for (wakingTime of wakingTimes) {
        await playFor(4_000, longFrames)
        await click(pause)
        await frame(400)
        card.become("suspended")
        await click(carryOn)
      }
    }

    await click("Start the show")
    holdKey("ArrowRight")
    await playWithNaps("Pause", "Carry on")
    await finishShow()
    const napping = takeSounds()
    await playWithNaps("Pause the song", "Play the song")
    await finishPlayback()
    expectSameSounds(takeSounds(), napping)

    await click("Play the song")
    await finishPlayback()
    expectSameSounds(napping, starts)
  },

  async "a card that comes back picks up the song, and doesn't play what it missed"() {
    await race()
    wakingTime = Infinity
    card.become("suspended")
    await frame(16)
    expect(control("Play the song"), "the playback went on")
    await click("Play the song")

    // It waits for two of these seconds, and plays the other two in silence.
    await playFor(4_000, [100])
    card.become("running")
    const resumed = cardNow
    await playFor(6_000, unevenFrames)

    // The notes that it missed have died away within three seconds.
    const [song, recording] = [await savedSong(), await card.finish()]
    const rest = between(song, 5_000, Infinity)
    const start = findStart(recording, rest, resumed + 3_000)
    expectSong(recording, rest, start, start, cardNow)
  },

  async "a show pauses when its sound is taken away, and loses none of it"() {
    await click("Start the show")
    holdKey("ArrowRight")
    await playFor(10_400, [200])
    card.become("suspended")
    const stoppedAt = place()
    await playFor(3_000, [200])
    card.become("running")
    await playFor(2_000, [200])
    expect(place() === stoppedAt, "the wheel rolled on")
    expect(saysInterrupted(), "the menu doesn't say why the show is paused")

    await click("Carry on")
    await playFor(2_000, [200])
    holdKey("Escape")
    await frame(200)
    expect(control("Carry on") && !saysInterrupted(), "a pause by Esc is blamed on the sound")
    await click("Carry on")
    await finishShow()
    const live = takeSounds()
    await finishPlayback()
    expectSameSounds(live, starts)
  },

  async "a playback pauses when its sound is taken away, and then plays the rest"() {
    await race()
    const live = takeSounds()
    await playFor(5_000, [200])
    card.become("suspended")
    const stoppedAt = place()
    await playFor(3_000, [200])
    card.become("running")
    await playFor(2_000, [200])
    expect(place() === stoppedAt && control("Play the song"), "the playback went on")

    await click("Play the song")
    await finishPlayback()
    expectSameSounds(starts, live)
  },

  async "a show whose sound never comes back pauses once, and then goes on in silence"() {
    await click("Start the show")
    holdKey("ArrowRight")
    await playFor(10_400, [200])
    wakingTime = Infinity
    card.become("suspended")
    const stoppedAt = place()
    await playFor(3_000, [200])
    expect(saysInterrupted(), "the show didn't pause")

    await click("Carry on")
    await playFor(2_000, [200])
    expect(place() === stoppedAt, "the wheel didn't wait for the sound")
    await frame(200)
    expect(place() !== stoppedAt, "the wheel is still waiting")
    await playUntil(() => isPlayingBack() || control("Carry on"), longFrames)
    expect(isPlayingBack(), "the show paused again")
  },

  async "however the sound is taken from a show or its playback, it waits, and loses nothing"() {
    await click("Start the show")
    holdKey("ArrowRight")
    await interruptOften("Carry on")
    await finishShow()
    const live = takeSounds()
    await interruptOften("Play the song")
    await finishPlayback()
    const replayed = takeSounds()

    await click("Play the song")
    await finishPlayback()
    const unbroken = takeSounds()
    expectSameSounds(live, unbroken)
    expectSameSounds(replayed, unbroken)
  },

  async "sound that comes back to a silent show is prompt, and is missed if it goes again"() {
    await click("Watch the roadie")
    wakingTime = Infinity
    for (const isPausedFirst of [false, true, false]) {
      await playFor(1_000, unevenFrames)
      if (isPausedFirst) await click("Pause")
      card.become("suspended")
      await frame(16)
      expect(control("Carry on"), "the roadie rolled on")
      expect(saysInterrupted() !== isPausedFirst, "the menu gives the wrong reason")
      await click("Carry on")
      await playFor(6_000, [200])
      expect(!control("Carry on"), "a show that had no sound was paused")

      const [before, returned] = [starts.length, cardNow]
      expect(starts.every(sound => sound.at <= returned), "an old sound is still waiting")
      card.become("running")
      await playFor(1_000, unevenFrames)
      const delays = starts.slice(before).map(sound => sound.at - sound.given)
      expect(delays.length > 0 && Math.max(...delays) <= 160, `the sounds are late by ${delays}`)
    }
  },

  async "muting pauses nothing, and nor does sound that's taken away in the lobby"() {
    await click("Watch the roadie")
    await click("Mute")
    await playFor(1_000, [100])
    expect(!control("Carry on"), "muting paused the show")

    await click("Pause")
    await click("Choose a course")
    card.become("suspended")
    await playFor(1_000, [100])
    expect(control("Start the show"), "the lobby has gone")
    await click("Watch the roadie")
    await playFor(1_000, [100])
    expect(!control("Carry on"), "the next show was paused")
  },
}

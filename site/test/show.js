#!/usr/bin/env -S python3 test/harness/driver.py
// What must come out of the sound card in a live show.

const checks = {
  async "a show and its playback both sound just like the saved song"() {
    await race(unevenFrames)
    const showEnd = now

    // The first frame is quick, so only reading ahead can get the playback through the slow ones.
    await finishPlayback([16, 248, 100, 248])

    const [song, recording] = [await savedSong(), await card.finish()]
    for (const [from, to] of [[0, showEnd], [showEnd, now]]) {
      const start = findStart(recording, song, from)
      expectSong(recording, song, start, start, to)
    }
  },

  async "through the limiter, both ears get the whole band's song, and it never clips"() {
    useLimiterAndStereo()
    await click("The Big Encore")
    await click("Watch the roadie")
    await finishShow()
    starts.length = 0
    await finishPlayback()

    // The limiter looks 6 ms ahead, which delays the sound by that much.
    const start = starts[0].at + 6
    const [song, left] = [await savedSong(), await card.finish()]
    const right = (await card.rendering).getChannelData(1)
    expect(left.some((sample, i) => Math.abs(sample - right[i]) > 0.02), "there's no stereo")
    for (const ear of [left, right]) {
      expect(ear.every(sample => Math.abs(sample) < 1), "the sound clips")
      for (let at = 0; at + 3_000 < now - start; at += 1_000) {
        const heard = between(ear, start + at, start + at + 1_000)
        const wanted = between(song, at, at + 1_000)
        const likeness = dot(heard, wanted) / Math.sqrt(dot(heard, heard) * dot(wanted, wanted))
        expect(likeness > 0.98, `at ${at} ms, its likeness to the song is only ${likeness}`)
      }
    }
  },

  async "sixteen crashes don't clip, live or in the saved song"() {
    useLimiterAndStereo()
    fillWheelWith("crash")
    await click("The Big Encore")
    await click("Watch the roadie")
    await finishShow()
    expect(document.querySelector(".hits").textContent === "769 hits", "it's the wrong wheel")

    const [song, left] = [await savedSong(), await card.finish()]
    for (const ear of [left, (await card.rendering).getChannelData(1)]) {
      expect(ear.every(sample => Math.abs(sample) < 1), "the sound clips")
    }

    // A song that's turned down to fit touches the top just once.
    const loudest = song.filter(sample => Math.abs(sample) >= 1)
    expect(loudest.length <= 1, `${loudest.length} of the file's samples are at the top`)
  },

  async "stalls lose no sound of a show, swap none, and move none in its playback"() {
    await race(stallingFrames)
    const [showEnd, live] = [now, takeSounds()]
    await finishPlayback(stallingFrames)

    expect(live.length === starts.length, `the show had ${live.length} of ${starts.length} sounds`)
    for (const [i, sound] of live.entries()) {
      expect(sound.buffer === starts[i].buffer, `sound ${i} isn't the playback's`)
      expect(sound.at >= sound.given, `sound ${i} was put in the past`)
      const order = sounds => Math.sign(sounds[i].at - (sounds[i - 1]?.at ?? 0))
      expect(order(live) === order(starts), `sound ${i} was out of order`)
    }

    const [song, recording] = [await savedSong(), await card.finish()]
    const start = findStart(recording, song, showEnd)
    expectSong(recording, song, start, start, now)
  },

  async "the sound catches up with the wheel after a stall"() {
    await click("Watch the roadie")
    await playFor(2_000, [248])
    await playFor(2_000, unevenFrames)
    const delay = starts.at(-1).at - starts.at(-1).given
    expect(delay <= 160, `the sound is still ${delay} ms behind`)
  },

  async "a sound that isn't ready in time isn't put in the past"() {
    // With no timers, nothing is synthesized ahead.
    await click("Soundcheck")
    window.setTimeout = () => 0
    synthesisTime = 100
    await click("The Big Encore")
    await click("Watch the roadie")
    let slowFrames = 0
    while (now < 4_000) {
      await frame(Math.max(16, busyTime))
      if (busyTime > 0) slowFrames += 1
    }

    expect(slowFrames > 0, "every sound was ready")
    const late = starts.filter(sound => sound.at < sound.given)
    expect(late.length === 0, `${late.length} of ${starts.length} sounds were put in the past`)
  },

  async "a page that's muted before its first show stays silent"() {
    await click("Mute")
    await click("Watch the roadie")
    await playFor(2_000, unevenFrames)
    expect(starts.length > 0, "the show hasn't begun")
    expectSilence(await card.finish(), 0, now)
  },
}

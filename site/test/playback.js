#!/usr/bin/env -S python3 test/harness/driver.py
// What must come out of the sound card when a playback is paused, sought in or muted.

const checks = {
  async "a short pause doesn't use up a playback's head start"() {
    await race()
    await playFor(1_000, unevenFrames)
    await click("Pause the song")
    await frame(200)
    await click("Play the song")
    await playFor(1_000, unevenFrames)
    const headStart = starts.at(-1).at - starts.at(-1).given
    expect(headStart >= 250, `a sound was handed over only ${headStart} ms early`)
  },

  async "a playback that's paused before its first sound is silent, and then plays it all"() {
    await race()
    await frame(16)
    await click("Pause the song")
    const paused = now
    await playFor(2_000, unevenFrames)
    await click("Play the song")
    const resumed = now
    await playFor(3_000, unevenFrames)

    const [song, recording] = [await savedSong(), await card.finish()]
    expectSilence(recording, paused + fadeTime, resumed)
    const start = findStart(recording, song, resumed)
    expectSong(recording, song, start, start, now)
  },

  async "however a playback is paused, each sound starts once, in step with the picture"() {
    await race()
    starts.length = 0
    await finishPlayback()
    const unbroken = takeSounds()

    // The sound is never ahead of the timeline's cursor, or more than 160 ms behind it.
    const dueBy = time => unbroken.filter(sound => sound.at - unbroken[0].at <= time).length
    async function watchFor(time) {
      const end = now + time
      await playUntil(() => {
        const cursor = parseInt(document.querySelector(".cursor").getAttribute("d").slice(1))
        const heard = starts.filter(sound => sound.at <= now).length
        expect(heard <= dueBy(cursor), `a sound is ahead of the picture at ${cursor} ms`)
        expect(heard >= dueBy(cursor - 160), `a sound is missing at ${cursor} ms`)
        return now >= end
      }, unevenFrames)
    }

    for (let round = 0; round < 24; round++) {
      await click("Play the song")
      await watchFor(round * 137 % 600)
      await (round % 2 === 0 ? click("Pause the song") : hideAndShow())
      await watchFor(round * 211 % 450)
    }

    await click("Play the song")
    await finishPlayback()
    expectSameSounds(starts, unbroken)
  },

  async "a seek during a pause drops the sounds that were held back"() {
    await race()
    await playFor(5_000, unevenFrames)
    await click("Pause the song")
    await slide("Place in the song", 0)
    const sought = now
    await click("Play the song")
    await playFor(3_000, unevenFrames)

    const [song, recording] = [await savedSong(), await card.finish()]
    expectSong(recording, song, findStart(recording, song, sought), sought + fadeTime, now)
  },

  async "leaving a place in a playback drops the sounds that were waiting there"() {
    await race()
    const live = takeSounds()
    await finishPlayback()
    const unbroken = takeSounds()

    async function pauseWithSoundsWaiting() {
      await playUntil(() => starts.at(-1).at > cardNow + 100, [40])
      await click("Pause the song")
      starts.length = 0
    }

    async function expectOnly(wanted) {
      await playFor(3_000, [40])
      expect(starts.length > 5, "it isn't playing")
      expectSameSounds(starts, wanted.slice(0, starts.length))
    }

    await click("Play the song")
    await playFor(20_000, [200])
    await pauseWithSoundsWaiting()
    await slide("Place in the song", 5)
    await click("Play the song")
    await expectOnly(unbroken.filter(sound => sound.at - unbroken[0].at >= 5_000))

    await pauseWithSoundsWaiting()
    await click("Roll again")
    await expectOnly(live)
  },

  async "a seek cuts off the old place, and muting silences the new one"() {
    await race()
    const song = await savedSong()
    await playFor(5_000, unevenFrames)
    await slide("Place in the song", 0)
    const sought = now
    await playFor(3_000, unevenFrames)
    await click("Mute")
    const muted = now
    await playFor(2_000, unevenFrames)
    await click("Mute")
    const unmuted = now
    await playFor(2_000, unevenFrames)
    await click("Courses")
    const left = now
    await playFor(2_000, unevenFrames)

    const recording = await card.finish()
    const start = findStart(recording, song, sought)
    expectSong(recording, song, start, sought + fadeTime, muted)
    expectSilence(recording, muted + fadeTime, unmuted)
    expectSong(recording, song, start, unmuted + fadeTime, left)
    expectSilence(recording, left + fadeTime, now)
  },
}

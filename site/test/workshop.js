#!/usr/bin/env -S python3 test/harness/driver.py
// What must come out of the sound card in the workshop.

function isListening() {
  return control("Listen").ariaPressed === "true"
}

const checks = {
  async "a drum that's put in a place sounds once and promptly, even if the card is slow to start"() {
    wakingTime = 600
    await click("Build your wheel")
    await put(2, "Cowbell")
    await playFor(1_000, unevenFrames)
    expect(starts.length === 1, `the first drum sounded ${starts.length} times`)

    await click("Listen")
    await playFor(5_000, unevenFrames)
    await click("Listen")
    starts.length = 0
    for (const drum of ["Crash", "Shaker"]) {
      await put(4, drum)
      await playFor(500, unevenFrames)
    }

    expect(starts.length === 2, `two drums made ${starts.length} sounds`)
    expect(starts.every(sound => sound.at - sound.given <= 40), "a drum was late")
  },

  async "Listen keeps exact time, is off for good once the sound goes, and can be muted"() {
    wakingTime = 600
    await click("Build your wheel")
    await click("Listen")
    await playFor(3_000, unevenFrames)
    const times = starts.slice(0, 9).map(sound => sound.at - starts[0].at)
    expect(`${times}` === "0,0,300,600,600,900,1200,1200,1500", `the sounds came at ${times}`)

    for (const absence of [0, 1_000]) {
      await playUntil(() => starts.at(-1).at > cardNow, [16])
      card.become("suspended")
      starts.splice(0, Infinity, ...starts.filter(sound => sound.at > cardNow))
      await playFor(absence, [100])
      card.become("running")
      await playFor(1_000, [100])
      expect(!isListening() && starts.length === 0, "Listen went on")

      // The sound that was waiting isn't played with the next one.
      await put(2, "Tom")
      await playFor(200, [100])
      expect(starts.length === 1, `one drum made ${starts.length} sounds`)
      await click("Listen")
      await playFor(1_000, unevenFrames)
    }

    await click("Mute")
    const muted = cardNow
    await playFor(2_000, unevenFrames)
    expect(isListening(), "muting turned Listen off")
    const recording = await card.finish()
    expect(between(recording, 0, muted).some(sample => sample > 0.1), "Listen was silent")
    expectSilence(recording, muted + fadeTime, cardNow)
  },
}

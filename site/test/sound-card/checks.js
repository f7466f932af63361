// What must come out of the sound card. Each check gets a fresh page, in the studio of studio.js.

const checks = {
  async "a show and its playback both sound just like the saved song"() {
    await race(unevenFrames)
    const showEnd = now

    // The first frame is quick, so only reading ahead can get the playback through the slow ones.
    await playUntil(() => control("Play the song"), [16, 248, 100, 248])

    const [song, recording] = [await savedSong(), await card.finish()]
    for (const [from, to] of [[0, showEnd], [showEnd, now]]) {
      const start = findStart(recording, song, from)
      expectSong(recording, song, start, start, to)
    }
  },

  async "through the limiter, both ears get the whole band's song, and it never clips"() {
    useLimiterAndStereo()
    await click("The Big Encore")
    await click("Watch the roadie")
    await playUntil(() => control("Pause the song"), [240])
    starts.length = 0
    await playUntil(() => control("Play the song"), [240])

    // The limiter looks 6 ms ahead, which delays the sound by that much.
    const start = starts[0].at + 6
    const [song, left] = [await savedSong(), await card.finish()]
    const right = (await card.rendering).getChannelData(1)
    expect(left.some((sample, i) => Math.abs(sample - right[i]) > 0.02), "there's no stereo")
    for (const ear of [left, right]) {
      expect(ear.every(sample => Math.abs(sample) < 1), "the sound clips")
      for (let at = 0; at + 3_000 < now - start; at += 1_000) {
        const heard = between(ear, start + at, start + at + 1_000)
        const wanted = between(song, at, at + 1_000)
        const likeness = dot(heard, wanted) / Math.sqrt(dot(heard, heard) * dot(wanted, wanted))
        expect(likeness > 0.98, `at ${at} ms, its likeness to the song is only ${likeness}`)
      }
    }
  },

  async "sixteen crashes don't clip, live or in the saved song"() {
    useLimiterAndStereo()
    fillWheelWith("crash")
    await click("The Big Encore")
    await click("Watch the roadie")
    await playUntil(() => control("Pause the song"), [240])
    expect(document.querySelector(".hits").textContent === "769 hits", "it's the wrong wheel")

    const [song, left] = [await savedSong(), await card.finish()]
    for (const ear of [left, (await card.rendering).getChannelData(1)]) {
      expect(ear.every(sample => Math.abs(sample) < 1), "the sound clips")
    }

    // A song that's turned down to fit touches the top just once.
    const loudest = song.filter(sample => Math.abs(sample) >= 1)
    expect(loudest.length <= 1, `${loudest.length} of the file's samples are at the top`)
  },

  async "stalls lose no sound of a show, swap none, and move none in its playback"() {
    await race(stallingFrames)
    const [showEnd, live] = [now, starts.splice(0)]
    await playUntil(() => control("Play the song"), stallingFrames)

    expect(live.length === starts.length, `the show had ${live.length} of ${starts.length} sounds`)
    for (const [i, sound] of live.entries()) {
      expect(sound.buffer === starts[i].buffer, `sound ${i} isn't the playback's`)
      expect(sound.at >= sound.given, `sound ${i} was put in the past`)
      const order = sounds => Math.sign(sounds[i].at - (sounds[i - 1]?.at ?? 0))
      expect(order(live) === order(starts), `sound ${i} was out of order`)
    }

    const [song, recording] = [await savedSong(), await card.finish()]
    const start = findStart(recording, song, showEnd)
    expectSong(recording, song, start, start, now)
  },

  async "the sound catches up with the wheel after a stall"() {
    await click("Watch the roadie")
    await playFor(2_000, [248])
    await playFor(2_000, unevenFrames)
    const delay = starts.at(-1).at - starts.at(-1).given
    expect(delay <= 160, `the sound is still ${delay} ms behind`)
  },

  async "a sound that isn't ready in time isn't put in the past"() {
    // With no timers, nothing is synthesized ahead.
    await click("Soundcheck")
    window.setTimeout = () => 0
    synthesisTime = 100
    await click("The Big Encore")
    await click("Watch the roadie")
    let slowFrames = 0
    while (now < 4_000) {
      await frame(Math.max(16, busyTime))
      if (busyTime > 0) slowFrames += 1
    }

    expect(slowFrames > 0, "every sound was ready")
    const late = starts.filter(sound => sound.at < sound.given)
    expect(late.length === 0, `${late.length} of ${starts.length} sounds were put in the past`)
  },

  async "a short pause doesn't use up a playback's head start"() {
    await race([240])
    await playFor(1_000, unevenFrames)
    await click("Pause the song")
    await frame(200)
    await click("Play the song")
    await playFor(1_000, unevenFrames)
    const headStart = starts.at(-1).at - starts.at(-1).given
    expect(headStart >= 250, `a sound was handed over only ${headStart} ms early`)
  },

  async "a show plays on after its window has been squeezed to nothing"() {
    await click("Watch the roadie")
    for (const [width, height] of [[640, 0], [0, 480], [0, 0]]) {
      await resize(width, height)
      await playFor(200, [100])
      await resize(640, 480)
      const before = starts.length
      await playFor(1_000, [100])
      expect(starts.length > before, `the show stopped at ${width} by ${height}`)
    }
  },

  async "a window that loses the focus pauses the show with its plain menu, and lets go of the keys"() {
    const leaning = () => document.querySelectorAll(".pad[aria-pressed=true]").length
    await click("Start the show")
    holdKey("ArrowRight")
    await playFor(2_000, [100])
    expect(leaning() === 1, "the key doesn't lean")

    window.dispatchEvent(new Event("blur"))
    await frame(100)
    expect(control("Carry on") && !saysInterrupted(), "the plain menu isn't up")
    await click("Carry on")
    await playFor(400, [100])
    expect(!control("Carry on") && leaning() === 0, "the drummer still leans")
  },

  async "a playback that's paused before its first sound is silent, and then plays it all"() {
    await race([240])
    await frame(16)
    await click("Pause the song")
    const paused = now
    await playFor(2_000, unevenFrames)
    await click("Play the song")
    const resumed = now
    await playFor(3_000, unevenFrames)

    const [song, recording] = [await savedSong(), await card.finish()]
    expectSilence(recording, paused + fadeTime, resumed)
    const start = findStart(recording, song, resumed)
    expectSong(recording, song, start, start, now)
  },

  async "however a playback is paused, each sound starts once, in step with the picture"() {
    await race([240])
    starts.length = 0
    await playUntil(() => control("Play the song"), [240])
    const unbroken = starts.splice(0)

    // The sound is never ahead of the timeline's cursor, or more than 160 ms behind it.
    const dueBy = time => unbroken.filter(sound => sound.at - unbroken[0].at <= time).length
    async function watchFor(time) {
      const end = now + time
      await playUntil(() => {
        const cursor = parseInt(document.querySelector(".cursor").getAttribute("d").slice(1))
        const heard = starts.filter(sound => sound.at <= now).length
        expect(heard <= dueBy(cursor), `a sound is ahead of the picture at ${cursor} ms`)
        expect(heard >= dueBy(cursor - 160), `a sound is missing at ${cursor} ms`)
        return now >= end
      }, unevenFrames)
    }

    for (let round = 0; round < 24; round++) {
      await click("Play the song")
      await watchFor(round * 137 % 600)
      await (round % 2 === 0 ? click("Pause the song") : hideAndShow())
      await watchFor(round * 211 % 450)
    }

    await click("Play the song")
    await playUntil(() => control("Play the song"), [240])
    expectSameSounds(starts, unbroken)
  },

  async "a seek during a pause drops the sounds that were held back"() {
    await race([240])
    await playFor(5_000, unevenFrames)
    await click("Pause the song")
    await slide("Place in the song", 0)
    const sought = now
    await click("Play the song")
    await playFor(3_000, unevenFrames)

    const [song, recording] = [await savedSong(), await card.finish()]
    expectSong(recording, song, findStart(recording, song, sought), sought + fadeTime, now)
  },

  async "leaving a place in a playback drops the sounds that were waiting there"() {
    await race([240])
    const live = starts.splice(0)
    const unbroken = await finishPlayback()

    async function pauseWithSoundsWaiting() {
      await playUntil(() => starts.at(-1).at > cardNow + 100, [40])
      await click("Pause the song")
      starts.length = 0
    }

    async function expectOnly(wanted) {
      await playFor(3_000, [40])
      expect(starts.length > 5, "it isn't playing")
      expectSameSounds(starts, wanted.slice(0, starts.length))
    }

    await click("Play the song")
    await playFor(20_000, [200])
    await pauseWithSoundsWaiting()
    await slide("Place in the song", 5)
    await click("Play the song")
    await expectOnly(unbroken.filter(sound => sound.at - unbroken[0].at >= 5_000))

    await pauseWithSoundsWaiting()
    await click("Roll again")
    await expectOnly(live)
  },

  async "a page that's muted before its first show stays silent"() {
    await click("Mute")
    await click("Watch the roadie")
    await playFor(2_000, unevenFrames)
    expect(starts.length > 0, "the show hasn't begun")
    expectSilence(await card.finish(), 0, now)
  },

  async "a seek cuts off the old place, and muting silences the new one"() {
    await race([240])
    const song = await savedSong()
    await playFor(5_000, unevenFrames)
    await slide("Place in the song", 0)
    const sought = now
    await playFor(3_000, unevenFrames)
    await click("Mute")
    const muted = now
    await playFor(2_000, unevenFrames)
    await click("Mute")
    const unmuted = now
    await playFor(2_000, unevenFrames)
    await click("Courses")
    const left = now
    await playFor(2_000, unevenFrames)

    const recording = await card.finish()
    const start = findStart(recording, song, sought)
    expectSong(recording, song, start, sought + fadeTime, muted)
    expectSilence(recording, muted + fadeTime, unmuted)
    expectSong(recording, song, start, unmuted + fadeTime, left)
    expectSilence(recording, left + fadeTime, now)
  },

  async "a drum that's put in a place sounds once and promptly, even if the card is slow to start"() {
    wakingTime = 600
    await click("Build your wheel")
    await put(2, "Cowbell")
    await playFor(1_000, unevenFrames)
    expect(starts.length === 1, `the first drum sounded ${starts.length} times`)

    await click("Listen")
    await playFor(5_000, unevenFrames)
    await click("Listen")
    starts.length = 0
    for (const drum of ["Crash", "Shaker"]) {
      await put(4, drum)
      await playFor(500, unevenFrames)
    }

    expect(starts.length === 2, `two drums made ${starts.length} sounds`)
    expect(starts.every(sound => sound.at - sound.given <= 40), "a drum was late")
  },

  async "Listen keeps exact time, is off for good once the sound goes, and can be muted"() {
    wakingTime = 600
    await click("Build your wheel")
    await click("Listen")
    await playFor(3_000, unevenFrames)
    const times = starts.slice(0, 9).map(sound => sound.at - starts[0].at)
    expect(`${times}` === "0,0,300,600,600,900,1200,1200,1500", `the sounds came at ${times}`)

    for (const absence of [0, 1_000]) {
      await playUntil(() => starts.at(-1).at > cardNow, [16])
      card.become("suspended")
      starts.splice(0, Infinity, ...starts.filter(sound => sound.at > cardNow))
      await playFor(absence, [100])
      card.become("running")
      await playFor(1_000, [100])
      expect(!isListening() && starts.length === 0, "Listen went on")

      // The sound that was waiting isn't played with the next one.
      await put(2, "Tom")
      await playFor(200, [100])
      expect(starts.length === 1, `one drum made ${starts.length} sounds`)
      await click("Listen")
      await playFor(1_000, unevenFrames)
    }

    await click("Mute")
    const muted = cardNow
    await playFor(2_000, unevenFrames)
    expect(isListening(), "muting turned Listen off")
    const recording = await card.finish()
    expect(between(recording, 0, muted).some(sample => sample > 0.1), "Listen was silent")
    expectSilence(recording, muted + fadeTime, cardNow)
  },

  async "just the chosen drum in a place's list is outlined, and its tick is beside its name"() {
    await click("Build your wheel")
    document.querySelector("#place-7").click()
    const chosen = await waitFor("the list", () => control("Ride"))
    const outlined = [...document.querySelectorAll("[role=menuitemradio]")]
      .filter(item => getComputedStyle(item).boxShadow !== "none")
    expect(outlined.length === 1 && outlined[0] === chosen, `${outlined.length} drums are outlined`)
    const tick = getComputedStyle(chosen, "::after")
    expect(tick.content !== "none" && tick.marginLeft === "0px", `the tick is ${tick.marginLeft} away`)
  },

  async "the gauge has no green for a racer, until the wheel slows down"() {
    await click("Start the show")
    holdKey("ArrowRight")
    await playUntil(() => tempo() > 150, [40])
    expect(!isGaugeGreen(), `the gauge is green at a tempo of ${tempo()}`)
    releaseKey("ArrowRight")
    await playUntil(() => tempo() < 150, [40])
    expect(isGaugeGreen(), `the gauge is gray at a tempo of ${tempo()}`)
  },

  async "the gauge is green just in the air, or within half of the band's tempo either way"() {
    const seen = new Set()
    await click("The Big Encore")
    await click("Start the show")
    for (const [key, time] of [["ArrowLeft", 3_000], ["ArrowRight", 22_000], ["ArrowLeft", 8_000]]) {
      const end = now + time
      holdKey(key)
      await playUntil(() => {
        // The band plays at 125.
        const isInAir = document.querySelector(".gauge:is(.spin, .land)") !== null
        const isNear = 62.5 < Math.abs(tempo()) && Math.abs(tempo()) < 187.5
        expect(isGaugeGreen() === (isInAir || isNear), `the color is wrong at a tempo of ${tempo()}`)
        seen.add(`${isInAir} ${isNear} ${tempo() < 0}`)
        return now >= end
      }, [40])
      releaseKey(key)
    }

    expect(seen.size >= 6, `it met only these cases: ${[...seen]}`)
  },
}

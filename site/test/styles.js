#!/usr/bin/env -S python3 test/harness/driver.py
// Colors and outlines that come from a style sheet, which a page test can't read.

function isGaugeGreen() {
  const style = getComputedStyle(document.querySelector(".pocket"))
  const [red, green, blue] = style.fill.match(/\d+/g).map(Number)
  return green > Math.max(red, blue) + 20
}

const checks = {
  async "just the chosen drum in a place's list is outlined, and its tick is beside its name"() {
    await click("Build your wheel")
    document.querySelector("#place-7").click()
    const chosen = await waitFor("the list", () => control("Ride"))
    const outlined = [...document.querySelectorAll("[role=menuitemradio]")]
      .filter(item => getComputedStyle(item).boxShadow !== "none")
    expect(outlined.length === 1 && outlined[0] === chosen, `${outlined.length} drums are outlined`)
    const tick = getComputedStyle(chosen, "::after")
    expect(tick.content !== "none" && tick.marginLeft === "0px", `the tick is ${tick.marginLeft} away`)
  },

  async "the gauge has no green for a racer, until the wheel slows down"() {
    await click("Start the show")
    holdKey("ArrowRight")
    await playUntil(() => tempo() > 150, [40])
    expect(!isGaugeGreen(), `the gauge is green at a tempo of ${tempo()}`)
    releaseKey("ArrowRight")
    await playUntil(() => tempo() < 150, [40])
    expect(isGaugeGreen(), `the gauge is gray at a tempo of ${tempo()}`)
  },

  async "the gauge is green just in the air, or within half of the band's tempo either way"() {
    const seen = new Set()
    await click("The Big Encore")
    await click("Start the show")
    for (const [key, time] of [["ArrowLeft", 3_000], ["ArrowRight", 22_000], ["ArrowLeft", 8_000]]) {
      const end = now + time
      holdKey(key)
      await playUntil(() => {
        // The band plays at 125.
        const isInAir = document.querySelector(".gauge:is(.spin, .land)") !== null
        const isNear = 62.5 < Math.abs(tempo()) && Math.abs(tempo()) < 187.5
        expect(isGaugeGreen() === (isInAir || isNear), `the color is wrong at a tempo of ${tempo()}`)
        seen.add(`${isInAir} ${isNear} ${tempo() < 0}`)
        return now >= end
      }, [40])
      releaseKey(key)
    }

    expect(seen.size >= 6, `it met only these cases: ${[...seen]}`)
  },
}

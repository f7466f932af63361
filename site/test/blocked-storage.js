#!/usr/bin/env -S python3 test/harness/driver.py
// What the page must do when its storage is blocked. A page test can only make it full.

// This is what Chromium does to a site that may not keep data.
for (const name of ["localStorage", "sessionStorage"]) {
  Object.defineProperty(window, name, {
    get() {
      throw new DOMException("Access is denied for this document.", "SecurityError")
    },
  })
}

function texts(selector) {
  return [...document.querySelectorAll(selector)].map(element => element.textContent.trim())
}

function expectAlerts(wanted) {
  const alerts = texts("[role=alert]")
  expect(`${alerts}` === `${wanted}`, `the page's alerts are [${alerts}]`)
}

const checks = {
  async "the wheel, the muting and the best all last, and only the workshop and results say so"() {
    await click("Build your wheel")
    await click("Disco")
    expectAlerts(["This wheel can't be saved, so it lasts until a reload."])
    await click("Done")

    await click("Start the show")
    await click("Mute")
    expect(control("Mute").ariaPressed === "true", "Mute isn't pressed")
    expectAlerts([])
    holdKey("ArrowRight")
    await finishShow()
    expect(`${texts(".names li")}` === "Kick,Hat,Open hat", `the lanes are ${texts(".names li")}`)
    expectAlerts(["Your best couldn't be saved on this device."])

    const [points] = texts(".results dd")
    await click("Courses")
    expect(`${texts(".best")}` === points, `the lobby has [${texts(".best")}], and not ${points}`)
    expect(starts.length > 0, "the show had no sounds to mute")
    expectSilence(await card.finish(), 0, now)
  },
}

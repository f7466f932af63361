#!/usr/bin/env -S python3 test/harness/driver.py
// What a show must do when its window is squeezed or loses the focus. A page test can do neither.

const checks = {
  async "a show plays on after its window has been squeezed to nothing"() {
    await click("Watch the roadie")
    for (const [width, height] of [[640, 0], [0, 480], [0, 0]]) {
      await resize(width, height)
      await playFor(200, [100])
      await resize(640, 480)
      const before = starts.length
      await playFor(1_000, [100])
      expect(starts.length > before, `the show stopped at ${width} by ${height}`)
    }
  },

  async "a window that loses the focus pauses the show with its plain menu, and lets go of the keys"() {
    const leaning = () => document.querySelectorAll(".pad[aria-pressed=true]").length
    await click("Start the show")
    holdKey("ArrowRight")
    await playFor(2_000, [100])
    expect(leaning() === 1, "the key doesn't lean")

    window.dispatchEvent(new Event("blur"))
    await frame(100)
    expect(control("Carry on") && !saysInterrupted(), "the plain menu isn't up")
    await click("Carry on")
    await playFor(400, [100])
    expect(!control("Carry on") && leaning() === 0, "the drummer still leans")
  },
}

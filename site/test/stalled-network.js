#!/usr/bin/env -S python3 test/harness/driver.py
// What "Save song" must do when the network stops answering. A page test has no real worker.

// The server in harness/driver.py answers a stalled request after this long.
const stallTime = 10_000

const sleep = time => new Promise(resolve => setTimeout(resolve, time))

// Gives the file's digest, and how long the page sat idle for it. No tick comes while the page is
// mixing, so that time is left out, and a slow machine only counts fewer.
async function saveWith(network) {
  document.cookie = `network=${network}`
  const before = savedFiles.length
  let waited = 0
  const ticker = setInterval(() => waited += 100, 100)
  await click("Save song")
  const file = await waitFor("the saved song", () => savedFiles[before])
  clearInterval(ticker)
  await waitFor("the button to be ready", () => control("Save song").ariaBusy !== "true")
  const digest = await crypto.subtle.digest("SHA-256", await file.arrayBuffer())
  return { digest: new Uint8Array(digest).join(), waited }
}

// Presses "Save song" offline, and then once on each of these networks.
async function expectOneFileEach(networks) {
  await click("Watch the roadie")
  await finishShow()
  const offline = await saveWith("offline")
  for (const network of networks) {
    const { digest, waited } = await saveWith(network)
    expect(waited <= 5_000, `the file was held up for ${waited} ms on a ${network} network`)
    expect(digest === offline.digest, `a ${network} network gave a different file`)
  }

  await sleep(stallTime)
  const presses = networks.length + 1
  expect(savedFiles.length === presses, `${presses} presses gave ${savedFiles.length} files`)
}

const checks = {
  async "a network that doesn't answer holds the file up for five seconds at most"() {
    await expectOneFileEach(["silent"])
  },

  async "so does one that stops halfway through its answer"() {
    await expectOneFileEach(["halting"])
  },

  async "so does one that never stops, but is too slow"() {
    await expectOneFileEach(["trickling"])
  },

  async "a press isn't held up by the stall of the press before"() {
    await expectOneFileEach(["silent", "halting", "silent"])
  },

  async "once the network is back, the worker gives the same file"() {
    await click("Watch the roadie")
    await finishShow()
    const stalled = await saveWith("silent")
    const prompt = await saveWith("good")
    expect(prompt.digest === stalled.digest, "the worker gave a different file")
    expect(savedFiles.length === 2, `two presses gave ${savedFiles.length} files`)
  },
}

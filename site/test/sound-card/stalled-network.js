// What "Save song" must do when the network stops answering. A page test has no real worker.

// The server in driver.py answers a stalled request after this long.
const stallTime = 10_000

const sleep = time => new Promise(resolve => setTimeout(resolve, time))

// Gives the file's digest, and how long the page sat idle for it. No tick comes while the page is
// mixing, so that time is left out, and a slow machine only counts fewer.
async function saveWith(network) {
  document.cookie = `network=${network}`
  const before = savedFiles.length
  let waited = 0
  const ticker = setInterval(() => waited += 100, 100)
  await click("Save song")
  const file = await waitFor("the saved song", () => savedFiles[before])
  clearInterval(ticker)
  await waitFor("the button to be ready", () => control("Save song").ariaBusy !== "true")
  const digest = await crypto.subtle.digest("SHA-256", await file.arrayBuffer())
  return { digest: new Uint8Array(digest).join(), waited }
}

async function expectOneFileInTime(network) {
  await click("Watch the roadie")
  await playUntil(() => control("Pause the song"), [240])
  const offline = await saveWith("offline")
  const stalled = await saveWith(network)
  expect(stalled.waited <= 5_000, `the file was held up for ${stalled.waited} ms`)
  expect(stalled.digest === offline.digest, "the file isn't the same as it is offline")

  await sleep(stallTime + 3_000 - stalled.waited)
  expect(savedFiles.length === 2, `two presses gave ${savedFiles.length} files`)
}

const checks = {
  async "a network that doesn't answer holds the file up for five seconds at most"() {
    await expectOneFileInTime("silent")
  },
}

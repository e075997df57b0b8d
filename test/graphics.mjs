#!/usr/bin/env node
// Restarts Chromium's graphics process, which no page test can do, and compares the pictures.
import assert from "node:assert/strict"
import { inChromium, sleep } from "./chromium.mjs"

// Each canvas's checksum, and the mean of each color in each square of an 8 by 8 grid. They're read
// from a copy, since reading a canvas changes how the browser keeps it.
function pictures(tab) {
  return tab.run(() => [...document.querySelectorAll("canvas")].map(canvas => {
    const { id, width, height } = canvas
    const copy = new OffscreenCanvas(width, height).getContext("2d", { willReadFrequently: true })
    copy.drawImage(canvas, 0, 0)
    const bytes = copy.getImageData(0, 0, width, height).data
    const means = new Float64Array(8 * 8 * 4)
    let checksum = 0
    for (let i = 0; i < bytes.length; i++) {
      const [column, row] = [(i >> 2) % width * 8 / width | 0, (i >> 2) / width * 8 / height | 0]
      means[(row * 8 + column) * 4 + i % 4] += bytes[i] * 64 / (width * height)
      checksum = (checksum * 31 + bytes[i]) | 0
    }

    return { id, checksum, means: [...means] }
  }))
}

// Returns once the browser has given the page its canvases back, all blank.
async function restartGraphics(browser, tab, meanwhile = async () => {}) {
  await tab.run(() => {
    window.wasLost = window.isRestored = false
    const map = document.querySelector("#body-map")
    map.oncontextlost = () => { window.wasLost = true }
    map.oncontextrestored = () => { window.isRestored = true }
  })

  await browser.send("Browser.crashGpuProcess")
  await meanwhile()
  await tab.until(() => window.isRestored)
}

async function expectWithinTwoSeconds(what, tab, expected, matches) {
  for (const end = Date.now() + 2000; ; await sleep(100)) {
    const isLate = Date.now() > end
    const shown = await pictures(tab)
    const wrong = expected.filter((picture, i) => !matches(picture, shown[i]))
    if (wrong.length == 0) return
    assert(!isLate, `${what}, these didn't come back: ${wrong.map(({ id }) => id || "scenery")}`)
  }
}

const isSame = (a, b) => a.checksum == b.checksum

// The thread's kinks differ from one frame to the next, and edges from one way of drawing to another.
const isAlike = (a, b) => a.means.every((mean, i) => Math.abs(mean - b.means[i]) < 8)

await inChromium(async browser => {
  const tab = await browser.open("/?suit=10")
  await tab.press("Pull the thread")
  const off = await tab.press("Stop the thread", 215)
  const stopped = await pictures(tab)
  await restartGraphics(browser, tab)
  await expectWithinTwoSeconds("stopped", tab, stopped, isSame)
  assert.equal(await tab.text("#stake"), `${900 - off} stitches left`)

  await tab.press("Wolf")
  assert.equal(await tab.text("#stake"), `+${900 - off} points`)
  const unmasked = await pictures(tab)
  await restartGraphics(browser, tab)
  await expectWithinTwoSeconds("unmasked", tab, unmasked, isSame)
})

const stitchesOff = async tab => 900 - await tab.text("#stake strong")
const whileLost = tab => tab.until(() => window.wasLost)

// Each of these begins with suit 10 unpulled, and ends with its thread still.
const moments = {
  "before the pull": (browser, tab) => restartGraphics(browser, tab),

  "in a hidden tab": async (browser, tab) => {
    await tab.press("Pull the thread")
    await tab.press("Stop the thread", 20)
    await browser.open("/?suit=5", {})
    await restartGraphics(browser, tab, () => sleep(1000).then(() => tab.show()))
  },

  "just before an answer": async (browser, tab) => {
    await tab.press("Pull the thread")
    await tab.press("Stop the thread", 20)
    await restartGraphics(browser, tab, () => whileLost(tab).then(() => tab.press("Wolf")))
  },

  "just before a drill's suit is dealt": async (browser, tab) => {
    await tab.press("Blind spots")
    await restartGraphics(browser, tab, () => whileLost(tab).then(() => tab.press("Drill the horns")))
    await tab.press("Pull the thread")
    await tab.press("Stop the thread", 20)
  },

  "while a drill's thread runs": async (browser, tab) => {
    await tab.press("Blind spots")
    await tab.press("Drill the horns")
    await tab.press("Pull the thread")
    await sleep(1000)
    const [drill, off] = [await tab.text("#drill, .name"), await stitchesOff(tab)]
    await restartGraphics(browser, tab)
    assert(await tab.press("Stop the thread", 20) > off)
    assert.equal(await tab.text("#drill, .name"), drill)
  },
}

// What a window shows if it's brought to the same point, and its graphics were never restarted.
async function undisturbed(browser, tab) {
  const off = await stitchesOff(tab)
  if (off == 0) return pictures(await browser.open("/?suit=10"))
  await tab.run(off => {
    const number = JSON.parse(localStorage.journal).pulls.at(-1)
    localStorage["round/twin"] = JSON.stringify({ id: "twin", number, off, is_stopped: true })
    localStorage["round.pulled"] = "twin"
  }, off)

  const twin = await browser.open("/")
  if (await tab.text("#drill")) await twin.press("Blind spots")
  if (await tab.text("#legend")) await twin.press("Wolf")
  return pictures(twin)
}

// A canvas that the GPU draws is lost in other ways than one that it doesn't.
const accelerated = ["--enable-gpu", "--use-angle=swiftshader", "--ignore-gpu-blocklist"]
await Promise.all([[], accelerated].map(async flags => {
  for (const [moment, play] of Object.entries(moments)) {
    await inChromium(async browser => {
      const tab = await browser.open("/?suit=10")
      await play(browser, tab)
      const expected = await undisturbed(browser, tab)
      await expectWithinTwoSeconds(`${moment} ${flags}`, tab, expected, isAlike)
    }, flags)
  }
}))

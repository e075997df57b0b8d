#!/usr/bin/env node
// Restarts Chromium's graphics process, which no page test can do, and compares the pictures.
import assert from "node:assert/strict"
import { inChromium, sleep } from "./chromium.mjs"

// A checksum of each canvas. It's read from a copy, since reading a canvas changes how it's kept.
function pictures(tab) {
  return tab.run(() => [...document.querySelectorAll("canvas")].map(canvas => {
    const context = new OffscreenCanvas(canvas.width, canvas.height).getContext("2d")
    context.drawImage(canvas, 0, 0)
    const pixels = new Int32Array(context.getImageData(0, 0, canvas.width, canvas.height).data.buffer)
    return `${canvas.id} ${pixels.reduce((sum, pixel) => (sum * 31 + pixel) | 0, 0)}`
  }))
}

// Returns once the browser has given the page its canvases back, all blank.
async function restartGraphics(browser, tab, meanwhile = async () => {}) {
  await tab.run(() => {
    window.isRestored = false
    document.querySelector("#body-map").addEventListener("contextrestored", () => window.isRestored = true)
  })

  await browser.send("Browser.crashGpuProcess")
  await meanwhile()
  await tab.until(() => window.isRestored)
}

async function expectPictures(tab, expected) {
  await sleep(2000)
  assert.deepEqual(await pictures(tab), expected)
}

await inChromium(async browser => {
  const tab = await browser.open("/?suit=10")
  await tab.press("Pull the thread")
  const off = await tab.press("Stop the thread", 215)
  const stopped = await pictures(tab)
  await restartGraphics(browser, tab)
  await expectPictures(tab, stopped)
  assert.equal(await tab.text("#stake"), `${900 - off} stitches left`)

  await tab.press("Wolf")
  assert.equal(await tab.text("#stake"), `+${900 - off} points`)
  const unmasked = await pictures(tab)
  await restartGraphics(browser, tab)
  await expectPictures(tab, unmasked)
})

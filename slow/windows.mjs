#!/usr/bin/env node
// Races two real windows, 60 times each way, and plays a journal that nearly fills storage.
// It takes about 6 minutes. Run it from the project's top, after `stet release`.
import assert from "node:assert/strict"
import { inChromium, sleep } from "../test/chromium.mjs"

const tries = Number(process.argv[2] ?? 60)

async function expectText(tab, selector, expected) {
  for (let i = 0; i < 100 && await tab.text(selector) != expected; i++) await sleep(50)
  assert.equal(await tab.text(selector), expected)
}

const evening = points => `This evening ${points.toLocaleString("en")}`

async function check(title, times, play) {
  for (let i = 0; i < times; i++) await inChromium(browser => play(browser, i))
  console.log(`ok, ${times} of ${times}: ${title}`)
}

await check("an answer stays while its round runs in two windows", tries, async (browser, i) => {
  const first = await browser.open("/?suit=7")
  await first.press("Pull the thread")
  const tabs = [first, await browser.open("/")]
  await sleep(500 + 7 * i)
  const points = 900 - await tabs[i % 2].press("Bear")
  const verdict = await tabs[i % 2].text("#stake")
  assert.equal(verdict, `+${points} points`)
  await sleep(300)
  for (const tab of tabs) {
    await expectText(tab, "#score", evening(points))
    await tab.visit("/")
    await expectText(tab, "#score, #stake", `${evening(points)} | 900 stitches left`)
  }
})

await check("the last round to be pulled comes back", tries, async (browser, i) => {
  const [first, second] = [await browser.open("/?suit=7"), await browser.open("/?suit=10")]
  await first.press("Pull the thread")
  await sleep(500 + 7 * i)
  await second.press("Pull the thread")
  await sleep(500)
  const left = 900 - await second.press("Stop the thread")
  await second.visit("/")
  await expectText(second, "#stake, #message h2", `${left} stitches left | Welcome back. So, who’s in there?`)
  await second.press("Wolf")
  const points = 900 - await first.press("Bear")
  for (const tab of [first, second]) await expectText(tab, "#score", evening(left + points))
})

await check("two answers at the same moment both stay", tries, async browser => {
  const tabs = [await browser.open("/?suit=7"), await browser.open("/?suit=10")]
  for (const tab of tabs) await tab.press("Pull the thread")
  const offs = await Promise.all([tabs[0].press("Bear"), tabs[1].press("Wolf")])
  for (const tab of tabs) {
    await tab.visit("/")
    await expectText(tab, "#score", evening(1800 - offs[0] - offs[1]))
  }
})

await check("a page that the Back button restores gives no wool back", 1, async browser => {
  const tab = await browser.open("/?suit=7")
  await tab.press("Pull the thread")
  await tab.run(() => { window.isRestored = true })
  await tab.visit("/?suit=5")
  await tab.visit("/")
  await tab.until(() => document.querySelector("#stake strong").textContent <= 800)
  await tab.visit("/?suit=8")
  await tab.press("Pull the thread")
  await tab.run(() => history.go(-3))
  await tab.until(() => window.isRestored)
  await tab.press("Bear")
  const points = Number((await tab.text("#stake")).match(/^\+(\d+) points$/)[1])
  assert(points <= 800)
})

await check("25,000 answers and 1,000 dropped rounds", 1, async browser => {
  const tab = await browser.open("/")
  await tab.run(() => {
    const pulls = Array.from({ length: 25_000 }, (_, i) => 100_000_000 + i)
    const answer = { verdict: "sure", points: 100, lag: 9, showing: ["tail", "back"], clue: { part: "tail" } }
    localStorage.journal = JSON.stringify({ entries: pulls.map(number => ({ number, ...answer })), pulls })
    for (let number = 100; number < 1100; number++) {
      const id = crypto.randomUUID()
      localStorage[`round/${id}`] = JSON.stringify({ id, number, off: 100, is_stopped: true })
    }
  })

  const steps = {
    open: () => tab.visit("/?suit=7"),
    pull: () => tab.press("Pull the thread"),
    answer: () => tab.press("Bear"),
  }

  for (const [name, step] of Object.entries(steps)) {
    const start = Date.now()
    await step()
    await tab.text("#stake")
    console.log(`${name}: ${Date.now() - start} ms`)
  }

  const points = Number(await tab.text("#stake strong"))
  await tab.visit("/")
  await expectText(tab, "#score", evening(points))
})

// Plays the built site in Chromium, with its real clock, windows, storage and graphics process.
import { spawn } from "node:child_process"
import { once } from "node:events"
import { mkdtempSync, readFileSync, rmSync } from "node:fs"
import { createServer } from "node:http"
import { tmpdir } from "node:os"
import { extname, join } from "node:path"
import { setTimeout as sleep } from "node:timers/promises"

export { sleep }

const types = { ".html": "text/html", ".js": "text/javascript", ".css": "text/css" }

function serve(request, response) {
  const path = new URL(request.url, "http://site").pathname.replace(/\/$/, "/index.html")
  try {
    const body = readFileSync(join(process.env.SITE ?? "site/dist", path))
    response.writeHead(200, { "content-type": types[extname(path)] ?? "image/svg+xml" }).end(body)
  } catch {
    response.writeHead(404).end()
  }
}

// Calls `play` with a browser that has nothing saved.
export async function inChromium(play, flags = []) {
  const server = createServer(serve).listen(0, "127.0.0.1")
  await once(server, "listening")
  const origin = `http://127.0.0.1:${server.address().port}`
  const profile = mkdtempSync(join(tmpdir(), "sheep-"))
  const child = spawn(
    process.env.CHROME_PATH ?? "chromium",
    ["--headless", "--no-sandbox", "--remote-debugging-pipe", `--user-data-dir=${profile}`, ...flags],
    { stdio: ["ignore", "ignore", "ignore", "pipe", "pipe"] },
  )

  const waiting = []
  let unread = ""
  child.stdio[4].setEncoding("utf8").on("data", text => {
    const messages = (unread + text).split("\0")
    unread = messages.pop()
    for (const message of messages.map(JSON.parse)) waiting[message.id]?.(message)
  })

  const send = (method, params = {}, sessionId) => new Promise((resolve, reject) => {
    const id = waiting.push(({ result, error }) => error ? reject(Error(error.message)) : resolve(result)) - 1
    child.stdio[3].write(JSON.stringify({ id, method, params, sessionId }) + "\0")
  })

  // Opens a window, unless `where` asks for a tab.
  async function open(path, where = { newWindow: true, width: 1280, height: 900 }) {
    const { targetId } = await send("Target.createTarget", { url: origin + path, ...where })
    const { sessionId } = await send("Target.attachToTarget", { targetId, flatten: true })
    const tab = new Tab(origin, (method, params) => send(method, params, sessionId))
    await tab.until(() => document.querySelector("#stake"))
    return tab
  }

  try {
    await play({ open, send })
  } finally {
    send("Browser.close").catch(() => {})
    await once(child, "exit")
    server.close()
    rmSync(profile, { recursive: true, force: true, maxRetries: 10 })
  }
}

class Tab {
  constructor(origin, send) { Object.assign(this, { origin, send }) }

  // Calls a function in the page.
  async run(code, ...values) {
    const expression = `(${code})(...${JSON.stringify(values)})`
    const reply = await this.send("Runtime.evaluate", { expression, awaitPromise: true, returnByValue: true })
    if (reply.exceptionDetails) throw Error(reply.exceptionDetails.exception.description)
    return reply.result.value
  }

  // A page that's being replaced can't answer, so a failure counts as "not yet".
  async until(code, ...values) {
    for (const end = Date.now() + 30_000; Date.now() < end; await sleep(20)) {
      if (await this.run(code, ...values).catch(() => false)) return
    }

    throw Error(`it never came true that ${code}`)
  }

  text(selector) {
    return this.run(s => [...document.querySelectorAll(s)].map(e => e.textContent).join(" | "), selector)
  }

  // Presses a button as soon as this many stitches are off. Gives how many there were.
  press(label, off = 0) {
    return this.run((label, off) => new Promise(resolve => {
      const timer = setInterval(() => {
        const now = 900 - document.querySelector("#stake strong").textContent
        if (now < off) return
        clearInterval(timer)
        const buttons = [...document.querySelectorAll("button")]
        buttons.find(button => (button.ariaLabel ?? button.textContent) == label).click()
        resolve(now)
      })
    }), label, off)
  }

  async visit(path) {
    await this.run(() => { window.isLeaving = true })
    await this.send("Page.navigate", { url: this.origin + path })
    await this.until(() => !window.isLeaving && document.querySelector("#stake"))
  }

  show() { return this.send("Page.bringToFront") }

  close() { return this.send("Page.close") }
}

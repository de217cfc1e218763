// A phone in Chromium, driven by the DevTools protocol. The page tests can't stand in for it, since
// their zoom ends when the last finger lifts.
import { spawn } from "node:child_process"
import { once } from "node:events"
import { mkdtemp, readFile, rm } from "node:fs/promises"
import { createServer } from "node:http"
import { tmpdir } from "node:os"
import { extname, join } from "node:path"
import { setTimeout as sleep } from "node:timers/promises"

const types = { ".html": "text/html", ".js": "text/javascript", ".css": "text/css" }

async function serve(site) {
  const server = createServer(async (request, response) => {
    const file = request.url === "/" ? "/index.html" : new URL(request.url, "http://site").pathname
    const body = await readFile(join(site, file)).catch(() => null)
    response.writeHead(body ? 200 : 404, { "content-type": types[extname(file)] ?? "text/plain" })
    response.end(body)
  })
  await once(server.listen(0, "127.0.0.1"), "listening")
  return server
}

// Returns a function that sends Chromium a command, and waits for its result.
function connect(chromium) {
  const waiting = new Map()
  let sent = 0, unread = ""
  chromium.stdio[4].setEncoding("utf8").on("data", text => {
    const messages = (unread + text).split("\0")
    unread = messages.pop()
    for (const message of messages.map(JSON.parse)) waiting.get(message.id)?.(message)
  })
  return async (method, params = {}, sessionId) => {
    const id = ++sent
    chromium.stdio[3].write(JSON.stringify({ id, method, params, sessionId }) + "\0")
    const { result, error } = await new Promise(resolve => waiting.set(id, resolve))
    if (error) throw new Error(`${method}: ${error.message}`)
    return result
  }
}

// Calls `use` with a function that opens the built site on a new phone, with a saved logbook.
export async function withPhones(use) {
  const server = await serve(process.env.SITE)
  const profile = await mkdtemp(join(tmpdir(), "phone-"))
  const flags = ["--headless", "--remote-debugging-pipe", `--user-data-dir=${profile}`]
  if (process.env.STET_NO_BROWSER_SANDBOX || process.getuid() === 0) flags.push("--no-sandbox")
  const chromium = spawn(process.env.CHROME_PATH ?? "chromium", flags, {
    stdio: ["ignore", "ignore", "ignore", "pipe", "pipe"],
    timeout: 300_000,
  })
  const [send, closed] = [connect(chromium), once(chromium, "close")]
  const crashed = closed.then(() => Promise.reject(new Error("Chromium ended early")))
  const url = `http://127.0.0.1:${server.address().port}/`
  try {
    await Promise.race([use((...setup) => Phone.open(send, url, ...setup)), crashed])
  } finally {
    server.close()
    send("Browser.close")
    await closed
    await rm(profile, { recursive: true, maxRetries: 5 })
  }
}

// A point is [x, y] on the glass, however the page is zoomed.
class Phone {
  static async open(send, url, width, height, logbook) {
    const { browserContextId } = await send("Target.createBrowserContext")
    const { targetId } = await send("Target.createTarget", { url: "about:blank", browserContextId })
    const { sessionId } = await send("Target.attachToTarget", { targetId, flatten: true })
    const phone = Object.assign(new Phone(), {
      width,
      height,
      send: (method, params) => send(method, params, sessionId),
    })
    const screen = { width, height, deviceScaleFactor: 1, mobile: true }
    await phone.send("Emulation.setDeviceMetricsOverride", screen)
    await phone.send("Emulation.setTouchEmulationEnabled", { enabled: true, maxTouchPoints: 5 })
    const features = [{ name: "prefers-reduced-motion", value: "reduce" }]
    await phone.send("Emulation.setEmulatedMedia", { features })
    await phone.send("Page.enable")
    const source = `localStorage.logbook ??= ${JSON.stringify(logbook)}`
    await phone.send("Page.addScriptToEvaluateOnNewDocument", { source })
    await phone.send("Page.navigate", { url })
    await phone.waitFor(".visor")
    return phone
  }

  // Runs a function in the page.
  async ask(question, ...values) {
    const expression = `(${question})(...${JSON.stringify(values)})`
    const options = { expression, returnByValue: true, awaitPromise: true }
    const { result, exceptionDetails } = await this.send("Runtime.evaluate", options)
    if (exceptionDetails) throw new Error(exceptionDetails.exception.description)
    return result.value
  }

  async waitFor(selector) {
    const deadline = Date.now() + 20_000
    while (!(await this.ask(it => document.querySelector(it) !== null, selector))) {
      if (Date.now() > deadline) throw new Error(`${selector} never appeared`)
      await sleep(50)
    }
    await this.settle()
  }

  settle() {
    return this.ask(async () => {
      for (let frame = 0; frame < 2; frame++) await new Promise(requestAnimationFrame)
    })
  }

  zoom() { return this.ask(() => visualViewport.scale) }
  text(selector) { return this.ask(it => document.querySelector(it).textContent, selector) }
  roadCount() { return this.ask(() => JSON.parse(localStorage.logbook).roads.length) }

  // Where on the glass the first match is whose label has these words. With `scrolls`, it's first
  // brought to the middle.
  box(selector, words = "", scrolls = false) {
    return this.ask((selector, words, scrolls) => {
      const found = [...document.querySelectorAll(selector)]
        .find(it => (it.ariaLabel ?? it.textContent).includes(words))
      if (scrolls) found.scrollIntoView({ block: "center" })
      const { x, y, width, height } = found.getBoundingClientRect()
      const { offsetLeft, offsetTop, scale } = visualViewport
      const [left, top] = [(x - offsetLeft) * scale, (y - offsetTop) * scale]
      return { left, top, right: left + width * scale, bottom: top + height * scale }
    }, selector, words, scrolls)
  }

  scrollToMiddle(label) { return this.box("button", label, true) }

  // Taps the middle of the part of a button that's on the glass.
  async press(label) {
    const box = await this.box("button", label)
    const [left, right] = [Math.max(box.left, 0), Math.min(box.right, this.width)]
    const [top, bottom] = [Math.max(box.top, 0), Math.min(box.bottom, this.height)]
    if (left >= right || top >= bottom) throw new Error(`"${label}" is out of view`)
    await this.tap([(left + right) / 2, (top + bottom) / 2])
  }

  // Puts down, moves or lifts fingers, which are given by number, as in { 1: [20, 300] }.
  async touch(type, fingers) {
    // Chromium multiplies these points by the zoom.
    await this.settle()
    const zoom = await this.zoom()
    const touchPoints = Object.entries(fingers)
      .map(([id, [x, y]]) => ({ id: Number(id), x: x / zoom, y: y / zoom }))
    await this.send("Input.dispatchTouchEvent", { type: `touch${type}`, touchPoints })
  }

  async tap(point) {
    await this.touch("Start", { 1: point })
    await this.touch("End", {})
    await this.settle()
  }

  // Puts down a finger on each side of a point, and moves them until the zoom is about right or they
  // run out of room. Returns where they are, still on the glass.
  async pinchAndHold([x, y], zoom) {
    const isSpreading = zoom > (await this.zoom())
    const widest = Math.min(x, this.width - x, 150) - 2
    const fingers = reach => ({ 1: [x - reach, y], 2: [x + reach, y] })
    let reach = isSpreading ? 50 : widest
    await this.touch("Start", { 1: fingers(reach)[1] })
    await this.touch("Start", fingers(reach))
    while (20 <= reach && reach <= widest) {
      const now = await this.zoom()
      if (isSpreading ? now >= zoom : now <= zoom) break
      reach += isSpreading ? 6 : -24
      await this.touch("Move", fingers(reach))
    }
    return fingers(reach)
  }

  // Pinches up to four times, and lifts the fingers one after the other.
  async pinchTo(zoom, point = [this.width / 2, this.height / 2]) {
    const isSpreading = zoom > (await this.zoom())
    for (let tries = 0; tries < 4; tries++) {
      if (isSpreading ? (await this.zoom()) >= zoom : (await this.zoom()) <= zoom) return
      const fingers = await this.pinchAndHold(point, zoom)
      await this.touch("End", { 1: fingers[1] })
      await this.touch("End", {})
      await this.settle()
    }
  }
}

// A logbook of finished nights, all painted perfectly.
export function nights(count) {
  const road = [300, 600, 900, 1200, 1500, 1800, 2100, 2400]
  return JSON.stringify({ roads: Array(6 * count).fill(road), old_nights: 0, is_warmed_up: true })
}

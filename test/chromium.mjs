// Opens the built site in Chromium, for what a page test can't do, such as holding a stylus.
import { spawn } from "node:child_process"
import { once } from "node:events"
import { mkdtemp, readFile, rm } from "node:fs/promises"
import { createServer } from "node:http"
import { tmpdir } from "node:os"
import { extname, join } from "node:path"
import { setTimeout as sleep } from "node:timers/promises"

const types = { ".html": "text/html", ".js": "text/javascript", ".css": "text/css" }

async function serveSite() {
  const server = createServer(async (request, response) => {
    const path = new URL(request.url, "http://site").pathname.replace(/\/$/, "/index.html")
    const body = await readFile(join(process.env.SITE, path)).catch(() => null)
    response.writeHead(body ? 200 : 404, { "content-type": types[extname(path)] ?? "text/plain" })
    response.end(body)
  })
  await once(server.listen(0, "127.0.0.1"), "listening")
  return server
}

// Returns a function that sends a command of the DevTools protocol, and waits for its result.
function connect(browser) {
  const waiting = new Map()
  let lastId = 0
  let unread = ""
  browser.stdio[4].setEncoding("utf8").on("data", chunk => {
    const messages = (unread + chunk).split("\0")
    unread = messages.pop()
    for (const message of messages.map(it => JSON.parse(it))) waiting.get(message.id)?.(message)
  })

  return async (method, params = {}, sessionId) => {
    const id = ++lastId
    browser.stdio[3].write(JSON.stringify({ id, method, params, sessionId }) + "\0")
    const { result, error } = await new Promise(resolve => waiting.set(id, resolve))
    if (error) throw new Error(`${method}: ${error.message}`)
    return result
  }
}

// Runs in the page. It lets the clock be set without any timer noticing, as after a sleep.
function addClock() {
  const now = Date.now
  window.setClock = moment => {
    const ahead = Date.parse(moment) - now()
    Date.now = () => now() + ahead
  }
  setClock("2027-03-01T12:00:00Z")
}

class Tab {
  constructor(send, origin) { Object.assign(this, { send, origin }) }

  // Calls a function in the page.
  async run(code, ...args) {
    const expression = `(${code})(...${JSON.stringify(args)})`
    const reply = await this.send("Runtime.evaluate", { expression, awaitPromise: true, returnByValue: true })
    if (reply.exceptionDetails) throw new Error(reply.exceptionDetails.exception.description)
    return reply.result.value
  }

  // Has each later page call a function before its own script runs.
  async runInEachPage(code) {
    await this.send("Page.enable")
    await this.send("Page.addScriptToEvaluateOnNewDocument", { source: `(${code})()` })
  }

  // Has each later page begin at noon UTC on 1 March 2027, with a clock that `setClock` can move.
  startEachPageAtNoon() { return this.runInEachPage(addClock) }

  setClock(moment) { return this.run(it => setClock(it), moment) }

  setZone(timezoneId) { return this.send("Emulation.setTimezoneOverride", { timezoneId }) }

  setReducedMotion(isReduced) {
    const value = isReduced ? "reduce" : "no-preference"
    return this.send("Emulation.setEmulatedMedia", { features: [{ name: "prefers-reduced-motion", value }] })
  }

  text(selector) { return this.run(it => document.querySelector(it)?.innerText ?? null, selector) }

  count(selector) { return this.run(it => document.querySelectorAll(it).length, selector) }

  // Where the mosquito is drawn, and the score, as in "D2, Moves 3".
  async position() {
    const place = await this.run(() => document.querySelector(".mosquito").style.transform)
    const [column, row] = place.match(/-?\d+/g).map(it => Math.floor(it / 100))
    return `${"ABCDEFGH"[column]}${row + 1}, Moves ${await this.text("#moves")}`
  }

  // This is a timer in the page, so the page's shorter ones come first however slow the machine is.
  async wait(milliseconds) {
    await this.run(it => new Promise(done => setTimeout(done, it)), milliseconds)
    await this.settle()
  }

  // A question that fails, as one does between two pages, is asked again.
  async waitUntil(isDone, what) {
    for (let tries = 0; tries < 600; tries++) {
      if (await isDone().catch(() => false)) return
      await sleep(50)
    }

    throw new Error(`timed out waiting for ${what}`)
  }

  waitFor(selector, text) {
    return this.waitUntil(async () => await this.text(selector) === text, `${selector} to show "${text}"`)
  }

  // Loads a new page, as the address bar does.
  async visit(address, moves = 0) {
    const loadTime = () => this.run(() => performance.timeOrigin)
    const old = await loadTime()
    await this.send("Page.navigate", { url: this.origin + address })
    await this.waitUntil(async () => await loadTime() !== old, address)
    await this.waitFor("#moves", `${moves}`)
  }

  // Goes this many steps Forward, or Back if it's negative.
  async go(steps) {
    const history = () => this.send("Page.getNavigationHistory")
    const { currentIndex, entries } = await history()
    const { id, url } = entries[currentIndex + steps]
    await this.send("Page.navigateToHistoryEntry", { entryId: id })
    await this.waitUntil(async () => {
      return (await history()).currentIndex === currentIndex + steps && await this.run(() => location.href) === url
    }, url)
    await this.waitForBoard()
  }

  async waitForBoard() {
    await this.settle()
    await this.waitUntil(async () => await this.count(".board") === 1, "the board")
  }

  // Moves a "mouse" or a "pen" over a button or a link, which is named by its words or by its square.
  async hover(name, pointerType = "mouse") {
    await this.send("Input.dispatchMouseEvent", { type: "mouseMoved", pointerType, ...await this.find(name) })
    await this.settle()
  }

  // Presses and lifts it there, with no move beforehand.
  async press(name, pointerType = "mouse") {
    const press = { button: "left", clickCount: 1, pointerType, ...await this.find(name) }
    await this.send("Input.dispatchMouseEvent", { type: "mousePressed", ...press })
    await this.send("Input.dispatchMouseEvent", { type: "mouseReleased", ...press })
    await this.settle()
  }

  async fly(route) {
    for (const name of route.split(" ")) await this.press(name)
  }

  find(name) {
    return this.run(name => {
      const isNamed = button => (button.ariaLabel ?? button.innerText).endsWith(name)
      const box = [...document.querySelectorAll("button, a")].find(isNamed).getBoundingClientRect()
      return { x: box.x + box.width / 2, y: box.y + box.height / 2 }
    }, name)
  }

  settle() { return this.run(() => new Promise(done => requestAnimationFrame(() => setTimeout(done)))) }
}

export async function withTab(steps) {
  const server = await serveSite()
  const profile = await mkdtemp(join(tmpdir(), "whine-"))
  const flags = ["--headless", "--mute-audio", "--remote-debugging-pipe", `--user-data-dir=${profile}`]

  // Chromium won't start its sandbox for root.
  if (process.getuid() === 0) flags.push("--no-sandbox")
  const browser = spawn(process.env.CHROME_PATH ?? "chromium", flags, {
    stdio: ["ignore", "ignore", "ignore", "pipe", "pipe"],
    timeout: 180_000,
  })
  const closed = once(browser, "close")
  const send = connect(browser)
  const play = async () => {
    const { targetId } = await send("Target.createTarget", { url: "about:blank" })
    const { sessionId } = await send("Target.attachToTarget", { targetId, flatten: true })
    const origin = `http://127.0.0.1:${server.address().port}`
    const tab = new Tab((method, params) => send(method, params, sessionId), origin)
    await tab.send("Emulation.setDeviceMetricsOverride", { width: 1280, height: 800, deviceScaleFactor: 1, mobile: false })
    await steps(tab)
  }

  try {
    await Promise.race([play(), closed.then(() => { throw new Error("Chromium stopped") })])
  } finally {
    browser.kill()
    server.close()
    await closed
    await rm(profile, { recursive: true, force: true, maxRetries: 5 })
  }
}

// Plays the built site in headless Chromium, for the little that a page test can't ask of it.
import { spawn } from "node:child_process"
import { once } from "node:events"
import { mkdtemp, readFile, rm } from "node:fs/promises"
import { createServer } from "node:http"
import { tmpdir } from "node:os"
import { extname, join } from "node:path"
import { setTimeout as sleep } from "node:timers/promises"

const types = { ".html": "text/html", ".js": "text/javascript", ".css": "text/css" }

async function serve(folder) {
  const server = createServer(async (request, response) => {
    const { pathname } = new URL(request.url, "http://site")
    const file = join(folder, pathname === "/" ? "index.html" : pathname)
    const body = await readFile(file).catch(() => null)
    response.writeHead(body ? 200 : 404, { "content-type": types[extname(file)] ?? "text/plain" })
    response.end(body)
  })
  await once(server.listen(0, "127.0.0.1"), "listening")
  return server
}

// Returns a function that sends a command of the DevTools protocol, and waits for its result.
function connect(browser) {
  const waiting = new Map()
  let lastId = 0, unread = ""
  browser.stdio[4].setEncoding("utf8").on("data", text => {
    const messages = (unread + text).split("\0")
    unread = messages.pop()
    for (const message of messages.map(it => JSON.parse(it))) waiting.get(message.id)?.(message)
  })

  return (method, params = {}, sessionId) => new Promise((resolve, reject) => {
    waiting.set(++lastId, ({ result, error }) =>
      error ? reject(new Error(`${method}: ${error.message}`)) : resolve(result))
    browser.stdio[3].write(JSON.stringify({ id: lastId, method, params, sessionId }) + "\0")
  })
}

// Calls `play` with a tab that has nothing saved, and then closes the browser.
export async function withTab({ flags = [], pixelRatio = 2 }, play) {
  const server = await serve(process.env.SITE)
  const profile = await mkdtemp(join(tmpdir(), "cat-"))

  // Root can't have Chromium's own sandbox.
  const browser = spawn(process.env.CHROME_PATH ?? "chromium", [
    "--headless", "--remote-debugging-pipe", `--user-data-dir=${profile}`,
    "--disable-background-networking", ...(process.getuid() === 0 ? ["--no-sandbox"] : []), ...flags,
  ], { stdio: ["ignore", "ignore", "ignore", "pipe", "pipe"] })
  const send = connect(browser)
  const closed = once(browser, "exit")
  try {
    const { targetId } = await send("Target.createTarget", { url: "about:blank" })
    const { sessionId } = await send("Target.attachToTarget", { targetId, flatten: true })
    const origin = `http://127.0.0.1:${server.address().port}`
    const tab = new Tab(origin, send, (method, params) => send(method, params, sessionId))
    const device = { width: 1280, height: 800, deviceScaleFactor: pixelRatio, mobile: false }
    await tab.send("Emulation.setDeviceMetricsOverride", device)
    await play(tab)
  } finally {
    send("Browser.close")
    await closed
    server.close()
    await rm(profile, { recursive: true, force: true, maxRetries: 5 })
  }
}

class Tab {
  constructor(origin, sendToBrowser, send) { Object.assign(this, { origin, sendToBrowser, send }) }

  // Calls a function in the page.
  async run(code, ...values) {
    const expression = `(${code})(...${JSON.stringify(values)})`
    const { result, exceptionDetails } =
      await this.send("Runtime.evaluate", { expression, awaitPromise: true, returnByValue: true })
    if (exceptionDetails) throw new Error(exceptionDetails.exception.description)
    return result.value
  }

  // Asks until the answer is true, and gives up after a minute.
  async becomesTrue(ask) {
    for (const end = Date.now() + 60_000; Date.now() < end; await sleep(100)) {
      if (await ask()) return true
    }

    return false
  }

  settle() {
    return this.run(async () => {
      for (let frame = 0; frame < 2; frame++) await new Promise(requestAnimationFrame)
      const ending = document.getAnimations().filter(it => it.effect.getTiming().iterations === 1)
      await Promise.allSettled(ending.map(it => it.finished))
    })
  }

  setMedia(features) {
    features = Object.entries(features).map(([name, value]) => ({ name, value }))
    return this.send("Emulation.setEmulatedMedia", { features })
  }

  async visit(address) {
    await this.send("Page.navigate", { url: this.origin + address })
    const isOpen = () => this.run(() => document.querySelector(".coach") !== null)
    if (!await this.becomesTrue(isOpen)) throw new Error(`${address} didn't open`)
    await this.settle()
  }

  async click(label) {
    await this.run(label => [...document.querySelectorAll("button")]
      .find(it => (it.ariaLabel ?? it.textContent.trim()) === label).click(), label)
    await this.settle()
  }

  async slide(label, value) {
    await this.run((label, value) => {
      const slider = document.querySelector(`input[aria-label="${label}"]`)
      slider.value = value
      for (const type of ["input", "change"]) slider.dispatchEvent(new Event(type, { bubbles: true }))
    }, label, value)
    await this.settle()
  }

  async askAt(minute) {
    await this.slide("Time of day", minute)
    await this.click("Ask for a snapshot")
  }

  async markAt(minute) {
    await this.askAt(minute)
    await this.click("Mark the cat")
  }

  async setDials(latitude, day, facing) {
    await this.slide("Latitude", latitude)
    await this.slide("Date", day)
    await this.slide("Window direction", facing)
  }

  // The luminance of what's on the screen in each box, as rows of pixels. A style isn't enough to
  // go by, since Chromium has painted text in a color that its style no longer had.
  async shadesIn(boxes) {
    const { data } = await this.send("Page.captureScreenshot")
    return this.run(async (data, boxes) => {
      const screen = Object.assign(new Image(), { src: `data:image/png;base64,${data}` })
      await screen.decode()
      const pen = new OffscreenCanvas(screen.width, screen.height)
        .getContext("2d", { willReadFrequently: true })
      pen.drawImage(screen, 0, 0)
      const linear = it => it <= 10 ? it / 3294.6 : ((it / 255 + 0.055) / 1.055) ** 2.4
      return boxes.map(box => {
        const edges = [box.x, box.y, box.width, box.height].map(it => it * devicePixelRatio)
        const { data, width, height } = pen.getImageData(...edges.map(Math.round))
        return Array.from({ length: height }, (_, y) => Array.from({ length: width }, (_, x) => {
          const [red, green, blue] = [0, 1, 2].map(it => linear(data[(y * width + x) * 4 + it]))
          return 0.2126 * red + 0.7152 * green + 0.0722 * blue
        }))
      })
    }, data, boxes)
  }

  texts(selector) {
    return this.run(it => [...document.querySelectorAll(it)].map(match => match.textContent), selector)
  }
}

// Opens the built site in Chromium, for what a page test has no step for. It speaks the DevTools
// protocol over a pipe.
import { spawn, spawnSync } from "node:child_process"
import { once } from "node:events"
import { mkdtempSync, readFileSync, rmSync, writeFileSync } from "node:fs"
import { createServer } from "node:http"
import { tmpdir } from "node:os"
import { extname, join } from "node:path"

const types = { ".html": "text/html", ".js": "text/javascript", ".css": "text/css" }
const time_limit_ms = 180_000

function find_chromium() {
  const names = [process.env.CHROME_PATH, "chromium", "chromium-browser", "google-chrome"]
  return names.find(name => name && spawnSync(name, ["--version"]).status === 0)
}

function serve_site(request, response) {
  const { pathname } = new URL(request.url, "http://127.0.0.1")
  const file = join(process.env.SITE, pathname === "/" ? "index.html" : pathname)
  try {
    const body = readFileSync(file)
    response.writeHead(200, { "content-type": types[extname(file)] ?? "" }).end(body)
  } catch {
    response.writeHead(404).end()
  }
}

// Returns a function that sends a command, and waits for its result.
function connect(browser) {
  const waiting = new Map()
  let last_id = 0, unread = ""
  browser.stdio[4].setEncoding("utf8").on("data", text => {
    const messages = (unread + text).split("\0")
    unread = messages.pop()
    for (const message of messages.map(message => JSON.parse(message))) {
      waiting.get(message.id)?.(message)
    }
  })

  return (method, params = {}, sessionId) => new Promise((resolve, reject) => {
    const id = ++last_id
    waiting.set(id, ({ result, error }) => error ? reject(Error(error.message)) : resolve(result))
    browser.stdio[3].write(JSON.stringify({ id, method, params, sessionId }) + "\0")
  })
}

async function open_tab(send_to_browser, address) {
  const { targetId } = await send_to_browser("Target.createTarget", { url: "about:blank" })
  const { sessionId } = await send_to_browser("Target.attachToTarget", { targetId, flatten: true })
  const send = (method, params) => send_to_browser(method, params, sessionId)

  // Calls a function in the page, and returns its result.
  async function run(code, ...args) {
    const expression = `(${code})(...${JSON.stringify(args)})`
    const reply = await send("Runtime.evaluate", { expression, awaitPromise: true, returnByValue: true })
    if (reply.exceptionDetails) throw Error(reply.result.description)
    return reply.result.value
  }

  // Each frame is from one to three ticks, however slow the machine is.
  const wait_frames = count => run(async count => {
    for (let frame = 0; frame < count; frame++) await new Promise(requestAnimationFrame)
  }, count)

  const click = label => run(label => {
    const buttons = [...document.querySelectorAll("button")]
    buttons.find(button => button.textContent.trim() === label).click()
  }, label)

  // With the toolbar under it, the canvas has one pixel for each unit of the pond.
  const set_width = width => send(
    "Emulation.setDeviceMetricsOverride",
    { width, height: 670 + 56, deviceScaleFactor: 1, mobile: false },
  )

  await set_width(1220)
  await send("Page.navigate", { url: address })
  while (!await run(() => document.querySelector("#ants")?.width === 1220)) {
    await new Promise(resolve => setTimeout(resolve, 50))
  }

  return { send, send_to_browser, run, wait_frames, click, set_width }
}

export async function with_toy(flags, steps) {
  const chromium = find_chromium()
  if (!chromium) return writeFileSync(process.env.SKIP_FILE, "There's no Chromium.")

  const server = createServer(serve_site).listen(0, "127.0.0.1")
  await once(server, "listening")
  const profile = mkdtempSync(join(tmpdir(), "ants-"))
  const browser = spawn(
    chromium,
    ["--headless", "--no-sandbox", "--remote-debugging-pipe", `--user-data-dir=${profile}`, ...flags],
    { stdio: ["ignore", "ignore", "ignore", "pipe", "pipe"], timeout: time_limit_ms },
  )

  const exit = once(browser, "exit")
  const send = connect(browser)
  try {
    await Promise.race([
      open_tab(send, `http://127.0.0.1:${server.address().port}/`).then(steps),
      exit.then(() => { throw Error("Chromium stopped, or ran out of time.") }),
    ])
  } finally {
    // Unlike a signal, this waits for its helpers, which would go on writing to the profile.
    if (browser.exitCode === null && browser.signalCode === null) send("Browser.close")
    await exit
    server.close()
    rmSync(profile, { recursive: true, force: true, maxRetries: 10 })
  }
}

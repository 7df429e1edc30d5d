// Serves the built site on the loopback address, and drives it in Chromium, in real time.
import { spawn } from "node:child_process"
import { once } from "node:events"
import { mkdtempSync, readFileSync, rmSync } from "node:fs"
import { createServer } from "node:http"
import { tmpdir } from "node:os"
import { extname, join } from "node:path"
import { setTimeout as sleep } from "node:timers/promises"
import { isDeepStrictEqual } from "node:util"

const types = { ".html": "text/html", ".js": "text/javascript", ".svg": "image/svg+xml" }

// The page's script arrives once this is over.
let scriptArrival = Promise.resolve()
export const holdScript = (ms) => { scriptArrival = sleep(ms) }

const server = createServer(async (request, response) => {
  const path = request.url === "/" ? "/index.html" : request.url
  if (extname(path) === ".js") await scriptArrival
  try {
    const body = readFileSync(join(process.env.SITE, path))
    response.writeHead(200, { "content-type": types[extname(path)] ?? "text/css" }).end(body)
  } catch {
    response.writeHead(404).end()
  }
})
await once(server.listen(0, "127.0.0.1"), "listening")

const profile = mkdtempSync(join(tmpdir(), "gutters-"))
const chromium = spawn(
  process.env.CHROME_PATH ?? "chromium",
  ["--headless", "--no-sandbox", "--remote-debugging-pipe", `--user-data-dir=${profile}`],
  { stdio: ["ignore", "ignore", "ignore", "pipe", "pipe"] },
)

const waiting = new Map()
let unread = "", lastId = 0
chromium.stdio[4].setEncoding("utf8").on("data", (chunk) => {
  const messages = (unread + chunk).split("\0")
  unread = messages.pop()
  for (const reply of messages.map((text) => JSON.parse(text))) waiting.get(reply.id)?.(reply)
})

async function send(method, params = {}, sessionId) {
  const id = ++lastId
  chromium.stdio[3].write(JSON.stringify({ id, method, params, sessionId }) + "\0")
  const reply = await new Promise((resolve) => waiting.set(id, resolve))
  if (reply.error) throw new Error(`${method}: ${reply.error.message}`)
  return reply.result
}

class Tab {
  constructor(session) { this.send = (method, params) => send(method, params, session) }

  visit(path) {
    return this.send("Page.navigate", { url: `http://127.0.0.1:${server.address().port}${path}` })
  }

  async run(expression) {
    return (await this.send("Runtime.evaluate", { expression, returnByValue: true })).result.value
  }

  async reload() {
    await this.run("document.body.replaceChildren()")
    await this.send("Page.reload")
  }

  // Waits until the selector's matches have these texts, in any order.
  async shows(selector, ...texts) {
    const read = `[...document.querySelectorAll(${JSON.stringify(selector)})].map(e => e.textContent)`
    let seen
    for (const end = Date.now() + 20_000; Date.now() < end; await sleep(25)) {
      seen = await this.run(read).catch(() => undefined)
      if (isDeepStrictEqual(seen?.sort(), texts.sort())) return
    }
    throw new Error(`${selector} shows ${JSON.stringify(seen)}, and not ${JSON.stringify(texts)}`)
  }

  click(label) {
    return this.run(`[...document.querySelectorAll("button")]
      .findLast(button => (button.ariaLabel ?? button.textContent).startsWith("${label}")).click()`)
  }

  // Presses keys such as "s" or "ArrowUp" on the hillside.
  async press(keys, { ctrl = false, shift = false } = {}) {
    await this.run(`document.getElementById("board").focus()`)
    const modifiers = 2 * ctrl + 8 * shift
    for (const key of keys.trim().split(" ")) {
      await this.send("Input.dispatchKeyEvent", { type: "keyDown", key, modifiers })
      await this.send("Input.dispatchKeyEvent", { type: "keyUp", key, modifiers })
    }
  }
}

// Runs each case in a new browser, with as many blank tabs as it has parameters.
export async function runCases(cases) {
  setTimeout(() => { chromium.kill(); throw new Error("out of time") }, 300_000).unref()
  for (const [title, steps] of Object.entries(cases)) {
    const { browserContextId } = await send("Target.createBrowserContext")
    const tabs = []
    while (tabs.length < steps.length) {
      const target = { url: "about:blank", browserContextId, newWindow: true }
      const { targetId } = await send("Target.createTarget", target)
      tabs.push(new Tab((await send("Target.attachToTarget", { targetId, flatten: true })).sessionId))
    }
    try {
      await steps(...tabs)
      console.log(`passed: ${title}`)
    } catch (error) {
      console.log(`FAILED: ${title}: ${error.message}`)
      process.exitCode = 1
    }
    await send("Target.disposeBrowserContext", { browserContextId })
  }
  send("Browser.close")
  await once(chromium, "exit")
  server.close()
  rmSync(profile, { recursive: true, force: true, maxRetries: 10 })
}

// Drives the built site in Chromium, for what Stet's own page tests can't ask of a browser.
import { spawn } from "node:child_process"
import { once } from "node:events"
import { mkdtempSync, readFileSync, rmSync } from "node:fs"
import { createServer } from "node:http"
import { tmpdir } from "node:os"
import { extname, join } from "node:path"

const types = { ".html": "text/html", ".js": "text/javascript", ".svg": "image/svg+xml" }

function serve(request, response) {
  const path = new URL(request.url, "http://127.0.0.1").pathname.replace(/^\/$/, "/index.html")
  try {
    const body = readFileSync(join(process.env.SITE, path))
    response.writeHead(200, { "content-type": types[extname(path)] }).end(body)
  } catch {
    response.writeHead(404).end()
  }
}

// Calls `steps` with a tab, and then stops the browser and the server.
export async function withTab(steps) {
  const server = createServer(serve).listen(0, "127.0.0.1")
  await once(server, "listening")
  const profile = mkdtempSync(join(tmpdir(), "blizzard-"))
  const flags = ["--headless", "--remote-debugging-pipe", `--user-data-dir=${profile}`]
  if (process.getuid() === 0) flags.push("--no-sandbox")
  const browser = spawn(process.env.CHROME_PATH ?? "chromium", flags, {
    stdio: ["ignore", "ignore", "ignore", "pipe", "pipe"],
    timeout: 480_000,
  })
  const exited = once(browser, "exit")

  // The DevTools protocol is JSON, with a zero byte after each message.
  const waiting = new Map()
  let unread = ""
  let lastId = 0
  browser.stdio[4].setEncoding("utf8").on("data", data => {
    const messages = (unread + data).split("\0")
    unread = messages.pop()
    for (const reply of messages.map(text => JSON.parse(text))) waiting.get(reply.id)?.(reply)
  })

  async function call(method, params, sessionId) {
    const id = ++lastId
    browser.stdio[3].write(JSON.stringify({ id, method, params, sessionId }) + "\0")
    const reply = await Promise.race([new Promise(answer => waiting.set(id, answer)), exited])
    if (!reply.result) throw new Error(`${method}: ${reply.error?.message ?? "Chromium stopped"}`)
    return reply.result
  }

  try {
    const { targetId } = await call("Target.createTarget", { url: "about:blank" })
    const { sessionId } = await call("Target.attachToTarget", { targetId, flatten: true })
    const send = (method, params) => call(method, params, sessionId)

    // Calls a function inside the page.
    async function run(code, ...values) {
      const expression = `(${code})(...${JSON.stringify(values)})`
      const reply = await send("Runtime.evaluate", { expression, awaitPromise: true, returnByValue: true })
      if (reply.exceptionDetails) throw new Error(reply.exceptionDetails.exception.description)
      return reply.result.value
    }

    async function visit(address) {
      await send("Page.navigate", { url: `http://127.0.0.1:${server.address().port}${address}` })
      await run(async () => {
        while (!document.querySelector("footer")) await new Promise(requestAnimationFrame)
      })
    }

    return await steps({ send, run, visit })
  } finally {
    browser.stdio[3].end()
    await exited
    server.close()
    rmSync(profile, { recursive: true, force: true, maxRetries: 5 })
  }
}

// This runs inside the page. It goes to the end of a chapter, as `read_to` in site/src/reader.tests
// does, or else brings a part's bottom into the window.
export async function scrollToPart(selector) {
  const box = document.querySelector(selector).getBoundingClientRect()
  const isChapter = selector.startsWith("#chapter")
  scrollBy(0, isChapter ? box.y + 0.82 * box.height - 0.75 * innerHeight : box.bottom - innerHeight + 10)
  for (let frame = 0; frame < 3; frame++) await new Promise(requestAnimationFrame)
  for (const transition of document.getAnimations()) transition.finish()
}

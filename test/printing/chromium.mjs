// Serves the built site on the loopback address, and drives Chromium on it.
import { spawn } from "node:child_process"
import { once } from "node:events"
import { mkdtemp, readFile, rm } from "node:fs/promises"
import { createServer } from "node:http"
import { tmpdir } from "node:os"
import { extname, join } from "node:path"

const types = { ".html": "text/html", ".js": "text/javascript", ".css": "text/css", ".svg": "image/svg+xml", ".wasm": "application/wasm" }

function serve(site) {
  return createServer(async (request, response) => {
    const path = new URL(request.url, "http://site").pathname.replace(/\/$/, "/index.html")
    const body = await readFile(join(site, path)).catch(() => null)
    response.writeHead(body ? 200 : 404, { "content-type": types[extname(path)] ?? "text/plain" }).end(body)
  }).listen(0, "127.0.0.1")
}

// Calls `use` with a tab that shows the site, and then stops the browser and the server.
export async function withTab(site, use) {
  const server = serve(site)
  await once(server, "listening")
  const profile = await mkdtemp(join(tmpdir(), "printout-"))
  const browser = spawn(
    process.env.CHROME_PATH ?? "chromium",
    ["--headless", "--no-sandbox", "--remote-debugging-pipe", `--user-data-dir=${profile}`],
    { stdio: ["ignore", "ignore", "ignore", "pipe", "pipe"], timeout: 300_000 },
  )

  const replies = new Map()
  let unread = ""
  browser.stdio[4].setEncoding("utf8").on("data", chunk => {
    const messages = (unread + chunk).split("\0")
    unread = messages.pop()
    for (const message of messages.map(text => JSON.parse(text))) replies.get(message.id)?.(message)
  })

  let sessionId
  const send = (method, params = {}) => new Promise((resolve, reject) => {
    const id = replies.size + 1
    replies.set(id, ({ result, error }) => error ? reject(new Error(error.message)) : resolve(result))
    browser.stdio[3].write(JSON.stringify({ id, method, params, sessionId }) + "\0")
  })

  const run = async expression => (await send("Runtime.evaluate", { expression, returnByValue: true })).result.value

  async function until(expression) {
    for (let tries = 0; tries < 600; tries++) {
      if (await run(expression)) return
      await new Promise(resolve => setTimeout(resolve, 100))
    }
    throw new Error(`never true: ${expression}`)
  }

  const closed = once(browser, "close")
  try {
    const { targetId } = await send("Target.createTarget", { url: `http://127.0.0.1:${server.address().port}/` })
    sessionId = (await send("Target.attachToTarget", { targetId, flatten: true })).sessionId
    await use({ send, run, until })
  } finally {
    browser.kill()
    server.close()
    await closed
    await rm(profile, { recursive: true, force: true, maxRetries: 10 })
  }
}

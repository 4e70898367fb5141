// Real tabs that load side by side, which a page test can't have, since it takes one step at a time.
import { spawn } from "node:child_process"
import { once } from "node:events"
import { existsSync, mkdtempSync, readFileSync, rmSync } from "node:fs"
import { createServer } from "node:http"
import { tmpdir } from "node:os"
import { extname, join } from "node:path"
import { setTimeout as sleep } from "node:timers/promises"

const types = { ".html": "text/html", ".js": "text/javascript", ".css": "text/css" }

// Serves the built site, and runs `test` with a function that makes a fresh browser.
export async function withChromium(test) {
  const server = createServer((request, response) => {
    const file = join(process.env.SITE, request.url === "/" ? "index.html" : request.url)
    if (!existsSync(file)) return response.writeHead(404).end()
    response.writeHead(200, { "content-type": types[extname(file)] ?? "image/svg+xml" })
    response.end(readFileSync(file))
  }).listen(0, "127.0.0.1")
  await once(server, "listening")

  const profile = mkdtempSync(join(tmpdir(), "tabs-"))
  const flags = ["--headless", "--remote-debugging-pipe", `--user-data-dir=${profile}`]
  if (process.getuid() === 0) flags.push("--no-sandbox")
  const chromium = spawn(process.env.CHROME_PATH ?? "chromium", flags, {
    stdio: ["ignore", "ignore", "ignore", "pipe", "pipe"],
    timeout: 300_000,
  })

  const send = talkTo(chromium)
  try {
    await test(() => freshBrowser(send, `http://127.0.0.1:${server.address().port}`))
  } finally {
    chromium.kill()
    await once(chromium, "close")
    server.close()
    rmSync(profile, { recursive: true, force: true, maxRetries: 5 })
  }
}

// Gives a function that sends one command of the DevTools protocol, and waits for its result.
function talkTo(chromium) {
  const waiting = new Map()
  let unread = ""
  chromium.stdio[4].setEncoding("utf8").on("data", text => {
    const messages = (unread + text).split("\0")
    unread = messages.pop()
    for (const message of messages.map(JSON.parse)) waiting.get(message.id)?.(message)
  })

  return (method, params, sessionId) => new Promise((resolve, reject) => {
    const id = waiting.size + 1
    waiting.set(id, ({ result, error }) => error ? reject(Error(error.message)) : resolve(result))
    chromium.stdio[3].write(JSON.stringify({ id, method, params, sessionId }) + "\0")
  })
}

async function freshBrowser(send, origin) {
  const { browserContextId } = await send("Target.createBrowserContext")

  async function openBlankTab() {
    const { targetId } = await send("Target.createTarget", { url: "about:blank", browserContextId })
    const { sessionId } = await send("Target.attachToTarget", { targetId, flatten: true })

    // Runs a function in the page.
    async function run(code, ...values) {
      const expression = `(${code})(...${JSON.stringify(values)})`
      const reply = await send("Runtime.evaluate", { expression, returnByValue: true }, sessionId)
      if (reply.exceptionDetails) throw Error(reply.result.description)
      return reply.result.value
    }

    async function waitFor(code, ...values) {
      for (let tries = 0; tries < 1200; tries++) {
        const answer = await run(code, ...values)
        if (answer) return answer
        await sleep(50)
      }

      throw Error(`This never came true: ${code}`)
    }

    async function visit(address) {
      await send("Page.navigate", { url: origin + address }, sessionId)
      await waitFor(() => document.querySelector("h2") !== null)
    }

    return { run, waitFor, visit }
  }

  return { openBlankTab, close: () => send("Target.disposeBrowserContext", { browserContextId }) }
}

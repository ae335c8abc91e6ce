// What the scripts share, to drive the built page in Chromium.
import assert from "node:assert/strict"
import { spawn } from "node:child_process"
import { once } from "node:events"
import fs from "node:fs"
import http from "node:http"
import os from "node:os"
import path from "node:path"
import { setTimeout as sleep } from "node:timers/promises"

const { SITE, CHROME_PATH = "chromium" } = process.env
const types = { ".html": "text/html", ".js": "text/javascript", ".css": "text/css" }

// Serves the page while `use` runs, and gives that its address and the folder of a new profile.
export async function withSite(use) {
  const profile = fs.mkdtempSync(path.join(os.tmpdir(), "chromium-profile-"))
  const server = http.createServer((request, response) => {
    const file = path.join(SITE, request.url === "/" ? "index.html" : path.normalize(request.url))
    fs.readFile(file, (error, contents) => {
      response.writeHead(error ? 404 : 200, { "content-type": types[path.extname(file)] ?? "" })
      response.end(contents)
    })
  })

  await once(server.listen(0, "127.0.0.1"), "listening")
  try {
    await use({ url: `http://127.0.0.1:${server.address().port}/`, profile })
  } finally {
    server.close()
    fs.rmSync(profile, { recursive: true, force: true, maxRetries: 5 })
  }
}

// Starts Chromium on the page, lets `use` run JavaScript in it and send it DevTools commands, and
// then kills it with no warning.
export async function visitAndKill({ url, profile }, use) {
  const flags = ["--headless", "--no-sandbox", "--remote-debugging-pipe", `--user-data-dir=${profile}`]
  const stdio = ["ignore", "ignore", "ignore", "pipe", "pipe"]
  const browser = spawn(CHROME_PATH, flags, { stdio, detached: true })
  const replies = new Map()
  let unread = ""
  browser.stdio[4].on("data", chunk => {
    const messages = (unread + chunk).split("\0")
    unread = messages.pop()
    for (const { id, result } of messages.map(text => JSON.parse(text))) replies.get(id)?.(result)
  })

  const send = (method, params, sessionId) => new Promise((resolve, reject) => {
    const id = replies.size + 1
    replies.set(id, resolve)
    setTimeout(() => reject(new Error(`no reply to ${method}`)), 60_000).unref()
    browser.stdio[3].write(JSON.stringify({ id, method, params, sessionId }) + "\0")
  })

  try {
    const { targetId } = await send("Target.createTarget", { url })
    const { sessionId } = await send("Target.attachToTarget", { targetId, flatten: true })
    const command = (method, params) => send(method, params, sessionId)
    const run = async expression =>
      (await command("Runtime.evaluate", { expression, awaitPromise: true, returnByValue: true }))?.result.value
    await use(run, command)
  } finally {
    for (const pipe of browser.stdio.slice(3)) pipe.on("error", () => {})
    process.kill(-browser.pid, "SIGKILL")
    await once(browser, "exit")
  }
}

// Waits for an expression in the page to have this value.
export async function expectSoon(run, expression, expected) {
  for (let tries = 0; tries < 200 && await run(expression) !== expected; tries++) await sleep(100)
  assert.equal(await run(expression), expected)
}

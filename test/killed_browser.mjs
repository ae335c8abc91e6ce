#!/usr/bin/env node
// Edits the built page in Chromium, kills the browser, and checks that nothing was lost.
import assert from "node:assert/strict"
import { spawn } from "node:child_process"
import { once } from "node:events"
import fs from "node:fs"
import http from "node:http"
import os from "node:os"
import path from "node:path"
import { setTimeout as sleep } from "node:timers/promises"

const { SITE, CHROME_PATH = "chromium" } = process.env
const types = { ".html": "text/html", ".js": "text/javascript", ".css": "text/css" }
const profile = fs.mkdtempSync(path.join(os.tmpdir(), "killed-browser-"))

const server = http.createServer((request, response) => {
  const file = path.join(SITE, request.url === "/" ? "index.html" : path.normalize(request.url))
  fs.readFile(file, (error, contents) => {
    response.writeHead(error ? 404 : 200, { "content-type": types[path.extname(file)] ?? "" })
    response.end(contents)
  })
})

// Starts Chromium on the page, lets `use` run JavaScript in it, and then kills it with no warning.
async function visitAndKill(use) {
  const flags = ["--headless", "--no-sandbox", "--remote-debugging-pipe", `--user-data-dir=${profile}`]
  const stdio = ["ignore", "ignore", "ignore", "pipe", "pipe"]
  const browser = spawn(CHROME_PATH, flags, { stdio, detached: true })
  const replies = new Map()
  let unread = ""
  browser.stdio[4].on("data", chunk => {
    const messages = (unread + chunk).split("\0")
    unread = messages.pop()
    for (const { id, result } of messages.map(text => JSON.parse(text))) replies.get(id)?.(result)
  })

  const send = (method, params, sessionId) => new Promise((resolve, reject) => {
    const id = replies.size + 1
    replies.set(id, resolve)
    setTimeout(() => reject(new Error(`no reply to ${method}`)), 60_000).unref()
    browser.stdio[3].write(JSON.stringify({ id, method, params, sessionId }) + "\0")
  })

  try {
    const url = `http://127.0.0.1:${server.address().port}/`
    const { targetId } = await send("Target.createTarget", { url })
    const { sessionId } = await send("Target.attachToTarget", { targetId, flatten: true })
    await use(async expression => (await send("Runtime.evaluate", { expression }, sessionId))?.result.value)
  } finally {
    for (const pipe of browser.stdio.slice(3)) pipe.on("error", () => {})
    process.kill(-browser.pid, "SIGKILL")
    await once(browser, "exit")
  }
}

const fields = `[...document.querySelectorAll("[aria-label=Name], .sentence-field input")]`

async function expectFields(run, expected) {
  const read = () => run(`${fields}.map(field => field.value).join()`)
  for (let tries = 0; tries < 200 && await read() !== expected; tries++) await sleep(100)
  assert.equal(await read(), expected)
}

await once(server.listen(0, "127.0.0.1"), "listening")
try {
  await visitAndKill(async run => {
    await expectFields(run, "River Hand,Ink outlives kings")

    // Chromium writes its first few changes to disk promptly, and then holds the rest back.
    for (let edit = 1; edit <= 10; edit++) {
      await run(`for (const field of ${fields}) {
        field.value = "Edit ${edit}"
        field.dispatchEvent(new Event("input", { bubbles: true }))
      }`)
      await sleep(1000)
    }

    await sleep(4000)
  })

  await visitAndKill(run => expectFields(run, "Edit 10,Edit 10"))
} finally {
  server.close()
  fs.rmSync(profile, { recursive: true, force: true, maxRetries: 5 })
}

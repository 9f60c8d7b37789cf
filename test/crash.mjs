#!/usr/bin/env node
// Kills a real Chromium soon after the setup is changed, and checks that nothing was lost.
import assert from "node:assert/strict"
import { spawn } from "node:child_process"
import { once } from "node:events"
import { existsSync, mkdtempSync, readFileSync, rmSync } from "node:fs"
import { createServer } from "node:http"
import { tmpdir } from "node:os"
import { extname, join } from "node:path"
import { setTimeout as sleep } from "node:timers/promises"

const { SITE, CHROME_PATH, CHROME, STET_NO_BROWSER_SANDBOX } = process.env
const types = { ".html": "text/html", ".js": "text/javascript", ".css": "text/css" }
const profile = mkdtempSync(join(tmpdir(), "crash-"))

const server = createServer((request, response) => {
  const path = new URL(request.url, "http://127.0.0.1").pathname
  const file = join(SITE, path === "/" ? "index.html" : path)
  if (!existsSync(file)) return response.writeHead(404).end()
  response.writeHead(200, { "content-type": types[extname(file)] ?? "" }).end(readFileSync(file))
}).listen(0, "127.0.0.1")
await once(server, "listening")
const url = `http://127.0.0.1:${server.address().port}/`
const sandbox = STET_NO_BROWSER_SANDBOX ? ["--no-sandbox"] : []

// Opens the page, does `work` there, and then kills all of the browser's processes at once.
async function until_killed(work) {
  const browser = spawn(
    CHROME_PATH ?? CHROME ?? "chromium",
    ["--headless", "--remote-debugging-pipe", `--user-data-dir=${profile}`, ...sandbox],
    { detached: true, stdio: ["ignore", "ignore", "inherit", "pipe", "pipe"] },
  )
  const exited = once(browser, "exit")
  const waiting = []
  let unread = ""
  browser.stdio[4].setEncoding("utf8").on("data", chunk => {
    const messages = (unread + chunk).split("\0")
    unread = messages.pop()
    for (const message of messages.map(JSON.parse)) waiting[message.id]?.(message.result)
  })

  const send = (method, params, sessionId) => new Promise((resolve, reject) => {
    setTimeout(reject, 60_000, new Error(`Chromium didn't answer ${method}`)).unref()
    const id = waiting.push(resolve) - 1
    browser.stdio[3].write(JSON.stringify({ id, method, params, sessionId }) + "\0")
  })

  try {
    const { targetId } = await send("Target.createTarget", { url })
    const { sessionId } = await send("Target.attachToTarget", { targetId, flatten: true })

    // Runs a function in the page, and tries again until what it looks for has been drawn.
    await work(async (code, ...values) => {
      const expression = `(${code})(...${JSON.stringify(values)})`
      for (let tries = 0; tries < 200; tries += 1) {
        await sleep(100)
        const reply = await send("Runtime.evaluate", { expression, returnByValue: true }, sessionId)
        if (reply && !reply.exceptionDetails) return reply.result.value
      }

      throw new Error(`The page never let this be done: ${expression}`)
    })
  } finally {
    if ((browser.exitCode ?? browser.signalCode) === null) process.kill(-browser.pid, "SIGKILL")
    await exited
  }
}

// These run in the page.
function type(label, text) {
  const field = document.querySelector(`[aria-label="${label}"]`)
  field.value = text
  field.dispatchEvent(new Event("input", { bubbles: true }))
}

function click(label) {
  [...document.querySelectorAll("button, [role=menuitem]")]
    .find(control => (control.ariaLabel ?? control.textContent.trim()) === label)
    .click()
}

const value = label => document.querySelector(`[aria-label="${label}"]`).value
const offer = () => [...document.querySelector(".members").querySelectorAll(".name")].map(it => it.textContent)

const servers = "a1,A,100\na2,A,100\nb1,B,100\nb2,B,100\nc1,C,100\nc2,C,100"
const first = { "Servers": servers, "Expected traffic": "0:00 240", "Reserve": "25", "Trial size": "0" }
const changes = {
  "Servers": servers.replace("a1,A,100", "a1,A,100,skip"),
  "Expected traffic": "0:00 200",
  "Reserve": "30",
}

try {
  await until_killed(async run => {
    for (const entry of Object.entries(first)) await run(type, ...entry)

    // Chromium writes its first saves to the disk within this time, and the next a minute later.
    await sleep(12_000)
    for (const entry of Object.entries(changes)) await run(type, ...entry)
    await run(click, "Start for real")
    await sleep(20_000)
  })

  await until_killed(async run => {
    for (const label of ["More", "End the run here", "End the run", "Close this run", "Close it"]) {
      await run(click, label)
    }

    for (const [label, text] of Object.entries(changes)) assert.equal(await run(value, label), text)
    await run(click, "Start for real")
    assert.deepEqual(await run(offer), ["a2", "b1", "c1"])
  })
} finally {
  server.close()
  rmSync(profile, { recursive: true, force: true, maxRetries: 5 })
}

#!/usr/bin/env node
// Looks at the built page in a dark and a light high-contrast theme, which a page test can't turn on.
import assert from "node:assert/strict"
import { spawn } from "node:child_process"
import { once } from "node:events"
import { existsSync, mkdtempSync, readFileSync, rmSync } from "node:fs"
import { createServer } from "node:http"
import { tmpdir } from "node:os"
import { join } from "node:path"
import { setTimeout as sleep } from "node:timers/promises"

const { SITE, PORT, CHROME_PATH = "chromium" } = process.env

const server = createServer((request, response) => {
  const file = join(SITE, request.url === "/" ? "index.html" : request.url)
  if (!existsSync(file)) return response.writeHead(404).end()
  response.setHeader("content-type", file.endsWith(".js") ? "text/javascript" : "text/html")
  response.end(readFileSync(file))
}).listen(PORT, "127.0.0.1")

const profile = mkdtempSync(join(tmpdir(), "high-contrast-"))
const chromium = spawn(
  CHROME_PATH,
  ["--headless", "--no-sandbox", "--disable-gpu", "--remote-debugging-pipe", `--user-data-dir=${profile}`],
  { stdio: ["ignore", "ignore", "ignore", "pipe", "pipe"], timeout: 180_000 },
)
const exited = once(chromium, "exit")

// Chromium's DevTools protocol has messages in JSON, each ended by a zero byte.
const waiting = []
let unread = ""
chromium.stdio[4].setEncoding("utf8").on("data", text => {
  const messages = (unread + text).split("\0")
  unread = messages.pop()
  for (const message of messages.map(one => JSON.parse(one))) waiting[message.id]?.(message)
})

async function send(method, params, sessionId) {
  const reply = new Promise(resolve => {
    const id = waiting.push(resolve) - 1
    chromium.stdio[3].write(JSON.stringify({ id, method, params, sessionId }) + "\0")
  })
  const { result, error } = await Promise.race([reply, exited.then(() => ({ error: "it has gone" }))])
  assert.equal(error, undefined)
  return result
}

// Opens the page with nothing saved. The answer runs a function in it.
async function openPark(theme) {
  const { browserContextId } = await send("Target.createBrowserContext")
  const { targetId } = await send("Target.createTarget", { url: "about:blank", browserContextId })
  const { sessionId } = await send("Target.attachToTarget", { targetId, flatten: true })
  const features = [{ name: "forced-colors", value: "active" }, { name: "prefers-color-scheme", value: theme }]
  await send("Emulation.setEmulatedMedia", { features }, sessionId)
  const screen = { width: 1024, height: 700, deviceScaleFactor: 1, mobile: false }
  await send("Emulation.setDeviceMetricsOverride", screen, sessionId)
  await send("Page.navigate", { url: `http://127.0.0.1:${PORT}/` }, sessionId)
  return async code => {
    const call = { expression: `(${code})()`, returnByValue: true }
    const { result, exceptionDetails } = await send("Runtime.evaluate", call, sessionId)
    assert.equal(exceptionDetails?.exception.description, undefined)
    return result.value
  }
}

async function rideOpeningPush(inPage) {
  while (!await inPage(() => document.querySelector(".go") !== null)) await sleep(50)
  for (let presses = 0; presses < 2; presses++) await inPage(() => document.querySelector(".go").click())

  // The streak's circle fades in.
  while (!await inPage(() => document.querySelector(".made")?.getAnimations().length === 0)) await sleep(50)
}

// Each of these runs in the page, and gives a list of what's wrong.
const checks = [
  function labelsAreAsClearAsTheGroundsName() {
    const wanted = getComputedStyle(document.querySelector(".reading span")).color
    const labels = [...document.querySelectorAll(".speedometer text")]
    if (labels.length !== 3) return ["the gauge hasn't three labels"]
    return labels
      .filter(label => getComputedStyle(label).fill !== wanted)
      .map(label => `"${label.textContent}" is ${getComputedStyle(label).fill}, and not ${wanted}`)
  },

  function onlyTheFirstCircleIsFilled() {
    const ink = getComputedStyle(document.querySelector(".streak")).color
    const filled = [...document.querySelectorAll(".streak i")]
      .map(circle => getComputedStyle(circle).backgroundColor === ink)
    return filled.join() === "true,false" ? [] : [`the streak's circles are filled: ${filled}`]
  },
]

try {
  const faults = []
  for (const theme of ["dark", "light"]) {
    const inPage = await openPark(theme)
    await rideOpeningPush(inPage)
    for (const check of checks) faults.push(...(await inPage(check)).map(fault => `${theme}: ${fault}`))
  }

  for (const fault of faults) console.error(fault)
  process.exitCode = faults.length === 0 ? 0 : 1
} finally {
  chromium.kill()
  await exited
  server.close()
  rmSync(profile, { recursive: true, force: true, maxRetries: 10 })
}

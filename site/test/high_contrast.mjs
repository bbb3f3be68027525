#!/usr/bin/env node
// Looks at the built page in a dark and a light high-contrast theme, which a page test can't turn on.
import assert from "node:assert/strict"
import { spawn } from "node:child_process"
import { once } from "node:events"
import { existsSync, mkdtempSync, readFileSync, rmSync } from "node:fs"
import { createServer } from "node:http"
import { tmpdir } from "node:os"
import { join } from "node:path"
import { setTimeout as sleep } from "node:timers/promises"

const { SITE, CHROME_PATH = "chromium" } = process.env

const server = createServer((request, response) => {
  const file = join(SITE, request.url === "/" ? "index.html" : request.url)
  if (!existsSync(file)) return response.writeHead(404).end()
  response.setHeader("content-type", file.endsWith(".js") ? "text/javascript" : "text/html")
  response.end(readFileSync(file))
}).listen(0, "127.0.0.1")
await once(server, "listening")

const profile = mkdtempSync(join(tmpdir(), "high-contrast-"))
const chromium = spawn(
  CHROME_PATH,
  ["--headless", "--no-sandbox", "--disable-gpu", "--remote-debugging-pipe", `--user-data-dir=${profile}`],
  { stdio: ["ignore", "ignore", "ignore", "pipe", "pipe"], timeout: 180_000 },
)
const exited = once(chromium, "exit")

// Chromium's DevTools protocol has messages in JSON, each ended by a zero byte.
const waiting = []
let unread = ""
chromium.stdio[4].setEncoding("utf8").on("data", text => {
  const messages = (unread + text).split("\0")
  unread = messages.pop()
  for (const message of messages.map(one => JSON.parse(one))) waiting[message.id]?.(message)
})

async function send(method, params, sessionId) {
  const reply = new Promise(resolve => {
    const id = waiting.push(resolve) - 1
    chromium.stdio[3].write(JSON.stringify({ id, method, params, sessionId }) + "\0")
  })
  const { result, error } = await Promise.race([reply, exited.then(() => ({ error: "it has gone" }))])
  assert.equal(error, undefined)
  return result
}

async function openPark() {
  const { targetId } = await send("Target.createTarget", { url: "about:blank" })
  const { sessionId } = await send("Target.attachToTarget", { targetId, flatten: true })
  const screen = { width: 1024, height: 700, deviceScaleFactor: 1, mobile: false }
  await send("Emulation.setDeviceMetricsOverride", screen, sessionId)
  await send("Page.navigate", { url: `http://127.0.0.1:${server.address().port}/` }, sessionId)
  return {
    // Runs a function in the page, and gives its answer.
    async run(code) {
      const call = { expression: `(${code})()`, returnByValue: true }
      const { result, exceptionDetails } = await send("Runtime.evaluate", call, sessionId)
      assert.equal(exceptionDetails?.exception.description, undefined)
      return result.value
    },

    async waitFor(code) {
      while (!await this.run(code)) await sleep(50)
    },

    // This waits for the colors to finish fading.
    async setTheme(forced, scheme) {
      const features = [{ name: "forced-colors", value: forced }, { name: "prefers-color-scheme", value: scheme }]
      await send("Emulation.setEmulatedMedia", { features }, sessionId)
      await this.waitFor(() => document.getAnimations().length === 0)
    },
  }
}

// This and the next two run in the page.
function labelFaults() {
  const wanted = getComputedStyle(document.querySelector(".reading span")).color
  const labels = [...document.querySelectorAll(".speedometer text")]
  if (labels.length !== 3) return ["the gauge hasn't three labels"]
  return labels
    .filter(label => getComputedStyle(label).fill !== wanted)
    .map(label => `"${label.textContent}" is ${getComputedStyle(label).fill}, and not ${wanted}`)
}

function streakFaults() {
  const ink = getComputedStyle(document.querySelector(".streak")).color
  const filled = [...document.querySelectorAll(".streak i")]
    .map(circle => getComputedStyle(circle).backgroundColor === ink)
  return filled.join() === "true,false" ? [] : [`the streak's circles are filled: ${filled}`]
}

// The color of every word, dot and bar in the panels, and of the panel behind it.
function paints() {
  return [...document.querySelectorAll(".panel *")].flatMap(element => {
    const [style, before] = [getComputedStyle(element), getComputedStyle(element, "::before")]
    const behind = getComputedStyle(element.closest(".panel")).backgroundColor
    const name = `${element.localName} "${element.textContent}"`
    const isDrawn = element instanceof SVGElement
    const found = []
    if ([...element.childNodes].some(node => node instanceof Text && node.data.trim())) {
      found.push({ name, isWord: true, color: isDrawn ? style.fill : style.color, behind })
    } else if (element.children.length === 0) {
      const drawn = style.stroke === "none" || element.matches("circle") ? style.fill : style.stroke
      found.push({ name, color: isDrawn ? drawn : style.backgroundColor, behind })
    }

    if (before.content === '""') found.push({ name: `the dot of ${name}`, color: before.backgroundColor, behind })
    return found
  })
}

// As WCAG measures it, from 1 to 21.
function contrast({ color, behind }) {
  const [front, back] = [color, behind].map(text => text.match(/[\d.]+/g).map(Number))
  if (front[3] === 0) return 1
  const [one, other] = [front, back].map(channels => {
    const [red, green, blue] = channels.map(byte => byte <= 10 ? byte / 3295 : ((byte + 14) / 269) ** 2.4)
    return 0.2126 * red + 0.7152 * green + 0.0722 * blue + 0.05
  })
  return Math.max(one, other) / Math.min(one, other)
}

// A word has to stand out well, and a mark as well as it usually does, or else clearly.
function faintPaints(usual, forced) {
  assert.equal(forced.length, usual.length)
  return forced
    .filter((paint, i) => contrast(paint) < (paint.isWord ? 7 : Math.min(contrast(usual[i]), 3)))
    .map(paint => `${paint.name} is ${paint.color} on ${paint.behind}`)
}

try {
  const page = await openPark()
  await page.waitFor(() => document.querySelector(".go") !== null)
  for (const _ of ["Let go", "Skip to the end"]) await page.run(() => document.querySelector(".go").click())
  await page.waitFor(() => document.querySelector(".made") !== null)
  await page.setTheme("none", "light")
  const usual = await page.run(paints)

  const faults = []
  for (const scheme of ["dark", "light"]) {
    await page.setTheme("active", scheme)
    const faint = faintPaints(usual, await page.run(paints))
    for (const fault of [...await page.run(labelFaults), ...await page.run(streakFaults), ...faint]) {
      faults.push(`${scheme}: ${fault}`)
    }
  }

  for (const fault of faults) console.error(fault)
  process.exitCode = faults.length === 0 ? 0 : 1
} finally {
  chromium.kill()
  await exited
  server.close()
  rmSync(profile, { recursive: true, force: true, maxRetries: 10 })
}

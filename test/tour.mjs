#!/usr/bin/env node
// Reads the tour on the built site, in windows of many shapes. It's a script because a page test
// can't change the browser's font size.
import { spawn } from "node:child_process"
import { mkdtempSync, readFile, rmSync } from "node:fs"
import { createServer } from "node:http"
import { tmpdir } from "node:os"
import { extname, join } from "node:path"

// Each window is a width, a height and a font size.
// In these, a pinned figure would cover the words.
const cramped = [[260, 443, 16], [320, 454, 16], [500, 520, 16], [390, 664, 24], [360, 560, 20]]

// In these, the figure has to stay pinned as the words scroll.
const roomy = [[390, 800, 16], [1280, 860, 16], [320, 545, 16], [390, 800, 20], [1280, 720, 24]]

// These may get either layout, so long as everything can be read.
const shapes = [[260, 440], [441, 440], [320, 535], [600, 700], [720, 700], [1366, 650]]
const shapesInEachFont = [16, 20, 24].flatMap(font => shapes.map(shape => [...shape, font]))

// This runs in the page. It scrolls as a reader would, and lists whatever they couldn't see.
async function readTour(mustStayPinned) {
  const cures = ["", "fixed_steps", "fixed_steps", "fixed_steps sweeping", "fixed_steps sweeping blending"]
  const all = (selector, parent = document) => [...parent.querySelectorAll(selector)]
  const box = element => element.getBoundingClientRect()
  const settle = () => new Promise(done => requestAnimationFrame(() => setTimeout(done, 5)))
  const scroll = distance => { scrollBy(0, distance); return settle() }
  const isCutOff = element => element.scrollWidth > element.clientWidth
  const faults = new Set()

  await settle()
  for (const [i, stop] of all(".stop").entries()) {
    const words = all(":scope > :is(h2, h3, p)", stop)
    const title = words[0].textContent
    const top = innerHeight - 4 * parseFloat(getComputedStyle(words[1]).lineHeight)
    for (const block of words) {
      await scroll(box(block).top - top)
      const { left, right } = box(block)
      const covers = over => over.bottom > top + 0.5 && over.top < innerHeight
        && over.left < right && over.right > left && over.top < box(block).bottom
      if (all(".tour figure").map(box).some(covers)) faults.add(`"${title}" has no room for four lines`)
      if (isCutOff(block)) faults.add(`"${title}" is too wide`)
    }

    // The figure is the one that's on the screen with this passage, or else the next.
    await scroll(box(stop).top - top)
    while (!stop.matches(".current") && box(stop).bottom > 0) await scroll(innerHeight / 8)
    const figure = all(".tour figure").find(each => each.closest(".pinned") || box(each).top > box(stop).top)
    if (mustStayPinned && !figure.closest(".pinned")) faults.add("the figure isn't pinned")
    for (const panel of all(".panel", figure)) {
      panel.scrollIntoView({ block: "nearest" })
      await settle()
      const isShown = box(panel).top > -1 && box(panel).bottom < innerHeight + 1 && !isCutOff(panel)
      const chosen = all(":checked", figure).map(input => input.name).join(" ")
      if (!isShown || chosen != cures[i]) faults.add(`a panel can't be seen for "${title}"`)
    }
  }

  if (all(".stop > :is(h2, h3, p)").length != 15) faults.add("a heading or a paragraph is missing")
  if (isCutOff(document.documentElement)) faults.add("the page scrolls sideways")
  return [...faults]
}

const types = { ".html": "text/html", ".css": "text/css", ".js": "text/javascript" }
const server = createServer((request, response) => {
  const file = join(process.env.SITE, request.url == "/" ? "index.html" : request.url)
  readFile(file, (error, bytes) => {
    response.writeHead(error ? 404 : 200, { "content-type": types[extname(file)] ?? "text/plain" })
    response.end(bytes)
  })
})
await new Promise(done => server.listen(0, "127.0.0.1", done))

// Chromium's own sandbox can't start as root, and it's shown nothing but this site.
const profile = mkdtempSync(join(tmpdir(), "tour-"))
const chromium = spawn(
  process.env.CHROME_PATH || "chromium",
  ["--headless", "--no-sandbox", "--hide-scrollbars", "--force-prefers-reduced-motion",
    "--remote-debugging-pipe", `--user-data-dir=${profile}`],
  { stdio: ["ignore", "ignore", "ignore", "pipe", "pipe"], timeout: 300_000 },
)

// One command is under way at a time. Each message ends with a zero byte.
let unread = "", answer, sessionId
chromium.stdio[4].setEncoding("utf8").on("data", text => {
  const messages = (unread + text).split("\0")
  unread = messages.pop()
  for (const message of messages.map(each => JSON.parse(each))) if (message.id) answer(message)
})

async function send(method, params) {
  chromium.stdio[3].write(JSON.stringify({ id: 1, method, params, sessionId }) + "\0")
  const { error, result } = await new Promise(resolve => answer = resolve)
  if (error || result.exceptionDetails) throw new Error(JSON.stringify(error ?? result.exceptionDetails))
  return result
}

async function evaluate(expression) {
  return (await send("Runtime.evaluate", { expression, awaitPromise: true, returnByValue: true })).result.value
}

chromium.on("close", () => {
  server.close()
  rmSync(profile, { recursive: true, force: true, maxRetries: 10 })
})

try {
  const { targetId } = await send("Target.createTarget", { url: "about:blank" })
  sessionId = (await send("Target.attachToTarget", { targetId, flatten: true })).sessionId
  await send("Page.navigate", { url: `http://127.0.0.1:${server.address().port}/` })
  while (!await evaluate(`document.querySelector(".tour") != null`)) {
    await new Promise(done => setTimeout(done, 50))
  }

  for (const size of [...cramped, ...roomy, ...shapesInEachFont]) {
    const [width, height, font] = size
    await send("Page.setFontSizes", { fontSizes: { standard: font } })
    await send("Emulation.setDeviceMetricsOverride", { width, height, deviceScaleFactor: 1, mobile: false })
    await evaluate(`new Promise(function check(done) {
      const font = getComputedStyle(document.documentElement).fontSize
      const isReady = innerWidth == ${width} && innerHeight == ${height} && font == "${font}px"
      requestAnimationFrame(() => isReady ? done() : check(done))
    })`)

    for (const fault of await evaluate(`(${readTour})(${roomy.includes(size)})`)) {
      console.log(`At ${width} by ${height} with a ${font} pixel font, ${fault}.`)
      process.exitCode = 1
    }
  }
} finally {
  chromium.kill()
}

#!/usr/bin/env node
// A page test can't see a zoom, and ends it as the fingers lift. So this pinches the built site in
// Chromium's phone emulation, and then paints on it while it's zoomed.
const assert = require("node:assert/strict")
const { spawn } = require("node:child_process")
const { once } = require("node:events")
const fs = require("node:fs")
const http = require("node:http")
const os = require("node:os")
const path = require("node:path")
const { setTimeout: sleep } = require("node:timers/promises")

const types = { ".html": "text/html", ".js": "text/javascript", ".svg": "image/svg+xml" }
const server = http.createServer((request, response) => {
  const file = path.join(process.env.SITE, request.url == "/" ? "index.html" : request.url)
  if (!fs.existsSync(file)) return response.writeHead(404).end()
  response.writeHead(200, { "content-type": types[path.extname(file)] }).end(fs.readFileSync(file))
})

const profile = fs.mkdtempSync(path.join(os.tmpdir(), "pinch-"))
const chromium = spawn(
  process.env.CHROME_PATH ?? "chromium",
  ["--headless", "--no-sandbox", "--remote-debugging-pipe", `--user-data-dir=${profile}`],
  { stdio: ["ignore", "ignore", "ignore", "pipe", "pipe"], timeout: 120_000 },
)

// Chromium's messages are JSON, with a zero byte after each.
const waiting = new Map()
let lastId = 0, unread = ""
chromium.stdio[4].setEncoding("utf8").on("data", text => {
  const messages = (unread + text).split("\0")
  unread = messages.pop()
  for (const message of messages.map(each => JSON.parse(each))) waiting.get(message.id)?.(message)
})

async function send(method, params, sessionId) {
  chromium.stdio[3].write(JSON.stringify({ id: ++lastId, method, params, sessionId }) + "\0")
  const { result, error } = await new Promise(resolve => waiting.set(lastId, resolve))
  assert.equal(error, undefined)
  return result
}

async function pinchThenPaint(slide) {
  const { browserContextId } = await send("Target.createBrowserContext")
  const { targetId } = await send("Target.createTarget", { url: "about:blank", browserContextId })
  const { sessionId } = await send("Target.attachToTarget", { targetId, flatten: true })
  const tab = (method, params) => send(method, params, sessionId)
  const read = async expression =>
    (await tab("Runtime.evaluate", { expression, returnByValue: true })).result.value

  async function expectSoon(expression, expected) {
    for (let tries = 0; tries < 200 && await read(expression) !== expected; tries++) await sleep(50)
    assert.equal(await read(expression), expected, `${expression}, after a slide of ${slide}`)
  }

  async function touch(type, ...touchPoints) {
    await tab("Input.dispatchTouchEvent", { type, touchPoints })
    await sleep(50)
  }

  // Where the block at x 330, depth 0 is in the part of the page that's in sight.
  const blockPlace = () => read(`{
    const box = document.querySelector(".picture > svg").getBoundingClientRect()
    const x = box.x + box.width * 335 / 640, y = box.y + box.height * 55 / 300
    ;({ x: x - visualViewport.offsetLeft, y: y - visualViewport.offsetTop })
  }`)

  const value = `document.querySelector(".results .value")?.textContent`
  const button = label => `document.querySelector('[aria-label="${label}"]')`
  await tab("Emulation.setDeviceMetricsOverride", {
    width: 390, height: 800, deviceScaleFactor: 1, mobile: true,
  })
  await tab("Emulation.setTouchEmulationEnabled", { enabled: true, maxTouchPoints: 5 })
  await tab("Page.navigate", { url: `http://127.0.0.1:${server.address().port}/` })
  await expectSoon(value, "$17,611,000")
  await read(`${button("Bonanza")}.click(); ${button("Small brush")}.click()`)
  await tab("Page.captureScreenshot") // A touch only finds a page that has been drawn.

  const { x, y } = await blockPlace()
  const fingers = gap => [{ id: 1, x: x - gap, y }, { id: 2, x: x + gap, y }]
  await touch("touchStart", fingers(40 + slide)[0])
  await touch("touchMove", fingers(40)[0])
  await touch("touchStart", ...fingers(40))
  for (let gap = 45; gap <= 100; gap += 5) await touch("touchMove", ...fingers(gap))
  await touch("touchEnd")
  await expectSoon("visualViewport.scale > 1.5", true)
  await expectSoon(value, "$17,611,000")
  await expectSoon(`${button("Undo")}.disabled`, true)

  await sleep(500)
  await touch("touchStart", await blockPlace())
  await touch("touchEnd")
  await expectSoon(value, "$19,091,000")
  await expectSoon("visualViewport.scale > 1.5", true)
  await send("Target.disposeBrowserContext", { browserContextId })
}

async function main() {
  const exited = once(chromium, "exit").finally(() => server.close())
  process.exitCode = 1
  await once(server.listen(0, "127.0.0.1"), "listening")
  try {
    // The first finger may already be painting when the second joins it.
    for (const slide of [0, 40]) await pinchThenPaint(slide)
    process.exitCode = 0
  } finally {
    send("Browser.close")
    await exited
    fs.rmSync(profile, { recursive: true, force: true, maxRetries: 10 })
  }
}

main()

#!/usr/bin/env node
// Changes canyon in the built page, in Chromium, while its server misbehaves. A page test can't do
// this, since its workers are simulated and download nothing.
import assert from "node:assert/strict"
import { spawn } from "node:child_process"
import { once } from "node:events"
import { existsSync, mkdtempSync, readFileSync, rmSync } from "node:fs"
import { createServer } from "node:http"
import { tmpdir } from "node:os"
import { extname, join } from "node:path"
import { setTimeout as sleep } from "node:timers/promises"

const types = { ".html": "text/html", ".js": "text/javascript", ".wasm": "application/wasm" }

// `behave` is given each request's response, its file, and its number since `behave` was set.
async function startServer() {
  let behave = answer, count = 0
  const server = createServer((request, response) => {
    const file = join(process.env.SITE, request.url === "/" ? "index.html" : request.url)
    if (!existsSync(file)) return response.writeHead(404).end()
    response.setHeader("content-type", types[extname(file)]).setHeader("cache-control", "no-store")
    behave(response, readFileSync(file), count++)
  })
  await once(server.listen(0, "127.0.0.1"), "listening")
  return {
    address: `http://127.0.0.1:${server.address().port}/`,
    behave: (wanted) => { behave = wanted; count = 0 },
    count: () => count,
    stop: () => server.close().closeAllConnections(),
  }
}

function answer(response, bytes) { response.end(bytes) }
function hangUp(response) { response.destroy() }

// Each call of `send` is one command of Chromium's DevTools protocol.
function startChromium() {
  const profile = mkdtempSync(join(tmpdir(), "canyon-walls-"))
  const flags = ["--headless", "--no-sandbox", "--remote-debugging-pipe", `--user-data-dir=${profile}`]
  const chromium = spawn(process.env.CHROME_PATH ?? process.env.CHROME ?? "chromium", flags, {
    stdio: ["ignore", "ignore", "ignore", "pipe", "pipe"],
  })
  const waiting = new Map()
  let lastId = 0, unread = ""
  chromium.stdio[4].setEncoding("utf8").on("data", (text) => {
    const messages = (unread + text).split("\0")
    unread = messages.pop()
    for (const message of messages.map((it) => JSON.parse(it))) waiting.get(message.id)?.(message)
  })

  async function send(method, params, sessionId) {
    const id = ++lastId
    chromium.stdio[3].write(JSON.stringify({ id, method, params, sessionId }) + "\0")
    const { result, error } = await new Promise((resolve) => waiting.set(id, resolve))
    assert.ifError(error)
    return result
  }

  async function stop() {
    await Promise.all([send("Browser.close"), once(chromium, "exit")])
    rmSync(profile, { recursive: true, force: true, maxRetries: 10 })
  }

  return { send, stop }
}

const { send, stop } = startChromium()

// Runs `play` in a page that has just loaded canyon 1, with a server and storage of its own.
async function withPage(play) {
  const server = await startServer()
  const { targetId } = await send("Target.createTarget", { url: "about:blank" })
  const { sessionId } = await send("Target.attachToTarget", { targetId, flatten: true })
  const command = (method, params) => send(method, params, sessionId)
  const run = async (expression) => {
    const { result, exceptionDetails } = await command("Runtime.evaluate", { expression })
    assert.ifError(exceptionDetails?.exception.description)
    return result.value
  }

  const text = () => run(`document.body?.innerText ?? ""`)
  const button = (words) =>
    `[...document.querySelectorAll("button")].find((it) => it.innerText.includes("${words}"))`
  const click = (words) => run(`${button(words)}.click()`)
  const sees = async (words) => {
    const deadline = Date.now() + 30_000
    while (!(await text()).includes(words)) {
      assert(Date.now() < deadline, `"${words}" never showed. The page says: ${await text()}`)
      await sleep(50)
    }
  }

  // Gives the seconds that the canyon took to open.
  const go = async (number, walls) => {
    await click("Canyon ")
    await sees("Choose a canyon")
    await run(`document.querySelector("dialog input").select()`)
    await command("Input.insertText", { text: `${number}` })
    const start = Date.now()
    await click("Go")
    await sees(`0 of ${walls} walls read`)
    return (Date.now() - start) / 1000
  }

  try {
    // A small picture is quick to paint, and with reduced motion the autopilot arrives at once.
    const screen = { width: 360, height: 500, deviceScaleFactor: 1, mobile: false }
    await command("Emulation.setDeviceMetricsOverride", screen)
    const features = [{ name: "prefers-reduced-motion", value: "reduce" }]
    await command("Emulation.setEmulatedMedia", { features })
    await command("Page.navigate", { url: server.address })
    await sees("0 of 6 walls read")
    return await play({ server, run, text, click, sees, go })
  } finally {
    await send("Target.closeTarget", { targetId })
    server.stop()
  }
}

// From its `first` request on, the server sends only a share of each file, until she has a note.
async function expectToRideOut(first, share, offlineSeconds) {
  await withPage(async ({ server, run, text, click, sees, go }) => {
    const held = []
    server.behave((response, bytes, number) => {
      if (number < first) return answer(response, bytes)
      const sent = Math.floor(bytes.length * share)
      if (sent > 0) response.write(bytes.subarray(0, sent))
      held.push(() => response.end(bytes.subarray(sent)))
    })

    const seconds = await go(3, 9)
    console.log(`stalled ${share * 100}% into download ${first + 1}: ${seconds} s`)
    assert(held.length > 0, "nothing was held up")
    assert(seconds <= offlineSeconds + 5, "it opened over 5 s later than with no connection")

    await click("Take me to wall 1")
    await sees("Wall 1: which came first?")
    await run(`document.querySelector(".choice").click()`)
    await sees("1 of 9 walls read")
    const before = await text()
    server.behave(answer)
    for (const finish of held) finish()
    await sleep(1500)
    assert.equal(await text(), before)
    await go(2, 8)
  })
}

try {
  const offlineSeconds = await withPage(({ server, go }) => {
    server.behave(hangUp)
    return go(3, 9)
  })
  console.log(`no connection: ${offlineSeconds} s`)

  const downloads = await withPage(async ({ server, go }) => {
    server.behave(answer)
    await go(3, 9)
    return server.count()
  })
  assert(downloads > 0, "the trip downloads nothing, so there's nothing to stall")

  // Whatever the trip downloads, the connection may stall before each file, or halfway through it.
  for (let first = 0; first < downloads; first++) {
    for (const share of [0, 0.5]) {
      await expectToRideOut(first, share, offlineSeconds)
    }
  }
} finally {
  await stop()
}

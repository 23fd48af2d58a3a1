#!/usr/bin/env node
// Opens links in several tabs of a real Chromium at once. A page test can't, since its tabs take
// turns, and so never have the out-of-date view of storage that real ones do.
import { spawn } from "node:child_process"
import { once } from "node:events"
import assert from "node:assert/strict"
import fs from "node:fs"
import http from "node:http"
import os from "node:os"
import path from "node:path"
import { setTimeout as sleep } from "node:timers/promises"

const types = { ".html": "text/html", ".js": "text/javascript", ".css": "text/css" }
const server = http.createServer((request, response) => {
  const asked = new URL(request.url, "http://site").pathname
  const file = path.join(process.env.SITE, asked == "/" ? "index.html" : asked)
  if (!fs.existsSync(file)) return response.writeHead(404).end()
  response.writeHead(200, { "content-type": types[path.extname(file)] ?? "text/plain" })
  response.end(fs.readFileSync(file))
})
await once(server.listen(0, "127.0.0.1"), "listening")
const site = `http://127.0.0.1:${server.address().port}/`

const profile = fs.mkdtempSync(path.join(os.tmpdir(), "salt-"))
const chromium = spawn(
  process.env.CHROME_PATH ?? "chromium",
  ["--headless", "--no-sandbox", "--remote-debugging-pipe", `--user-data-dir=${profile}`],
  { stdio: ["ignore", "ignore", "ignore", "pipe", "pipe"] },
)

// The DevTools protocol, whose messages each end with a zero byte.
const waiting = new Map()
let sent = 0, unread = ""
chromium.stdio[4].setEncoding("utf8").on("data", text => {
  const messages = (unread + text).split("\0")
  unread = messages.pop()
  for (const message of messages.map(each => JSON.parse(each))) waiting.get(message.id)?.(message)
})

async function send(method, params = {}, sessionId) {
  const id = ++sent
  chromium.stdio[3].write(JSON.stringify({ id, method, params, sessionId }) + "\0")
  const { result, error } = await new Promise(answer => waiting.set(id, answer))
  if (error) throw Error(`${method}: ${error.message}`)
  return result
}

// Returns a function that runs a script in the new tab.
async function openTab(url, browserContextId) {
  const { targetId } = await send("Target.createTarget", { url, browserContextId })
  const { sessionId } = await send("Target.attachToTarget", { targetId, flatten: true })
  return async expression =>
    (await send("Runtime.evaluate", { expression, returnByValue: true }, sessionId)).result.value
}

async function until(what, isDone) {
  for (const start = Date.now(); !(await isDone()); await sleep(50)) {
    assert(Date.now() - start < 60_000, `gave up waiting until ${what}`)
  }
}

const shapeOf = tab => tab(`document.querySelector(".shapes [aria-pressed=true]")?.textContent`)
const undo = `document.querySelector("[aria-label=Undo]")`

async function tryLinks(shapes, gap) {
  const { browserContextId } = await send("Target.createBrowserContext")
  const own = await openTab(site, browserContextId)
  await until("the page is drawn", () => shapeOf(own))
  await own(`document.querySelector(".shapes button:last-child").click()`)

  const tabs = await Promise.all(shapes.map(async (shape, i) => {
    await sleep(gap * i)
    const link = `v2_${shape.toLowerCase()}_820_6_90_48_-40_150${"_0".repeat(16)}_end`
    const tab = await openTab(`${site}?table=${link}`, browserContextId)
    await until("a link says that it has opened", () =>
      tab(`document.body?.textContent.includes("This is the table from your link.")`))
    assert.equal(await tab("location.search"), "")
    return tab
  }))

  await until("every tab shows the same table", async () =>
    new Set(await Promise.all([own, ...tabs].map(shapeOf))).size == 1)

  const steps = [await shapeOf(own)]
  while (!(await own(`${undo}.disabled`))) {
    await own(`${undo}.click()`)
    steps.unshift(await shapeOf(own))
  }

  assert.deepEqual(
    [...steps.slice(0, 2), ...steps.slice(2).sort()],
    ["Ellipse", "Peanut", ...shapes.toSorted()],
    `${shapes.length} links, ${gap} ms apart, left the steps ${steps}`,
  )
  await send("Target.disposeBrowserContext", { browserContextId })
}

try {
  for (const gap of [0, 0, 20, 50]) await tryLinks(["Egg", "Round", "Stadium"], gap)
} finally {
  send("Browser.close")
  await once(chromium, "exit")
  server.close()
  fs.rmSync(profile, { recursive: true, force: true, maxRetries: 5 })
}

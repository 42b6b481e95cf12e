#!/usr/bin/env node
// Kills a real Chromium two seconds after a skein is made, and looks for it when it starts again.
// A page test can't do that. It needs no GPU, since a stroke and a dip are saved at once.
import assert from "node:assert/strict"
import { spawn } from "node:child_process"
import { once } from "node:events"
import fs from "node:fs"
import http from "node:http"
import os from "node:os"
import path from "node:path"
import { setTimeout as sleep } from "node:timers/promises"

const types = { ".html": "text/html", ".js": "text/javascript", ".css": "text/css" }
const server = http.createServer((request, response) => {
  const file = path.join(process.env.SITE, request.url == "/" ? "index.html" : request.url)
  fs.readFile(file, (error, body) => {
    response.writeHead(error ? 404 : 200, { "content-type": types[path.extname(file)] ?? "" })
    response.end(body)
  })
})

await once(server.listen(0, "127.0.0.1"), "listening")
const profile = fs.mkdtempSync(path.join(os.tmpdir(), "ikat-"))
let chromium, session, count = 0
const replies = new Map()

function send(method, params = {}) {
  const id = ++count
  chromium.stdio[3].write(JSON.stringify({ id, method, params, sessionId: session }) + "\0")
  return new Promise(resolve => replies.set(id, resolve))
}

async function read(expression) {
  return (await send("Runtime.evaluate", { expression, returnByValue: true }))?.result.value
}

async function until(condition) {
  for (let tries = 0; !(await read(condition)); tries++) {
    assert(tries < 200, `this never came true: ${condition}`)
    await sleep(100)
  }
}

async function start() {
  const flags = ["--headless", "--remote-debugging-pipe", `--user-data-dir=${profile}`]
  if (process.getuid() == 0) flags.push("--no-sandbox")
  chromium = spawn(process.env.CHROME_PATH ?? "chromium", [...flags, "--window-size=1100,850"], {
    detached: true,
    stdio: ["ignore", "ignore", "ignore", "pipe", "pipe"],
  })

  let unread = ""
  chromium.stdio[3].on("error", () => {})
  chromium.stdio[4].on("error", () => {}).on("data", bytes => {
    const messages = (unread + bytes).split("\0")
    unread = messages.pop()
    for (const { id, result } of messages.map(text => JSON.parse(text))) replies.get(id)?.(result)
  })

  session = undefined
  const url = `http://127.0.0.1:${server.address().port}/`
  const { targetId } = await send("Target.createTarget", { url })
  session = (await send("Target.attachToTarget", { targetId, flatten: true })).sessionId
  await until(`document.querySelector("#skein") != null`)
}

async function kill() {
  process.kill(-chromium.pid, "SIGKILL")
  await once(chromium, "exit")
}

const button = label => `[...document.querySelectorAll("button")]
  .find(button => (button.ariaLabel ?? button.textContent) == "${label}")`

try {
  await start()
  await read(`${button("New skein")}.click()`)
  const { x, y } = await read(`document.querySelector("#skein").getBoundingClientRect().toJSON()`)
  for (const type of ["mousePressed", "mouseReleased"]) {
    await send("Input.dispatchMouseEvent", { type, x: x + 40, y: y + 40, button: "left" })
  }

  await until(`!${button("Cut the ties")}.disabled`)
  await read(`${button("Dip in indigo")}.click()`)
  await sleep(2000)
  await kill()

  // The stars have no ties, and only a dyed skein gets this hint.
  await start()
  await until(`!${button("Cut the ties")}.disabled`)
  assert.match(await read(`document.querySelector(".caption").textContent`), /^Tie off a color/)
  assert(await read(`${button("Undo")}.disabled`))
  assert.equal(await read(`document.querySelector(".patterns-heading input").checked`), false)
} finally {
  await kill()
  server.close()
  fs.rmSync(profile, { recursive: true, force: true, maxRetries: 5 })
}

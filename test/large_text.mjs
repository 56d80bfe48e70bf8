#!/usr/bin/env node
// Plays the built page with the browser's default font enlarged, which a page test can't set.
// No screen may scroll sideways, and each choice has to stay inside its panel.
import { spawn } from "node:child_process"
import { once } from "node:events"
import { mkdtemp, readFile, rm } from "node:fs/promises"
import { createServer } from "node:http"
import { tmpdir } from "node:os"
import { extname, join } from "node:path"
import { setTimeout as sleep } from "node:timers/promises"

const fonts = [16, 18, 20, 22, 24]
const commonWidths = [800, 1100, 1280, 1920]

// Each cook's presses, apart from the last, which finishes the turn.
const firstGame = {
  Sigga: ["Iceland moss", "Flour: the reason"],
  Helga: ["Rye meal", "A low oven", "Heat: the change"],
  Einar: ["Grated carrot", "A low oven", "Heat: the change"],
  Carol: ["Three hours", "Time: the change"],
  Peter: ["Brown sugar", "Raisins", "Extras: the reason"],
  David: ["A coffee can", "Vessel: the change"],
  Kristin: ["Tap water", "Liquid: the reason"],
  Joanne: ["Raisins", "A rice cooker", "Heat: the change"],
  Mateo: ["Sourdough", "Leaven: the change"],
  Wren: ["Tap water", "Teff", "Flour: the reason"],
  Theo: ["Raisins", "Banana", "Sweetening: the reason"],
  Hana: ["The lab's water bath", "Heat: the change"],
}

const types = { ".html": "text/html", ".js": "text/javascript", ".css": "text/css" }
const server = createServer(async (request, response) => {
  const file = request.url === "/" ? "index.html" : request.url
  const body = await readFile(join(process.env.SITE, file)).catch(() => null)
  response.writeHead(body ? 200 : 404, { "content-type": types[extname(file)] ?? "text/plain" })
  response.end(body)
})

const profile = await mkdtemp(join(tmpdir(), "large-text-"))
const chromium = spawn(
  process.env.CHROME ?? process.env.CHROME_PATH ?? "chromium",
  ["--headless", "--no-sandbox", "--remote-debugging-pipe", `--user-data-dir=${profile}`],
  { stdio: ["ignore", "ignore", "ignore", "pipe", "pipe"], timeout: 300_000 },
)
const closed = once(chromium, "close").then(() => ({ error: "Chromium has gone" }))

// Chromium's debugging protocol is JSON, with a zero byte after each message.
const waiting = new Map()
let unread = "", lastId = 0, sessionId
chromium.stdio[4].setEncoding("utf8").on("data", text => {
  const messages = (unread + text).split("\0")
  unread = messages.pop()
  for (const reply of messages.map(message => JSON.parse(message))) waiting.get(reply.id)?.(reply)
})

async function send(method, params) {
  const id = ++lastId
  chromium.stdio[3].write(JSON.stringify({ id, method, params, sessionId }) + "\0")
  const reply = new Promise(resolve => waiting.set(id, resolve))
  const { result, error } = await Promise.race([reply, closed])
  if (error || result.exceptionDetails) throw new Error(JSON.stringify(error ?? result))
  return result
}

async function inPage(work, ...values) {
  const expression = `(${work})(...${JSON.stringify(values)})`
  return (await send("Runtime.evaluate", { expression, returnByValue: true })).result.value
}

async function until(work, ...values) {
  for (let tries = 0; tries < 600; tries++) {
    if (await inPage(work, ...values)) return
    await sleep(50)
  }

  throw new Error(`the page never had ${values}`)
}

const waitFor = selector => until(selector => !!document.querySelector(selector), selector)

const press = label => until(label => {
  const control = [...document.querySelectorAll("button, input")]
    .find(it => (it.ariaLabel ?? it.textContent) === label)
  control?.click()
  return !!control
}, label)

// A layout is at its tightest beside the width where another takes over. This runs in the page.
function widthsBesideBreakpoints(font) {
  const rules = [...document.styleSheets].flatMap(sheet => [...sheet.cssRules])
  const styles = rules.map(rule => rule.cssText).join()
  return [...styles.matchAll(/@media[^{]*width\D*([\d.]+)(\w+)/g)].flatMap(([, size, unit]) => {
    const width = Math.floor(size * (unit === "px" ? 1 : font))
    return [width, width + 1].filter(width => width >= 800)
  })
}

// So does this.
function findFaults(font) {
  for (const animation of document.getAnimations()) animation.cancel()
  const page = document.documentElement, faults = []
  if (getComputedStyle(page).fontSize !== `${font}px`) faults.push("the font wasn't set")
  if (page.scrollWidth > page.clientWidth) {
    faults.push(`it scrolls sideways by ${page.scrollWidth - page.clientWidth}px`)
  }

  for (const option of document.querySelectorAll(".option")) {
    const box = option.getBoundingClientRect()
    const panel = option.closest(".panel").getBoundingClientRect()
    const isInside = panel.left <= box.left && box.right <= panel.right
    if (!isInside || option.scrollWidth > option.clientWidth) {
      faults.push(`"${option.querySelector("strong").textContent}" spills out`)
    }
  }

  return faults
}

async function check(screen) {
  for (const font of fonts) {
    await send("Page.setFontSizes", { fontSizes: { standard: font } })
    const tightWidths = await inPage(widthsBesideBreakpoints, font)
    for (const width of new Set([...commonWidths, ...tightWidths])) {
      await send("Emulation.setDeviceMetricsOverride", {
        width, height: 800, deviceScaleFactor: 1, mobile: false,
      })

      const faults = await inPage(findFaults, font)
      if (faults.length === 0) continue
      console.error(`${screen}, with a ${font}px font, ${width}px wide: ${faults.join(", ")}`)
      process.exitCode = 1
    }
  }
}

async function play() {
  await waitFor(".hero")
  await check("The opening")
  await press("Bury the pot")
  await waitFor("#first-loaf")
  await check("The first loaf")
  await press("Hand the card to Sigga")
  for (const [cook, choices] of Object.entries(firstGame)) {
    await waitFor(`[aria-label="What ${cook} knows"]`)
    for (const choice of choices) await press(choice)
    await waitFor("#onward")
    await check(`${cook}'s kitchen`)
    await inPage(() => document.querySelector("#onward button").click())
  }

  await press("Three hours")
  await press("The fifth loaf")
  await waitFor("#reckoning")
  await check("The reunion")
}

try {
  await once(server.listen(0, "127.0.0.1"), "listening")
  const { targetId } = await send("Target.createTarget", { url: "about:blank" })
  sessionId = (await send("Target.attachToTarget", { targetId, flatten: true })).sessionId
  await send("Page.navigate", { url: `http://127.0.0.1:${server.address().port}/` })
  await play()
} finally {
  server.close()
  chromium.kill()
  await closed
  await rm(profile, { recursive: true, force: true, maxRetries: 5 })
}

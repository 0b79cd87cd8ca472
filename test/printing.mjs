#!/usr/bin/env node
// Prints the built page in Chromium, and checks where the sheets end. A page test can't, since its
// printing isn't split into sheets.
import { spawn } from "node:child_process"
import { once } from "node:events"
import { existsSync, mkdtempSync, readFileSync, rmSync } from "node:fs"
import { createServer } from "node:http"
import { tmpdir } from "node:os"
import { extname, join } from "node:path"

const types = { ".html": "text/html", ".css": "text/css", ".js": "text/javascript", ".svg": "image/svg+xml" }
const server = createServer((request, response) => {
  const path = new URL(request.url, address).pathname
  const file = join(process.env.SITE, path === "/" ? "index.html" : path)
  if (!existsSync(file)) return response.writeHead(404).end()
  response.writeHead(200, { "content-type": types[extname(file)] ?? "text/plain" }).end(readFileSync(file))
})
await once(server.listen(0, "127.0.0.1"), "listening")
const address = `http://127.0.0.1:${server.address().port}`

const profile = mkdtempSync(join(tmpdir(), "printing-"))
const chromium = spawn(
  process.env.CHROME_PATH ?? "chromium",
  ["--headless", "--no-sandbox", "--hide-scrollbars", "--remote-debugging-pipe", `--user-data-dir=${profile}`],
  { stdio: ["ignore", "ignore", "ignore", "pipe", "pipe"], timeout: 300_000 },
)
const closed = new Promise(resolve => chromium.on("close", resolve))

// Chromium's messages are JSON, and each ends with a zero byte.
const waiting = []
let unread = ""
chromium.stdio[4].setEncoding("utf8").on("data", text => {
  const messages = (unread + text).split("\0")
  unread = messages.pop()
  for (const message of messages.map(it => JSON.parse(it))) waiting[message.id]?.(message)
})

let sessionId
async function send(method, params = {}) {
  const reply = new Promise(resolve => waiting.push(resolve))
  chromium.stdio[3].write(JSON.stringify({ id: waiting.length - 1, method, params, sessionId }) + "\0")
  const { result, error } = await Promise.race([reply, closed.then(() => ({ error: "Chromium stopped" }))])
  if (error) throw new Error(`${method}: ${JSON.stringify(error)}`)
  return result
}

async function inPage(code, ...values) {
  const expression = `(${code})(...${JSON.stringify(values)})`
  const { result, exceptionDetails } = await send("Runtime.evaluate", { expression, returnByValue: true })
  if (exceptionDetails) throw new Error(result.description)
  return result.value
}

// Opens a screen on this plan, or on the one that's saved.
async function open(screen, plan) {
  if (plan) await inPage(text => localStorage.setItem("party-pots", text), JSON.stringify(plan))
  await inPage(() => (window.isLeft = true))
  await send("Page.navigate", { url: `${address}/?screen=${screen}` })
  while (!(await inPage(() => !window.isLeft && document.readyState === "complete" && !!document.querySelector("h1")))) {
    await new Promise(resolve => setTimeout(resolve, 20))
  }
  if (await inPage(() => document.body.innerText.includes("couldn't be read"))) throw new Error("the plan didn't open")
}

// The example isn't saved until it's edited.
async function example() {
  await open("menu")
  await inPage(() => document.querySelector("[aria-label='Clear the serving hour']").click())
  return { ...JSON.parse(await inPage(() => localStorage.getItem("party-pots"))), serving_hour: 840 }
}

// In inches, with Chromium's usual margins.
const a4 = { width: 8.27, height: 11.69 }
const margin = 0.4

// A4, Letter, A5 and A6, each way up.
const usualPapers = [a4, { width: 8.5, height: 11 }, { width: 5.83, height: 8.27 }, { width: 4.13, height: 5.83 }]
  .flatMap(it => [it, { width: it.height, height: it.width }])

// The others end at many more places.
const papers = [...usualPapers, ...Array.from({ length: 8 }, (_, at) => ({ width: 8.27, height: 7 + at * 0.55 }))]

// For each element with this tag in the printout, how many sheets have some of its contents.
async function sheetCounts(tag, paper) {
  const { data } = await send("Page.printToPDF", {
    paperWidth: paper.width, paperHeight: paper.height, generateTaggedPDF: true,
    marginTop: margin, marginBottom: margin, marginLeft: margin, marginRight: margin,
  })
  const pdf = Buffer.from(data, "base64").toString("latin1")
  const elements = new Map([...pdf.matchAll(/(\d+) 0 obj\n<<\/Type \/StructElem\n(.*?)endobj/gs)].map(it => [it[1], it[2]]))
  const children = id => [...(elements.get(id).split("/K ")[1] ?? "").matchAll(/(\d+) 0 R/g)].map(it => it[1]).filter(it => elements.has(it))
  const sheets = id => [...[...elements.get(id).matchAll(/\/Pg (\d+)/g)].map(it => it[1]), ...children(id).flatMap(sheets)]
  const find = id => (elements.get(id).startsWith(`/S /${tag}\n`) ? [id] : children(id).flatMap(find))
  const root = [...elements.keys()].find(id => elements.get(id).startsWith("/S /Document\n"))
  return find(root).map(id => new Set(sheets(id)).size)
}

function fail(message) {
  console.error(message)
  process.exitCode = 1
}

// The text of each match, and its own height in inches when it's laid out for this paper.
async function measure(selector, paper) {
  const width = Math.round((paper.width - 2 * margin) * 96)
  await send("Emulation.setDeviceMetricsOverride", { width, height: 800, deviceScaleFactor: 1, mobile: false })
  await send("Emulation.setEmulatedMedia", { media: "print" })
  return inPage(selector => [...document.querySelectorAll(selector)].map(element => {
    element.style.alignSelf = "start"
    const height = element.getBoundingClientRect().height / 96
    element.style.alignSelf = ""
    const text = element.ariaLabel ?? element.innerText.replace(/\s+/g, " ").trim()
    return { text, height, isRepeated: !!element.closest("thead") }
  }), selector)
}

const rows = { selector: "tr", tag: "TR" }
const cards = { selector: "article", tag: "Art" }

// Each one is printed, and is on a single sheet unless it's taller than that.
async function check(name, { selector, tag }, sizes = papers) {
  for (const paper of sizes) {
    const where = `${name} on ${paper.width.toFixed(2)} by ${paper.height.toFixed(2)}`
    const shown = await measure(selector, paper)
    const counts = await sheetCounts(tag, paper)
    if (shown.length === 0 || counts.length !== shown.length) {
      fail(`${where}: ${counts.length} of ${shown.length} were printed`)
      continue
    }

    for (const [at, { text, height, isRepeated }] of shown.entries()) {
      const fits = height <= paper.height - 2 * margin
      if (fits && !isRepeated && counts[at] !== 1) fail(`${where}: "${text}" is on ${counts[at]} sheets`)
    }
  }
}

// Gives each dish so many lines, of a gram each.
function withLines(plan, countFor) {
  const longer = structuredClone(plan)
  for (const dish of longer.courses.flatMap(course => course.dishes)) {
    dish.recipe.lines = Array.from({ length: countFor(dish) }, (_, id) => ({ id, ingredient_id: 1, amount: "1", measure: "g" }))
  }
  return longer
}

try {
  const { targetId } = await send("Target.createTarget", { url: "about:blank" })
  sessionId = (await send("Target.attachToTarget", { targetId, flatten: true })).sessionId
  const party = await example()
  const longDay = { ...party, fires: 1, groups: party.groups.map(it => ({ ...it, guests: it.guests * 3 })) }

  await open("market", party)
  await check("The example's list", rows)
  await inPage(() => document.querySelectorAll("details").forEach(it => (it.open = true)))
  await check("The list with its working", rows)
  await open("timetable", longDay)
  await check("A long timetable", rows)
  await open("timetable", { ...longDay, fires: 3 })
  await check("A timetable for three fires", rows)

  const recipes = {
    "The example's cards": party,
    "Cards of 21 lines": withLines(party, () => 21),
    "Cards of many lengths": withLines(party, dish => 4 * dish.id),
    "Short cards beside very long ones": withLines(party, dish => (dish.id % 2 === 0 ? 40 : 18)),
  }
  for (const [name, plan] of Object.entries(recipes)) {
    for (const serving_hour of [840, null]) {
      await open("cards", { ...plan, serving_hour })
      const tallest = Math.max(...(await measure(cards.selector, a4)).map(card => card.height))
      const justEnough = { width: a4.width, height: tallest + 2 * margin + 0.03 }
      await check(`${name}, ${serving_hour ? "with times" : "in rounds"},`, cards, [...papers, justEnough])
    }
  }

  await open("cards", withLines(longDay, dish => 24 + dish.id))
  await check("Many long cards", cards, usualPapers)
} finally {
  sessionId = undefined
  await send("Browser.close").catch(() => {})
  await closed
  server.close()
  rmSync(profile, { recursive: true, force: true, maxRetries: 5 })
}

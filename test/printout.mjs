#!/usr/bin/env node
// Prints the diagram on A4 and reads the sheets back, since a page test isn't split into sheets.
import assert from "node:assert/strict"
import { withTab } from "./printing/chromium.mjs"
import { sheetsOf } from "./printing/pdf.mjs"

const colors = "Blue Orange Green Brown Slate White Red Black Yellow Violet Rose Aqua".split(" ")
colors.push(...colors.map(color => `Ringed ${color.toLowerCase()}`))

const upTo = count => Array.from({ length: count }, (_, at) => at + 1)
const west = number => ({ cable: 1, number })

// West is joined to East, strand for strand. The first splice has been moved off live strands.
function jointOf({ splices, traySize, moves = 1, routes = 1 }) {
  const order = count => ({ colors: colors.slice(0, count).map(color => color.toLowerCase().replace(" ", "_")) })
  const cable = name => ({ name, slack: 100, code: { tubes: order(16), strands: order(12), count: 192 } })
  const tried = [1, ...upTo(moves).map(move => splices + move)].map(west)
  const log = upTo(moves).map(at => ({ moved: { side: "left", from: tried[at - 1], to: tried[at], reason: "is_live" } }))
  return {
    settings: { name: "Joint", tray_size: traySize, usual_loss: 0.05, cut_length: 4, least_length: 60 },
    wear: [],
    cables: [[1, cable("West")], [2, cable("East")]],
    live_ends: tried.slice(0, -1),
    routes: upTo(routes).map(id => [id, { name: `Route ${id}`, allowance: 0.15, layout: "parallel" }]),
    splices: upTo(splices).map(number => [
      { tray: Math.ceil(number / traySize), position: (number - 1) % traySize + 1 },
      { route: 1, left: number == 1 ? tried.at(-1) : west(number), right: { cable: 2, number }, log: number == 1 ? log : [] },
    ]),
  }
}

async function print(tab, joint, isSideways) {
  const press = async label => {
    const find = `[...document.querySelectorAll("button, [role=menuitem]")].find(it => (it.ariaLabel ?? it.textContent) == "${label}")`
    await tab.until(`${find} != null`)
    await tab.run(`${find}.click()`)
  }

  for (const label of ["Menu", "Open a file"]) await press(label)
  const isExample = await tab.run(`document.querySelector(".example") != null`)
  await tab.until(`document.querySelector("[type=file]") != null`)
  await tab.run(`{
    const chosen = new DataTransfer(), field = document.querySelector("[type=file]")
    chosen.items.add(new File([${JSON.stringify(JSON.stringify(joint))}], "joint.json"))
    field.files = chosen.files
    field.dispatchEvent(new Event("change", { bubbles: true }))
  }`)
  if (!isExample) await press("Close it")
  await tab.until(`document.querySelector("#splice") != null && document.querySelector(".example") == null`)
  await press("Diagram")
  await tab.until(`document.querySelector(".totals") != null`)
  const { data } = await tab.send("Page.printToPDF", { paperWidth: 8.27, paperHeight: 11.69, landscape: isSideways })
  return sheetsOf(Buffer.from(data, "base64"))
}

// What each heading has to be followed by, on its own sheet.
const headings = [
  [/^Tray \d+$/, /^#\d+ /],
  [/^Moved to spares$/, /^In tray /],
  [/^Routes$/, /^Route 1$/],
  [/^Live strands$/, /^West: /],
]

function check(sheets, joint) {
  const unprinted = new Map(joint.splices.map(([slot, splice]) => [`Tray ${slot.tray}, Slot ${slot.position}`, splice]))
  let listsHaveBegun = false
  for (const [at, sheet] of sheets.entries()) {
    const expect = (holds, what) => assert(holds, `sheet ${at + 1}: ${what}`)
    const has = text => sheet.some(it => it.text == text)
    let tray
    for (const { text, y } of sheet) {
      for (const [heading, first] of headings) {
        if (heading.test(text)) expect(sheet.some(it => it.y < y && first.test(it.text)), `${text} heads nothing`)
      }

      if (/^Tray \d+$/.test(text)) tray = text
      if (/^(Moved to spares|Routes|Live strands)$/.test(text)) listsHaveBegun = true
      if (!/^Slot \d+$/.test(text)) continue

      const place = `${tray}, ${text}`, splice = unprinted.get(place)
      expect(unprinted.delete(place), `${text} is under no tray's heading, or is printed twice`)
      expect(!listsHaveBegun, `${place} is drawn over the lists`)
      const row = sheet.filter(it => y - 12 < it.y && it.y < y + 1).map(it => it.text)
      expect(row.includes("Not spliced"), `${place} is cut through`)
      for (const [name, { number }] of [["West", splice.left], ["East", splice.right]]) {
        expect(row.includes(`#${number} ${colors[(number - 1) % 12]}`), `${place} lacks ${name} #${number}`)
        expect(has(name) && has(`${colors[Math.floor((number - 1) / 12)]} tube`), `${place} lacks its cable or tube`)
      }
    }
  }

  assert.deepEqual([...unprinted.keys()], [], "some slots aren't printed")
  const paper = sheets.flat().map(it => it.text).join(" ").replace(/\s+/g, " ")
  const times = pattern => paper.match(new RegExp(pattern, "g"))?.length ?? 0
  for (const { moved: { from, to } } of joint.splices[0][1].log) {
    assert.equal(times(`live, moved to #${to.number} `), 1, `the row of the move to #${to.number}`)
    assert.equal(times(`West #${from.number} \\([^)]*\\) was live`), 1, `the move from #${from.number}`)
    assert.equal(times(`West #${to.number} \\([^)]*\\) \\.`), 1, `the move to #${to.number}`)
  }

  assert.equal(times("Worst strand: up to 0.15 dB"), joint.routes.length, "the routes")
  assert.equal(times("West: 1\\b") + times("East: none marked"), 2, "the live strands")
}

const cases = [
  { splices: 96, traySize: 96, isSideways: false },
  { splices: 144, traySize: 144, isSideways: false },
  { splices: 96, traySize: 48, isSideways: true },
]

// Trays of all heights, a splice with more moves than fit on a sheet, and lists that run on.
for (const isSideways of [false, true]) {
  for (const traySize of [1, 12, 13, 14, 19, 24, 41, 72]) cases.push({ splices: 2 * traySize, traySize, isSideways })
  cases.push({ splices: 144, traySize: 144, moves: 3, isSideways })
  for (const count of [15, 60]) cases.push({ splices: 12, traySize: 12, moves: count, routes: count, isSideways })
}

await withTab(process.env.SITE, async tab => {
  for (const it of cases) {
    const joint = jointOf(it)
    const sheets = await print(tab, joint, it.isSideways)
    try {
      check(sheets, joint)
    } catch (error) {
      console.error(`${JSON.stringify(it)}: ${error.message.split("\n")[0]}`)
      process.exitCode = 1
    }
  }
})

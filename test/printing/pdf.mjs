// Reads the text of a PDF that Chromium has written. It knows no other kind.
import { inflateSync } from "node:zlib"

// Gives a list for each sheet of { text, y }, from the top down. `y` is the baseline, in points.
export function sheetsOf(pdf) {
  const file = pdf.toString("latin1")
  const objects = new Map([...file.matchAll(/(\d+) 0 obj\n(.*?)\nendobj/gs)].map(([, id, body]) => [id, body]))
  const linked = (body, key) => objects.get(body.match(`/${key} (\\d+) 0 R`)[1])
  const stream = body => inflateSync(Buffer.from(body.match(/stream\n(.*)\nendstream/s)[1], "latin1")).toString("latin1")
  const pagesIn = body => {
    const kids = body.match(/\/Kids \[(.*?)\]/s)
    return kids ? [...kids[1].matchAll(/(\d+) 0 R/g)].flatMap(([, id]) => pagesIn(objects.get(id))) : [body]
  }

  return pagesIn(linked(file, "Pages")).map(page => {
    const letters = font => lettersOf(stream(linked(linked(page, font), "ToUnicode")))
    return textsIn(stream(linked(page, "Contents")), letters).sort((a, b) => b.y - a.y)
  })
}

// What each of a font's glyphs stands for.
function lettersOf(table) {
  const letters = new Map()
  const number = hex => parseInt(hex, 16)
  for (const [, first, last, text] of table.matchAll(/^<(\w+)>(?: <(\w+)>)? <(\w+)>$/gm)) {
    for (let step = 0; step <= number(last ?? first) - number(first); step++) {
      letters.set(number(first) + step, String.fromCharCode(...text.match(/.{4}/g).map(unit => number(unit) + step)))
    }
  }
  return letters
}

// Nothing on the page is rotated, so only the vertical scale and offset are followed.
function textsIn(content, lettersFor) {
  const texts = [], saved = []
  let scale = 1, offset = 0, letters
  for (const line of content.split("\n")) {
    const words = line.split(" "), operator = words.at(-1)
    if (operator == "q") saved.push([scale, offset])
    if (operator == "Q") [scale, offset] = saved.pop()
    if (operator == "cm") [scale, offset] = [scale * words[3], offset + scale * words[5]]
    if (operator == "Tf") letters = lettersFor(words[0].slice(1))
    if (operator == "Tm") texts.push({ text: "", y: offset + scale * words[5] })
    if (operator == "Tj") {
      const glyphs = line.match(/<(\w+)> Tj/)[1].match(/.{4}/g)
      texts.at(-1).text += glyphs.map(glyph => letters.get(parseInt(glyph, 16))).join("")
    }
  }
  return texts
}

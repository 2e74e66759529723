// Has `stet eval` take pictures of the page in Chromium, and reads their pixels.
import assert from "node:assert/strict"
import { execFileSync } from "node:child_process"
import { readFileSync, rmSync } from "node:fs"
import { fileURLToPath } from "node:url"
import { inflateSync } from "node:zlib"

const project = fileURLToPath(new URL("../../../", import.meta.url))

// A shot has a `name`, `steps` in Stet that leave the page in `tab`, and CSS `selectors`. It comes
// back with `colorAt(x, y)`, and `boxes`, which has the middle and width of each selector's matches.
export function photograph(shots) {
  const file = name => `${project}tmp/screenshots/${name}.png`
  for (const { name } of shots) rmSync(file(name), { force: true })

  const box = "b => [b.x + b.width / 2.0, b.y + b.height / 2.0, b.width]"
  const lines = shots.map(({ name, steps, selectors }) => {
    const boxes = selectors.map(selector => `tab.bounding_boxes(css("${selector}")).map(${box})`)
    return `${steps}; tab.screenshot("${name}"); [${boxes.join(", ")}]`
  })

  const command = ["eval", "site/src/app.stet", "--json", "-v", "--for", "5m"]
  const report = JSON.parse(execFileSync("stet", command, { cwd: project, input: lines.join("\n") }))
  return shots.map((shot, at) => {
    const line = report.lines[at]
    assert.equal(line.cases[0]?.ending, "finished", JSON.stringify(line))
    const boxes = JSON.parse(line.cases[0].results.at(-1))
      .map(matches => matches.map(([x, y, width]) => ({ x, y, width })))
    return { ...shot, boxes, colorAt: readPng(readFileSync(file(shot.name))) }
  })
}

// Reads only the kind of PNG that Chromium writes.
function readPng(png) {
  const width = png.readUInt32BE(16), height = png.readUInt32BE(20)
  assert.deepEqual([png[24], png[25], png[28]], [8, 2, 0], "it should be plain 8-bit RGB")
  const parts = []
  for (let at = 8; at < png.length; at += 12 + png.readUInt32BE(at)) {
    const body = png.subarray(at + 8, at + 8 + png.readUInt32BE(at))
    if (png.toString("latin1", at + 4, at + 8) === "IDAT") parts.push(body)
  }

  // Each row starts with a byte that says how its other bytes are predicted from their neighbors.
  const rows = inflateSync(Buffer.concat(parts)), stride = 1 + 3 * width
  const byteAt = (column, y) => column < 0 || y < 0 ? 0 : rows[y * stride + 1 + column]
  for (let y = 0; y < height; y++) {
    for (let column = 0; column < 3 * width; column++) {
      const left = byteAt(column - 3, y), up = byteAt(column, y - 1)
      const corner = byteAt(column - 3, y - 1)
      const predictions = [0, left, up, (left + up) >> 1, paeth(left, up, corner)]
      rows[y * stride + 1 + column] += predictions[rows[y * stride]]
    }
  }

  return (x, y) => {
    assert(x >= 0 && x < width && y >= 0 && y < height, `(${x}, ${y}) is off the screen`)
    return [0, 1, 2].map(channel => byteAt(3 * Math.floor(x) + channel, Math.floor(y)))
  }
}

function paeth(left, up, corner) {
  const miss = value => Math.abs(left + up - corner - value)
  return [up, corner].reduce((best, value) => miss(value) < miss(best) ? value : best, left)
}

#!/usr/bin/env node
// Reads the arrows from the screen's pixels. The page tests can't tell when a style has made one
// transparent, shrunk it or flipped it, or when something is drawn over it.
import assert from "node:assert/strict"
import { photograph } from "./lib/photograph.mjs"

// As site/src/venues.stet has them. Sizes here and below are in the floor's own units.
const floors = {
  yard: { dance: 1, places: 6, radius: 140, firstAngle: -90 },
  barn: { dance: 5, places: 6, radius: 140, firstAngle: -90 },
  kitchen: { dance: 9, places: 4, radius: 135, firstAngle: -135 },
  orchard: { dance: 13, places: 8, radius: 155, firstAngle: -112.5 },
  green: { dance: 17, places: 6, radius: 140, firstAngle: 180 },
  hall: { dance: 24, places: 8, radius: 155, firstAngle: -112.5 },
}

// The floor, what's done on it, and the rings that should then point each way. The rings that a
// preview leaves out are faded, and aren't read.
const scenes = [
  ["yard", "", { clockwise: "A", anticlockwise: "B" }],
  ["barn", "", { clockwise: "AC", anticlockwise: "B" }],
  ["kitchen", "", { clockwise: "ACD", anticlockwise: "B" }],
  ["orchard", "", { clockwise: "B", anticlockwise: "A" }],
  ["green", "", { clockwise: "BCD", anticlockwise: "A" }],
  ["hall", "", { clockwise: "AB", anticlockwise: "CD" }],
  ["barn", `tab.hover("Call A")`, { clockwise: "A" }],
  ["barn", `tab.hover("Call B")`, { anticlockwise: "BC" }],
  ["hall", `tab.hover("Call D")`, { anticlockwise: "DA" }],
  ["barn", `tab.press("b")`, { clockwise: "C", anticlockwise: "AB" }],
  ["yard", "tab.resize(390, 800)", { clockwise: "A", anticlockwise: "B" }],
  ["yard", "tab.resize(800, 390)", { clockwise: "A", anticlockwise: "B" }],
]

// The help says that orange marks a ring that would go backwards.
const hasColorOf = {
  clockwise: ([red, green, blue]) => red > 235 && green > 225 && blue > 190,
  anticlockwise: ([red, green, blue]) => red > 235 && green > 85 && green < 130 && blue < 90,
}

// The color that's `along` clockwise and `out` from the circle's point at `angle`.
function colorNear(shot, circle, unit, angle, along, out) {
  const [cos, sin] = [Math.cos(angle * Math.PI / 180), Math.sin(angle * Math.PI / 180)]
  const x = circle.x + unit * ((circle.radius + out) * cos - along * sin)
  const y = circle.y + unit * ((circle.radius + out) * sin + along * cos)
  return shot.colorAt(x, y)
}

// An arrowhead on a circle is wider than the circle's line, and is widest at its back. So this looks
// on both sides of the line, and compares how much color there is on either side of `angle`.
function readHead(shot, circle, unit, angle, hasColor) {
  let lean = 0
  for (let along = -12; along <= 12; along++) {
    for (const out of [-7, -6, -5, -4, 4, 5, 6, 7]) {
      if (hasColor(colorNear(shot, circle, unit, angle, along, out))) lean += Math.sign(along)
    }
  }

  return lean <= -5 ? "clockwise" : lean >= 5 ? "anticlockwise" : "unseen"
}

// A ring has an arrowhead in each gap between its places.
function readHeads(shot, floor, track, hasColor) {
  const circle = { ...track, radius: floor.radius }, unit = track.width / (2 * floor.radius)
  return Array.from({ length: floor.places }, (_, gap) => {
    const angle = floor.firstAngle + (gap + 0.5) * 360 / floor.places
    return readHead(shot, circle, unit, angle, hasColor)
  })
}

// Mid-step, a ring's arrowheads would be about a call that's still to come, so none may show.
const [midStep] = photograph([{
  name: "arrows-mid-step",
  steps: `tab = open_tab("/?dance=5"); tab.press("a"); wait(100ms)`,
  selectors: [".track"],
}])

for (const [ring, track] of midStep.boxes[0].entries()) {
  for (const hasColor of Object.values(hasColorOf)) {
    const heads = readHeads(midStep, floors.barn, track, hasColor)
    assert(heads.every(head => head === "unseen"), `ring ${"ABC"[ring]} shows arrows mid-step: ${heads}`)
  }
}

const shots = photograph(scenes.map(([floor, step, ways], at) => ({
  name: `arrows-${at}`,
  steps: [`tab = open_tab("/?dance=${floors[floor].dance}")`, step, "wait(2s)"]
    .filter(Boolean).join("; "),
  selectors: [".track", ".reach"],
  floor: floors[floor],
  ways,
})))

for (const shot of shots) {
  const { floor, boxes: [tracks, hubs] } = shot
  for (const [way, letters] of Object.entries(shot.ways)) {
    for (const letter of letters) {
      const ring = "ABCD".indexOf(letter), where = `ring ${letter} in tmp/screenshots/${shot.name}.png`
      const heads = readHeads(shot, floor, tracks[ring], hasColorOf[way])
      assert.deepEqual(heads, Array(floor.places).fill(way), `the arrowheads of ${where}: ${heads}`)

      // A swirl has its head on the right if it's clockwise, and on the left if not.
      const swirl = { ...hubs[ring], radius: 40 }
      const tips = [0, 180].map(angle => readHead(shot, swirl, swirl.width / 120, angle, hasColorOf[way]))
      const expected = way === "clockwise" ? [way, "unseen"] : ["unseen", way]
      assert.deepEqual(tips, expected, `the swirl of ${where}: ${tips}`)
    }
  }
}

// The hall's guests stand the closest together. A preview draws its rings' arrowheads larger.
const closeUps = photograph([
  ["", { A: 1, B: 1, C: 1, D: 1 }],
  [`tab.hover("Call A")`, { A: 1.5 }],
  [`tab.hover("Call B")`, { B: 1.5 }],
  [`tab.hover("Call C")`, { C: 1.5, D: 1.2 }],
  // This brings Barnaby's tall hat up under a pair of arrowheads.
  [`tab.press("c"); tab.press("d"); tab.press("c"); tab.hover("Call A"); wait(2s)`, { A: 1.5, B: 1.2 }],
].map(([step, scales], at) => ({
  name: `arrows-close-${at}`,
  steps: [`tab = open_tab("/?dance=24"); tab.resize(2000, 1800)`, step, "wait(2s)"]
    .filter(Boolean).join("; "),
  selectors: [".track", ".ring.anticlockwise .track"],
  scales,
})))

// Points just inside an arrowhead's tip, barbs and edges, as how far ahead and aside they are.
const insideHead = [[7, 0], [-1, 0], [2, 2.5], [2, -2.5], [-5, 6.5], [-5, -6.5]]

for (const shot of closeUps) {
  const floor = floors.hall, [tracks, backwards] = shot.boxes
  for (const [letter, scale] of Object.entries(shot.scales)) {
    const track = tracks["ABCD".indexOf(letter)], unit = track.width / (2 * floor.radius)
    const isBackwards = backwards.some(other => other.x === track.x && other.y === track.y)
    const hasColor = hasColorOf[isBackwards ? "anticlockwise" : "clockwise"]
    for (let gap = 0; gap < floor.places; gap++) {
      const angle = floor.firstAngle + (gap + 0.5) * 360 / floor.places
      const hidden = insideHead.filter(([ahead, aside]) => {
        const along = scale * (isBackwards ? -ahead : ahead)
        return !hasColor(colorNear(shot, { ...track, radius: floor.radius }, unit, angle, along, scale * aside))
      })
      assert.deepEqual(hidden, [], `ring ${letter}'s arrowhead ${gap} is covered in tmp/screenshots/${shot.name}.png`)
    }
  }
}

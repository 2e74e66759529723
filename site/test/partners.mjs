#!/usr/bin/env node
// Reads the guests' clothes from the screen's pixels. The page tests see each guest's class and
// emblem, but not the colors that the styles give them.
import assert from "node:assert/strict"
import { photograph } from "./lib/photograph.mjs"
import { contrast, distance, visions } from "./lib/vision.mjs"

const couples = [
  ["Ned", "Ada"], ["Tom", "Rose"], ["Kit", "Goldie"], ["Robin", "Ivy"], ["Jasper", "Luna"],
  ["Finn", "Pearl"],
]

const names = [...couples.flat(), "Barnaby", "Villager 0"]
const coming = ["Ivy", "Luna", "Tom", "Rose", "Goldie", "Kit"]
const [shot, phone, ...floors] = photograph([{
  name: "partners",
  // Barnaby would wobble otherwise.
  steps: `tab = open_tab("/?dance=24"); tab.set_reduced_motion(true); wait(1s)`,
  selectors: names.map(name => `.guest[data-name='${name}'] .shadow`),
}, {
  name: "markers",
  steps: `tab = open_tab("/?dance=24"); tab.resize(390, 800); tab.focus("Call C"); wait(1s)`,
  selectors: coming.map(name => `.marker[data-name='${name}'] .backing`),
}, ...["yard", "barn", "kitchen", "orchard", "green", "hall"].map((venue, at) => ({
  name: `floor-${venue}`,
  steps: `tab = open_tab("/?dance=${4 * (at + 1)}"); wait(1s)`,
  selectors: [`.venue-${venue} .guest .shadow`],
}))])

// Colors that are this far apart are easy to tell from each other.
const isUnlike = (one, other) => Math.hypot(...one.map((value, at) => value - other[at])) > 75

// The colors of a square on a guest's chest. Their shadow is 50 units wide, and 36 below the middle.
function chestOf(name) {
  const [shadow] = shot.boxes[names.indexOf(name)], unit = shadow.width / 50
  const colors = []
  for (let y = -3; y <= 19; y++) {
    for (let x = -11; x <= 11; x++) {
      colors.push(shot.colorAt(shadow.x + x * unit, shadow.y + (y - 36) * unit))
    }
  }

  return colors
}

// The commonest of the colors, and how often it comes.
function commonest(colors) {
  const [most = []] = [...Map.groupBy(colors, String).values()].sort((a, b) => b.length - a.length)
  return { color: most[0], count: most.length }
}

function outfitOf(name) {
  const chest = chestOf(name), dress = commonest(chest).color
  return { dress, emblem: commonest(chest.filter(color => isUnlike(color, dress))) }
}

const where = "in tmp/screenshots/partners.png"
const others = ["Barnaby", "Villager 0"]
for (const [lead, follow] of couples) {
  const outfit = outfitOf(lead), partners = outfitOf(follow)
  assert.deepEqual(partners.dress, outfit.dress, `${lead} and ${follow} don't match ${where}`)
  assert.deepEqual(partners.emblem.color, outfit.emblem.color, `${follow}'s emblem is odd ${where}`)
  for (const { emblem } of [outfit, partners]) {
    assert(emblem.count > 50, `${lead}'s or ${follow}'s emblem doesn't stand out ${where}`)
  }

  for (const other of others) {
    assert(isUnlike(outfitOf(other).dress, outfit.dress), `${lead} looks like ${other} ${where}`)
  }

  others.push(lead)
}

// Even on a phone, a marker has plenty of its guest's color and of their emblem's.
for (const [at, name] of coming.entries()) {
  const [marker] = phone.boxes[at], { dress, emblem } = outfitOf(name), colors = []
  for (let y = -6; y <= 7; y++) {
    for (let x = -7; x <= 7; x++) colors.push(phone.colorAt(marker.x + x, marker.y + y))
  }

  for (const wanted of [dress, emblem.color]) {
    const count = colors.filter(color => distance(color, wanted, visions[0]) < 10).length
    assert(count >= 20, `${name}'s marker has ${count} pixels of ${wanted} in tmp/screenshots/markers.png`)
  }
}

// The floor just in front of a guest. A ring's line may cross it, so this takes the median.
function groundBy(floor, shadow) {
  const unit = shadow.width / 50
  const row = Array.from({ length: 61 }, (_, at) => {
    return floor.colorAt(shadow.x + (at - 30) * unit, shadow.y + 10 * unit)
  })

  return [0, 1, 2].map(channel => row.map(color => color[channel]).sort((a, b) => a - b)[30])
}

const faults = []
function expectAtLeast(least, found, what) {
  if (!(found >= least)) faults.push(`${what} is ${found.toFixed(1)}, which is under ${least}`)
}

const leads = couples.map(([lead]) => lead)
for (const [at, lead] of leads.entries()) {
  const { dress, emblem } = outfitOf(lead)
  for (const vision of visions) {
    for (const other of ["Villager 0", ...leads.slice(0, at)]) {
      const apart = distance(dress, outfitOf(other).dress, vision)
      expectAtLeast(20, apart, `with ${vision}, ${lead}'s distance from ${other}`)
    }

    // The light isn't even, so every place on each floor is tried.
    for (const floor of floors) {
      const [shadows] = floor.boxes
      assert(shadows.length > 0, `nobody is on ${floor.name}`)
      const apart = Math.min(...shadows.map(shadow => distance(dress, groundBy(floor, shadow), vision)))
      expectAtLeast(20, apart, `with ${vision}, ${lead}'s distance from ${floor.name}`)
    }

    // This is what WCAG asks of a picture that has to be understood.
    expectAtLeast(3, contrast(dress, emblem.color, vision), `with ${vision}, ${lead}'s emblem's contrast`)
  }
}

assert(faults.length === 0, faults.join("\n"))

#!/usr/bin/env node
// Reads the guests' clothes from the screen's pixels. The page tests see each guest's class and
// emblem, but not the colors that the styles give them.
import assert from "node:assert/strict"
import { photograph } from "./lib/photograph.mjs"
import { distance } from "./lib/vision.mjs"

const couples = [
  ["Ned", "Ada"], ["Tom", "Rose"], ["Kit", "Goldie"], ["Robin", "Ivy"], ["Jasper", "Luna"],
  ["Finn", "Pearl"],
]

const names = [...couples.flat(), "Barnaby", "Villager 0"]
const [shot] = photograph([{
  name: "partners",
  // Barnaby would wobble otherwise.
  steps: `tab = open_tab("/?dance=24"); tab.set_reduced_motion(true); wait(1s)`,
  selectors: names.map(name => `.guest[data-name='${name}'] .shadow`),
}])

// Colors that are this far apart are easy to tell from each other.
const isUnlike = (one, other) => Math.hypot(...one.map((value, at) => value - other[at])) > 75

// The colors of a square on a guest's chest. Their shadow is 50 units wide, and 36 below the middle.
function chestOf(name) {
  const [shadow] = shot.boxes[names.indexOf(name)], unit = shadow.width / 50
  const colors = []
  for (let y = -3; y <= 19; y++) {
    for (let x = -11; x <= 11; x++) {
      colors.push(shot.colorAt(shadow.x + x * unit, shadow.y + (y - 36) * unit))
    }
  }

  return colors
}

// The commonest of the colors, and how often it comes.
function commonest(colors) {
  const [most = []] = [...Map.groupBy(colors, String).values()].sort((a, b) => b.length - a.length)
  return { color: most[0], count: most.length }
}

function outfitOf(name) {
  const chest = chestOf(name), dress = commonest(chest).color
  return { dress, emblem: commonest(chest.filter(color => isUnlike(color, dress))) }
}

const where = "in tmp/screenshots/partners.png"
const others = ["Barnaby", "Villager 0"]
for (const [lead, follow] of couples) {
  const outfit = outfitOf(lead), partners = outfitOf(follow)
  assert.deepEqual(partners.dress, outfit.dress, `${lead} and ${follow} don't match ${where}`)
  assert.deepEqual(partners.emblem.color, outfit.emblem.color, `${follow}'s emblem is odd ${where}`)
  for (const { emblem } of [outfit, partners]) {
    assert(emblem.count > 50, `${lead}'s or ${follow}'s emblem doesn't stand out ${where}`)
  }

  for (const other of others) {
    assert(isUnlike(outfitOf(other).dress, outfit.dress), `${lead} looks like ${other} ${where}`)
  }

  others.push(lead)
}

const alike = [["Tom", "Villager 0"], ["Jasper", "Ada"]].flatMap(([one, other]) => {
  const apart = distance(outfitOf(one).dress, outfitOf(other).dress, "deuteranopia")
  return apart >= 20 ? [] : [`${one} and ${other} are ${apart.toFixed(1)} apart with deuteranopia`]
})

assert.deepEqual(alike, [])

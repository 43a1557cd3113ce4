#!/usr/bin/env node
// A stylus works as a finger does, whether or not it can hover.
import assert from "node:assert/strict"
import { withTab } from "./chromium.mjs"

async function panel(tab) {
  return {
    moves: Number(await tab.text("#moves")),
    headline: await tab.text(".forecast h3"),
    asks: await tab.text(".again") === "Tap again to go",
  }
}

async function looksAndThenGoes(tab) {
  await tab.press("F1", "pen")
  assert.deepEqual(await panel(tab), { moves: 0, headline: "If you whine at F1…", asks: true })
  assert.equal(await tab.text(".forecast li p"), "Ada swats you!")
  await tab.press("E1", "pen")
  assert.deepEqual(await panel(tab), { moves: 0, headline: "If you whine at E1…", asks: true })
  await tab.press("E1", "pen")
  assert.deepEqual(await panel(tab), { moves: 1, headline: "You whined at E1", asks: false })
}

// A stylus that can't hover leaves the board as it's lifted, which is like hovering over "Trail".
const inputs = [
  ...["E1", "G1"].map(name => ({ how: "press", name, by: "pen" })),
  ...["E1", "G1", "Trail"].flatMap(name => ["pen", "mouse"].map(by => ({ how: "hover", name, by }))),
]

async function checkInput(tab, { how, name, by }, story) {
  const before = await panel(tab)
  const couldFly = await tab.text(`.flyable[aria-label$="${name}"]`) !== null
  await tab[how](name, by)
  const after = await panel(tab)
  if (how === "press") {
    const goes = before.asks && before.headline === `If you whine at ${name}…`
    assert.equal(after.moves, before.moves + Number(goes), story)
    assert.equal(after.asks, couldFly && !goes, story)
  } else if (by === "pen" && name === "Trail" && !before.asks) {
    // Chromium says that the mouse has left the board too, which may end the mouse's own look.
    assert.deepEqual([after.moves, after.asks], [before.moves, false], story)
  } else if (by === "pen") {
    assert.deepEqual(after, before, story)
  } else {
    assert.equal(after.asks, before.asks && after.headline === before.headline, story)
    if (couldFly) assert.equal(after.headline, `If you whine at ${name}…`, story)
  }
}

async function fliesJustWhenAsked(tab) {
  for (const run of inputs.flatMap(first => inputs.map(second => [first, second, inputs[0]]))) {
    const story = run.map(input => Object.values(input).join(" ")).join(", ")
    await tab.hover("E2")
    await tab.press("Restart")
    for (const input of run) await checkInput(tab, input, story)
  }
}

await withTab(async tab => {
  await tab.visit("/?tent=1")
  await fliesJustWhenAsked(tab)
  await tab.press("Restart")
  await looksAndThenGoes(tab)

  // The mouse takes over again with one click.
  await tab.press("C1")
  assert.deepEqual(await panel(tab), { moves: 2, headline: "You whined at C1", asks: false })
})

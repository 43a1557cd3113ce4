#!/usr/bin/env node
// A stylus works as a finger does, whether or not it can hover.
import assert from "node:assert/strict"
import { withTab } from "./chromium.mjs"

async function panel(tab) {
  return {
    moves: Number(await tab.text("#moves")),
    headline: await tab.text(".forecast h3"),
    asks: await tab.text(".again") === "Tap again to go",
  }
}

await withTab(async tab => {
  await tab.visit("/?tent=1")
  await tab.press("F1", "pen")
  assert.deepEqual(await panel(tab), { moves: 0, headline: "If you whine at F1…", asks: true })
  assert.equal(await tab.text(".forecast li p"), "Ada swats you!")
  await tab.press("E1", "pen")
  assert.deepEqual(await panel(tab), { moves: 0, headline: "If you whine at E1…", asks: true })
  await tab.press("E1", "pen")
  assert.deepEqual(await panel(tab), { moves: 1, headline: "You whined at E1", asks: false })
})

#!/usr/bin/env node
// Back and Forward, between pages that Chromium has kept alive. A page test always loads them anew.
import assert from "node:assert/strict"
import { withTab } from "./chromium.mjs"

function watchForReturn() {
  addEventListener("pageshow", event => { window.wasKeptAlive = event.persisted })
}

// Presses a link or a grade, which changes the address without loading a page.
async function follow(tab, name) {
  await tab.press(name)
  await tab.waitForBoard()
}

async function choose(tab, number) {
  await tab.press("Trail")
  await follow(tab, await tab.run(it => document.querySelector(`[href="?tent=${it}"]`).ariaLabel, number))
}

async function backTwice(tab) {
  await tab.go(-1)
  await tab.go(-1)
  assert.ok(await tab.run(() => wasKeptAlive), "the page was loaded anew, so this tests nothing")
}

async function laterMovesComeBack(tab) {
  await tab.visit("/?tent=3")
  await tab.fly("D4")
  await tab.visit("/?tent=4")
  await choose(tab, 3)
  await tab.fly("D2 E1 G1 H2")
  await backTwice(tab)
  assert.equal(await tab.position(), "H2, Moves 5")
  await tab.press("Undo")
  assert.equal(await tab.position(), "G1, Moves 4")
  await tab.visit("/?tent=3", 4)
  assert.equal(await tab.position(), "G1, Moves 4")
}

async function aRestartLasts(tab) {
  await tab.visit("/?tent=19")
  await tab.fly("E5 D4 D2")
  await tab.visit("/?tent=19&grade=easy")
  await follow(tab, "Medium, 0 stars")
  await tab.press("Restart")
  await backTwice(tab)
  assert.equal(await tab.position(), "D4, Moves 0")
}

async function anEscapeLasts(tab) {
  await tab.visit("/?tent=1")
  await tab.fly("E1")
  await tab.visit("/?tent=2")
  await choose(tab, 1)
  await tab.fly("C1 B0")
  await backTwice(tab)
  assert.equal(await tab.position(), "F2, Moves 0")
  assert.equal(await tab.count("hgroup .earned"), 3)
}

await withTab(async tab => {
  await tab.runInEachPage(watchForReturn)
  for (const story of [laterMovesComeBack, aRestartLasts, anEscapeLasts]) {
    await story(tab)
    await tab.run(() => localStorage.clear())
  }
})

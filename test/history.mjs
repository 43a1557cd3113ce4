#!/usr/bin/env node
// Back and Forward, between pages that Chromium has kept alive. A page test always loads them anew.
import assert from "node:assert/strict"
import { withTab } from "./chromium.mjs"
import { drawer } from "./draw.mjs"

function watchForReturn() {
  addEventListener("pageshow", event => Object.assign(window, { wasKeptAlive: event.persisted, hasFlown: false }))
  addEventListener("transitionrun", event => { window.hasFlown ||= event.target.matches(".mosquito") })
}

// Presses a link or a grade, which changes the address without loading a page.
async function follow(tab, name) {
  await tab.press(name)
  await tab.waitForBoard()
}

async function choose(tab, number) {
  await tab.press("Trail")
  await follow(tab, await tab.run(it => document.querySelector(`[href="?tent=${it}"]`).ariaLabel, number))
}

async function backTwice(tab) {
  await tab.go(-1)
  await tab.go(-1)
  assert.ok(await tab.run(() => wasKeptAlive), "the page was loaded anew, so this tests nothing")
}

async function laterMovesComeBack(tab) {
  await tab.visit("/?tent=3")
  await tab.fly("D4")
  await tab.visit("/?tent=4")
  await choose(tab, 3)
  await tab.fly("D2 E1 G1 H2")
  await backTwice(tab)
  assert.equal(await tab.position(), "H2, Moves 5")
  await tab.press("Undo")
  assert.equal(await tab.position(), "G1, Moves 4")
  await tab.visit("/?tent=3", 4)
  assert.equal(await tab.position(), "G1, Moves 4")
}

async function aRestartLasts(tab) {
  await tab.visit("/?tent=19")
  await tab.fly("E5 D4 D2")
  await tab.visit("/?tent=19&grade=easy")
  await follow(tab, "Medium, 0 stars")
  await tab.press("Restart")
  await backTwice(tab)
  assert.equal(await tab.position(), "D4, Moves 0")
}

async function anEscapeLasts(tab) {
  await tab.visit("/?tent=1")
  await tab.fly("E1")
  await tab.visit("/?tent=2")
  await choose(tab, 1)
  await tab.fly("C1 B0")
  await backTwice(tab)
  assert.equal(await tab.position(), "F2, Moves 0")
  assert.equal(await tab.count("hgroup .earned"), 3)
}

// The start and the way out of two tents that are quick to build.
const routes = { 1: ["F2", "E1", "C1", "B0"], 4: ["A2", "B1", "D1", "F1", "E0"] }

// Each turn does something in a tent, and then leaves for the other one. So the history alternates
// between them, and the model is just how far along its route the player's own moves left each.
async function anyWalkFindsEachTentAsItWasLeft(tab) {
  const draw = drawer(1)
  const left = { 1: 0, 4: 0 }
  let [tent, behind, ahead, returns, story] = [1, 0, 0, 0, ""]
  await tab.visit("/?tent=1")
  for (let turn = 0; turn < 50; turn++) {
    const route = routes[tent]
    const deed = draw(["move", "move", "move", "escape", "Undo", "Restart", "Show me", "Take over"])
    if (deed === "move" || deed === "escape") {
      const to = deed === "move" ? left[tent] + 1 : route.length - 1
      await tab.fly(route.slice(left[tent] + 1, to + 1).join(" "))
      left[tent] = to === route.length - 1 ? 0 : to
    } else if (deed === "Take over") {
      await tab.press("Show me")
      await tab.waitFor(".forecast h3", `You whined at ${route[1]}`)
      await tab.press(deed)
    } else {
      await tab.press(deed)
      if (deed === "Undo") left[tent] = Math.max(left[tent] - 1, 0)
      if (deed === "Restart") left[tent] = 0
    }

    tent = tent === 1 ? 4 : 1
    const way = draw(["type", "choose", ...behind ? ["back", "back"] : [], ...ahead ? ["forward", "forward"] : []])
    story += `${deed}, ${way}; `
    if (way === "back" || way === "forward") {
      const step = way === "back" ? -1 : 1
      await tab.run(() => { window.wasKeptAlive = false })
      await tab.go(step)
      ;[behind, ahead] = [behind + step, ahead - step]
    } else {
      await (way === "type" ? tab.visit(`/?tent=${tent}`, left[tent]) : choose(tab, tent))
      ;[behind, ahead] = [behind + 1, 0]
    }

    assert.equal(await tab.text("hgroup p"), `Tent ${tent}`, story)
    assert.equal(await tab.position(), `${routes[tent][left[tent]]}, Moves ${left[tent]}`, story)
    assert.equal(await tab.count(".controls button"), 4, story)
    assert.doesNotMatch(await tab.text(".advice"), /You took over/, story)
    if (way !== "choose" && await tab.run(() => wasKeptAlive)) {
      assert.equal(await tab.run(() => hasFlown), false, story)
      returns++
    }
  }

  assert.ok(returns >= 5, "too few pages were kept alive for this to test much")
}

await withTab(async tab => {
  await tab.runInEachPage(watchForReturn)
  for (const story of [anyWalkFindsEachTentAsItWasLeft, laterMovesComeBack, aRestartLasts, anEscapeLasts]) {
    await story(tab)
    await tab.run(() => localStorage.clear())
  }
})

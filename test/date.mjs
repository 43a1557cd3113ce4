#!/usr/bin/env node
// The page follows the player's date when the clock jumps or the time zone changes. A page test can
// do neither, so this does them in Chromium.
import assert from "node:assert/strict"
import { withTab } from "./chromium.mjs"

// Lets the clock be set without any timer noticing, as after a sleep. Each page begins at noon.
function addClock() {
  const now = Date.now
  window.setClock = moment => {
    const ahead = Date.parse(moment) - now()
    Date.now = () => now() + ahead
  }
  setClock("2027-03-01T12:00:00Z")
}

const setClock = (tab, moment) => tab.run(it => setClock(it), moment)
const setZone = (tab, timezoneId) => tab.send("Emulation.setTimezoneOverride", { timezoneId })

const tonightsLink = tab => tab.run(() => document.querySelector(".wild a").getAttribute("href"))

async function wakesOnTheNextDay(tab) {
  await tab.visit("/?tent=4")
  await setClock(tab, "2027-03-02T08:00:00Z")
  await tab.wait(3000)
  await tab.press("Trail")
  assert.equal(await tonightsLink(tab), "?tent=20270302")
  await tab.press("Tonight's tent")
  await tab.waitFor("#par", "8")
  assert.equal(await tab.text("hgroup p"), "Tent 20270302")
  await tab.fly("D4 E3 E2 F1 H1 F1 E0")
  assert.equal(await tab.count(".ending .earned"), 3)
  assert.equal(await tab.text(".ending .run"), "On time! Your run is 1 night.")
}

async function landsInAuckland(tab) {
  await tab.visit("/?tent=20270301")
  await tab.fly("D3")
  assert.equal(await tab.text("aside h2"), "Tonight's tent")
  await setZone(tab, "Pacific/Auckland")
  await tab.wait(3000)
  assert.equal(await tab.text("aside h2"), "1 March 2027")
  assert.equal(await tab.position(), "D3, Moves 1")
  await tab.press("Trail")
  assert.equal(await tonightsLink(tab), "?tent=20270302")
}

await withTab(async tab => {
  await tab.runInEachPage(addClock)
  for (const story of [wakesOnTheNextDay, landsInAuckland]) {
    await setZone(tab, "UTC")
    await story(tab)
    await tab.run(() => localStorage.clear())
  }
})

#!/usr/bin/env node
// The page follows the player's date when the clock jumps or the time zone changes. A page test can
// do neither, so this does them in Chromium.
import assert from "node:assert/strict"
import { withTab } from "./chromium.mjs"
import { drawer } from "./draw.mjs"

// Where tonight's link leads, in the trail or in the logbook.
function tonightsLink(tab) {
  return tab.run(() => document.querySelector(".wild a, [aria-current=date]").getAttribute("href"))
}

async function wakesOnTheNextDay(tab) {
  await tab.visit("/?tent=4")
  await tab.setClock("2027-03-02T08:00:00Z")
  await tab.wait(3000)
  await tab.press("Trail")
  assert.equal(await tonightsLink(tab), "?tent=20270302")
  await tab.press("Tonight's tent")
  await tab.waitFor("#par", "8")
  assert.equal(await tab.text("hgroup p"), "Tent 20270302")
  await tab.fly("D4 E3 E2 F1 H1 F1 E0")
  assert.equal(await tab.count(".ending .earned"), 3)
  assert.equal(await tab.text(".ending .run"), "On time! Your run is 1 night.")
}

async function landsInAuckland(tab) {
  await tab.visit("/?tent=20270301")
  await tab.fly("D3")
  assert.equal(await tab.text("aside h2"), "Tonight's tent")
  await tab.setZone("Pacific/Auckland")
  await tab.wait(3000)
  assert.equal(await tab.text("aside h2"), "1 March 2027")
  assert.equal(await tab.position(), "D3, Moves 1")
  await tab.press("Trail")
  assert.equal(await tonightsLink(tab), "?tent=20270302")
}

// The last is 25 hours ahead of the first.
const zones = ["Pacific/Pago_Pago", "UTC", "Asia/Kathmandu", "Pacific/Kiritimati"]

// In any of those zones, it's from 1 to 4 March at each of these. No two share a second of the minute.
const moments = Array.from({ length: 40 }, (_, at) => Date.parse("2027-03-01T12:00Z") + at * 4_007_000)

function tentOfTheNight({ moment, zone }) {
  return new Date(moment).toLocaleDateString("sv", { timeZone: zone }).replaceAll("-", "")
}

// Tent 20270302 has been escaped on time, and stays open. Nothing is pressed between a change of
// date and the reading, since a press might be what brings the page up to date.
async function followsAnyChange(tab) {
  const draw = drawer(1)
  let now = { moment: Date.parse("2027-03-02T12:00Z"), zone: "UTC" }
  await tab.visit("/?tent=20270302")
  await tab.setClock(new Date(now.moment))
  await tab.fly("D4 E3 E2 F1 H1 F1 E0")
  for (const dialog of [null, "Trail", "Logbook"]) {
    if (dialog) await tab.press(dialog)
    for (const [part, choices] of [["moment", moments], ["zone", zones], ["moment", moments]]) {
      const others = choices.map(choice => ({ ...now, [part]: choice }))
      now = draw(others.filter(it => tentOfTheNight(it) !== tentOfTheNight(now)))
      await (part === "zone" ? tab.setZone(now.zone) : tab.setClock(new Date(now.moment)))
      await tab.wait(2000)

      const tonight = tentOfTheNight(now)
      const story = `the ${part} changed, to ${new Date(now.moment).toISOString()} in ${now.zone}`
      const heading = tonight === "20270302" ? "Tonight's tent" : "2 March 2027"
      const run = ["20270302", "20270303"].includes(tonight) ? "1 night" : "0 nights"
      assert.equal(await tab.text("aside h2"), heading, story)
      assert.equal(await tab.text(".ending .run"), `On time! Your run is ${run}.`, story)
      assert.equal(await tab.position(), "E0, Moves 7", story)
      if (dialog) assert.equal(await tonightsLink(tab), `?tent=${tonight}`, story)
    }

    if (dialog) await tab.press("Close")
  }
}

await withTab(async tab => {
  await tab.startEachPageAtNoon()
  for (const story of [followsAnyChange, wakesOnTheNextDay, landsInAuckland]) {
    await tab.setZone("UTC")
    await story(tab)
    await tab.run(() => localStorage.clear())
  }
})

#!/usr/bin/env node
// The built page, with far more saved than anyone would have, and with no storage at all.
import assert from "node:assert/strict"
import { withTab } from "./chromium.mjs"

const longAttempt = 100_000

// In tent 1, this flies F4, F6 and H6, and then to and fro where nobody hears it.
function saveALot(moves) {
  const flights = [{ column: 5, row: 3 }, { column: 5, row: 5 }]
  while (flights.length < moves) flights.push({ column: 7, row: 5 - flights.length % 2 })
  localStorage.setItem("whine-in-the-tent.moves.1", JSON.stringify({ flights }))

  const best = [[2, 7], ...Array.from({ length: 90_018 }, (_, at) => [90_018 - at, 2])]
  localStorage.setItem("whine-in-the-tent.progress", JSON.stringify({ best }))
}

// A hundred years of nights up to last night, with one damaged entry 10,000 nights ago.
function saveNights() {
  for (let ago = 1; ago <= 36_500; ago++) {
    const night = new Date(Date.now() - ago * 86_400_000).toISOString().slice(0, 10)
    localStorage.setItem(`whine-in-the-tent.night.${night}`, ago === 10_000 ? "on" : "on time")
  }
}

function watchForReplay() {
  window.replayed = []
  document.addEventListener("transitionrun", event => {
    if (event.target.closest(".scene")) replayed.push("motion")
  })
  const start = AudioScheduledSourceNode.prototype.start
  AudioScheduledSourceNode.prototype.start = function (...args) {
    replayed.push("sound")
    start.apply(this, args)
  }
}

function refuseStorage() {
  const get = () => { throw new DOMException("Access is denied", "SecurityError") }
  for (const name of ["localStorage", "sessionStorage"]) Object.defineProperty(window, name, { get })
}

await withTab(async tab => {
  await tab.runInEachPage(watchForReplay)
  await tab.visit("/?tent=1")
  await tab.run(saveALot, longAttempt)
  await tab.visit("/?tent=1", longAttempt)
  assert.equal(await tab.count("hgroup .earned"), 2)
  assert.match(await tab.text("body"), /Some saved stars couldn't be read/)
  await tab.settle()
  assert.deepEqual(await tab.run(() => replayed), [])
  await tab.press("H4")
  await tab.settle()
  assert.deepEqual(new Set(await tab.run(() => replayed)), new Set(["motion", "sound"]))
  await tab.visit("/?tent=1", longAttempt + 1)
  await tab.press("Show me")
  await tab.waitFor("#moves", "1")
  await tab.press("Take over")
  assert.match(await tab.text(".advice"), /You took over/)
  await tab.visit("/?tent=1", longAttempt + 1)

  // The date mustn't turn while the script runs.
  await tab.setZone("UTC")
  await tab.startEachPageAtNoon()
  await tab.visit("/?tent=4")
  await tab.run(() => localStorage.clear())
  await tab.run(saveNights)
  await tab.visit("/?tent=20270301")
  assert.match(await tab.text("body"), /Some saved nights couldn't be read/)
  await tab.fly("D3 D2 C1 D2 D0")
  assert.equal(await tab.text(".ending .run"), "On time! Your run is 10,000 nights.")
  await tab.press("Logbook")
  assert.deepEqual([await tab.text("#run"), await tab.text("#longest")], ["10000", "26500"])

  await tab.runInEachPage(refuseStorage)
  await tab.visit("/?tent=1")
  await tab.fly("E1 C1 B0")
  assert.equal(await tab.text(".ending h2"), "A perfect getaway!")
})

#!/usr/bin/env node
// Nothing sounds while the sound is off. A page test can't hear, so this listens in Chromium.
import assert from "node:assert/strict"
import { withTab } from "./chromium.mjs"

// This runs in the page before its own script, and notes every source of sound that's started.
function listen() {
  window.heard = []
  const start = AudioScheduledSourceNode.prototype.start
  AudioScheduledSourceNode.prototype.start = function (...args) {
    heard.push(this)
    start.apply(this, args)
  }
}

const notesStarted = tab => tab.run(() => heard.length)

async function fly(tab, route) {
  for (const name of route.split(" ")) await tab.press(name)
}

await withTab(async tab => {
  await tab.send("Page.enable")
  await tab.send("Page.addScriptToEvaluateOnNewDocument", { source: `(${listen})()` })
  await tab.visit("/?tent=1")
  await tab.press("Turn sound off")
  await fly(tab, "E1 C1 B0")
  assert.equal(await tab.text("#moves"), "3")
  assert.equal(await notesStarted(tab), 0)

  await tab.visit("/?tent=1")
  await tab.press("Show me")
  await tab.waitFor("#moves", "3")
  assert.equal(await notesStarted(tab), 0)

  await tab.press("Let me try")
  await tab.press("Turn sound on")
  assert.equal(await notesStarted(tab), 0)
  await fly(tab, "E1")
  assert.ok(await notesStarted(tab) > 0)
})

#!/usr/bin/env node
// Nothing sounds while the sound is off. A page test can't hear, so this listens in Chromium.
import assert from "node:assert/strict"
import { withTab } from "./chromium.mjs"

// Notes every source of sound that's started.
function listen() {
  window.heard = []
  const start = AudioScheduledSourceNode.prototype.start
  AudioScheduledSourceNode.prototype.start = function (...args) {
    heard.push(this)
    this.addEventListener("ended", () => { this.hasPlayed = true })
    start.apply(this, args)
  }
}

const notesStarted = tab => tab.run(() => heard.length)

await withTab(async tab => {
  await tab.runInEachPage(listen)
  await tab.visit("/?tent=1")
  await tab.press("Turn sound off")
  await tab.fly("E1 C1 B0")
  assert.equal(await tab.text("#moves"), "3")
  assert.equal(await notesStarted(tab), 0)

  await tab.visit("/?tent=1")
  await tab.press("Show me")
  await tab.waitFor("#moves", "3")
  assert.equal(await notesStarted(tab), 0)

  await tab.press("Let me try")
  await tab.press("Turn sound on")
  assert.equal(await notesStarted(tab), 0)
  await tab.fly("E1")
  assert.ok(await notesStarted(tab) > 0)

  // An escape's notes go on for two seconds, and none may play out once the sound is off.
  await tab.fly("C1")
  const notesPlayed = await tab.run(async () => {
    const earlier = heard.length
    for (const label of ["Fly to B0", "Turn sound off"]) {
      document.querySelector(`[aria-label="${label}"]`).click()
    }

    await new Promise(done => setTimeout(done, 3000))
    return heard.slice(earlier).map(note => note.hasPlayed === true)
  })
  assert.deepEqual(new Set(notesPlayed), new Set([false]))

  await tab.press("Turn sound on")
  await tab.press("Play again")
  await tab.fly("E1")
  assert.notEqual(await tab.run(() => heard.at(-1).context.state), "closed")
})

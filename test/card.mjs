#!/usr/bin/env node
// The card can be pressed just when it shows. A page test skips animations, so this watches each
// frame in Chromium.
import assert from "node:assert/strict"
import { withTab } from "./chromium.mjs"

// Flies out, and counts the frames in which the card is unseen but pressable, or the other way round.
async function flyOutAndWatch() {
  document.querySelector(`[aria-label="Fly to B0"]`).click()
  const isPressable = button => {
    const box = button.getBoundingClientRect()
    return document.activeElement === button
      || button.contains(document.elementFromPoint(box.x + box.width / 2, box.y + box.height / 2))
  }

  const frames = { early: 0, late: 0 }
  for (let opacity = 0; opacity < 1;) {
    await new Promise(requestAnimationFrame)
    opacity = Number(getComputedStyle(document.querySelector(".ending")).opacity)
    const pressable = [...document.querySelectorAll(".ending :is(a, button)")].map(isPressable)
    if (opacity === 0 && pressable.includes(true)) frames.early++
    if (opacity > 0 && pressable.includes(false)) frames.late++
  }

  return frames
}

await withTab(async tab => {
  for (const isReduced of [false, true]) {
    await tab.setReducedMotion(isReduced)
    await tab.visit("/?tent=1")
    await tab.fly("E1 C1")
    const { early, late } = await tab.run(flyOutAndWatch)

    // A fade's first frame is blank, and the browser may take a few more to get it going.
    assert.ok(early <= 5, `the unseen card could be pressed for ${early} frames`)
    assert.equal(late, 0)
  }
})

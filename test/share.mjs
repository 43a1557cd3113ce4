#!/usr/bin/env node
// The built page, in a browser that won't let it copy.
import assert from "node:assert/strict"
import { withTab } from "./chromium.mjs"

function refuseCopying() {
  navigator.clipboard.writeText = () => Promise.reject(new DOMException("Denied", "NotAllowedError"))
  document.execCommand = () => false
}

await withTab(async tab => {
  await tab.runInEachPage(refuseCopying)
  await tab.setReducedMotion(true)
  await tab.visit("/")
  await tab.fly("E1 C1 B0")
  await tab.press("Share")
  await tab.waitFor(".outcome [role=status]", "It couldn't be copied, so select it here.")

  // The text has the focus, and the game leaves it the keys that select it.
  const press = (key, windowsVirtualKeyCode, modifiers) =>
    tab.send("Input.dispatchKeyEvent", { type: "keyDown", key, windowsVirtualKeyCode, modifiers })
  const [control, shift] = [2, 8]
  await press("ArrowLeft", 37, shift)
  await press("ArrowUp", 38, 0)
  await press("a", 65, control)
  const selected = await tab.run(() => getSelection().toString())
  assert.equal(selected, `Whine in the Tent 1: out in 3, par 4 ★★★\n${tab.origin}/?tent=1`)
  assert.doesNotMatch(await tab.text(".ending"), /Copied/)
})

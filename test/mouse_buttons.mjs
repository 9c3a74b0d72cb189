#!/usr/bin/env node
// Presses the dials with each of the mouse's buttons. A page test has no middle one.
import assert from "node:assert/strict"
import { test } from "node:test"
import { withTab } from "./support/chromium.mjs"

const dials = [".latitude", ".date", ".window"]
const dialsAndPin = tab => tab.texts(".dial b, .pin-tag")

async function press(tab, dial, button) {
  const { x, y } = await tab.run(dial => {
    const box = document.querySelector(`${dial} .face`).getBoundingClientRect()
    return { x: box.x + box.width * 0.2, y: box.y + box.height * 0.3 }
  }, dial)

  for (const type of ["mousePressed", "mouseReleased"]) {
    await tab.send("Input.dispatchMouseEvent", { type, x, y, button, clickCount: 1 })
  }

  await tab.settle()
}

test("the right and middle buttons leave the dials and the pin, and the left one turns them", () =>
  withTab({}, async tab => {
    await tab.visit("/?cat=1")
    for (const minute of [0, 180]) await tab.markAt(minute)
    await tab.click("Pin 12:00")
    for (const button of ["right", "middle"]) {
      for (const dial of dials) {
        await press(tab, dial, button)
        assert.deepEqual(await dialsAndPin(tab), ["12:00 is pinned", "20°N", "3 February", "187° S"])
      }
    }

    for (const dial of dials) {
      const before = await dialsAndPin(tab)
      await press(tab, dial, "left")
      assert.notDeepEqual(await dialsAndPin(tab), before)
    }
  }))

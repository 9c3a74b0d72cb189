#!/usr/bin/env node
// A page goes on scrolling after a flick, which it doesn't in a page test.
import assert from "node:assert/strict"
import { test } from "node:test"
import { withTab } from "./support/chromium.mjs"

test("a touch that stops the page from coasting doesn't set the slider that it lands on", () =>
  withTab({}, async tab => {
    const phone = { width: 390, height: 400, deviceScaleFactor: 1, mobile: true }
    await tab.send("Emulation.setDeviceMetricsOverride", phone)
    await tab.send("Emulation.setTouchEmulationEnabled", { enabled: true })
    await tab.visit("/?cat=1")

    // There's no telling where the page will have got to, so the slider waits under the finger.
    await tab.run(() => {
      document.querySelector(".clock input").style = "position: fixed; inset: 40px 100px; width: 200px"
      addEventListener("touchstart", event => window.wasStill = event.cancelable, { passive: false })
    })

    const touch = (type, touchPoints, timestamp) =>
      tab.send("Input.dispatchTouchEvent", { type, touchPoints, timestamp })

    // Returns whether the page was still, as far as the browser could tell.
    async function touchSlider() {
      await touch("touchStart", [{ x: 150, y: 52 }])
      await touch("touchEnd", [])
      await tab.settle()
      return tab.run(() => window.wasStill)
    }

    // On a busy machine the page may have stopped before the touch, and this then tries again.
    assert.ok(await tab.becomesTrue(async () => {
      await tab.slide("Time of day", 0)
      await tab.run(() => scrollTo(0, 0))
      await tab.settle()
      const start = Date.now() / 1000
      await touch("touchStart", [{ x: 8, y: 220 }], start)
      for (let move = 1; move <= 5; move++) {
        await touch("touchMove", [{ x: 8, y: 220 - move * 25 }], start + move * 0.016)
      }

      await touch("touchEnd", [], start + 0.09)
      return !await touchSlider()
    }))
    assert.deepEqual(await tab.texts(".clock b"), ["12:00"])

    assert.ok(await tab.becomesTrue(touchSlider))
    assert.deepEqual(await tab.texts(".clock b"), ["07:39"])
  }))

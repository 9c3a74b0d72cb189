#!/usr/bin/env node
// Restarts the browser's graphics process, as a driver's reset does, and looks at the pictures.
import assert from "node:assert/strict"
import { test } from "node:test"
import { withTab } from "./support/chromium.mjs"

// These put canvases on a GPU that's drawn in software. One that isn't on a GPU is never lost.
const flags = [
  "--enable-gpu", "--use-angle=swiftshader", "--enable-unsafe-swiftshader", "--ignore-gpu-blocklist",
  "--enable-gpu-rasterization", "--disable-gpu-process-crash-limit",
]

// That GPU is slow, so the screen has few pixels.
const browser = { flags, pixelRatio: 0.5 }

// Reading a canvas's own pixels would take it off the GPU, so this reads the screen.
async function pictures(tab) {
  const boxes = await tab.run(() =>
    [...(document.querySelector("dialog[open]") ?? document).querySelectorAll("canvas")]
      .map(it => it.getBoundingClientRect().toJSON()))

  return (await tab.shadesIn(boxes)).map(rows => rows.flat())
}

// Returns how many pictures there are, once each is as it was before the restart.
async function restartGraphics(tab) {
  const before = await pictures(tab)
  await tab.run(() => {
    window.unrestored = new Set(document.querySelectorAll("canvas"))
    addEventListener("contextrestored", event => unrestored.delete(event.target), true)
  })

  await tab.sendToBrowser("Browser.crashGpuProcess")
  const hasRecovered = await tab.becomesTrue(() => tab.run(() => unrestored.size === 0))
  assert.ok(hasRecovered, "the browser didn't lose and restore every canvas")

  const countChanged = async () => (await pictures(tab))
    .filter((shades, i) => shades.some((shade, at) => Math.abs(shade - before[i][at]) > 0.05)).length
  const areBack = await tab.becomesTrue(async () => await countChanged() === 0)
  if (!areBack) assert.fail(`${await countChanged()} pictures haven't come back`)
  return before.length
}

test("both rooms, the thumbnail and the dials come back, and the case is as it was", () =>
  withTab(browser, async tab => {
    await tab.visit("/?cat=1")
    await tab.markAt(0)
    assert.equal(await restartGraphics(tab), 6)
    assert.deepEqual(await tab.texts(".dial b, .clues b"), ["20°N", "21 December", "150° SSE", "1"])
  }))

test("every picture on each other screen comes back, restart after restart", () =>
  withTab(browser, async tab => {
    // This keeps the ending's year still.
    await tab.setMedia({ "prefers-reduced-motion": "reduce" })
    await tab.visit("/?cat=1")
    const counts = { postcard: await restartGraphics(tab) }

    for (const minute of [0, 180]) await tab.markAt(minute)
    await tab.click("Chart (+1 clue)")
    counts.chart = await restartGraphics(tab)

    await tab.click("Try the best fit")
    await tab.click("This is the place")
    counts.ending = await restartGraphics(tab)

    await tab.click("1 found")
    counts.list = await restartGraphics(tab)
    assert.deepEqual(counts, { postcard: 5, chart: 1, ending: 6, list: 2 })
  }))

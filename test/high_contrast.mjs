#!/usr/bin/env node
// Reads the words on the screen with forced colors on, as in Windows' contrast themes.
import assert from "node:assert/strict"
import { test } from "node:test"
import { inTheme, textsIn } from "./support/screen.mjs"

for (const scheme of ["light", "dark"]) {
  const theme = { "forced-colors": "active", "prefers-color-scheme": scheme }

  test(`in the ${scheme} theme, three snapshots can be read`, () =>
    inTheme(theme, async tab => {
      await tab.visit("/?cat=1")
      for (const minute of [0, 120, 180]) await tab.markAt(minute)
      assert.deepEqual(
        (await textsIn(tab, ".thumbnail")).filter(it => it.isReadable).map(it => it.words),
        ["12:00", "57 cm off", "14:00", "62 cm off", "15:00", "83 cm off"],
      )
    }))

  test(`in the ${scheme} theme, every word on each screen can be read`, () =>
    inTheme(theme, async tab => {
      async function check(selector) {
        const texts = await textsIn(tab, selector)
        assert.ok(texts.length > 3)
        assert.deepEqual(texts.filter(it => !it.isReadable).map(it => it.words), [])
      }

      await tab.visit("/?cat=1")
      await check(".page")
      for (const minute of [0, 180]) await tab.markAt(minute)
      for (const minute of [400, 60]) await tab.askAt(minute)
      await tab.click("Pin 12:00")

      // Each kind of snapshot is seen while it's chosen, and again once it no longer is.
      for (const snapshot of await tab.texts(".thumbnail")) {
        await tab.click(snapshot)
        await check(".page")
      }

      for (const [opener, closer] of [
        ["How to play", "Back to the cat"], ["0 found", "Close"], ["Chart (+1 clue)", "Close"],
        ["Give up", "Show me"],
      ]) {
        await tab.click(opener)
        await check("dialog[open]")
        await tab.click(closer)
      }

      await check(".page")
    }))
}

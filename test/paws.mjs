#!/usr/bin/env node
// Counts the paws on the screen by their shape, for each score.
import assert from "node:assert/strict"
import { test } from "node:test"
import { inTheme, pawsIn } from "./support/screen.mjs"

for (const [colors, scheme] of [["none", "dark"], ["active", "light"], ["active", "dark"]]) {
  test(`with forced colors ${colors} and a ${scheme} theme, just the earned paws are solid`, () =>
    inTheme({ "forced-colors": colors, "prefers-color-scheme": scheme }, async tab => {
      for (const [clues, paws] of [
        [2, "solid solid solid"], [4, "solid solid hollow"], [5, "solid hollow hollow"],
      ]) {
        await tab.visit("/?cat=1")
        for (let clue = 0; clue < clues; clue++) await tab.markAt(clue * 30)
        await tab.setDials(39, 256, 187)
        await tab.click("This is the place")
        assert.equal(await pawsIn(tab, ".address"), paws)
        await tab.click("1 found")
        assert.equal(await pawsIn(tab, ".cards"), paws)
        await tab.run(() => localStorage.clear())
      }

      await tab.visit("/?cat=3")
      await tab.click("Give up")
      await tab.click("Show me")
      assert.equal(await pawsIn(tab, ".address"), "hollow hollow hollow")
    }))
}

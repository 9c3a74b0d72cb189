#!/usr/bin/env node
// Reads the screen with forced colors on, as in Windows' contrast themes.
import assert from "node:assert/strict"
import { test } from "node:test"
import { withTab } from "./support/chromium.mjs"

function contrast(shades) {
  const sorted = shades.toSorted((a, b) => a - b)
  return (sorted.at(-1) + 0.05) / (sorted[0] + 0.05)
}

// Each text inside the matches, and whether it has the contrast that WCAG asks for. A disabled
// button is meant to be faint.
async function textsIn(tab, selector) {
  const texts = await tab.run(selector => [...document.querySelectorAll(selector)].flatMap(root => {
    const walker = document.createTreeWalker(root, NodeFilter.SHOW_TEXT), found = []
    while (walker.nextNode()) {
      const node = walker.currentNode, range = new Range()
      range.selectNode(node)
      const line = range.getClientRects()[0]
      if (!line || !node.data.trim() || node.parentElement.closest(":disabled")) continue

      // The middle of the line is clear of any border that's next to it.
      const box = { x: line.x, y: line.y + line.height / 4, width: line.width, height: line.height / 2 }
      if (line.bottom <= innerHeight) found.push({ words: node.data, box })
    }

    return found
  }), selector)

  const shades = await tab.shadesIn(texts.map(it => it.box))
  return texts.map(({ words }, i) => ({ words, isReadable: contrast(shades[i].flat()) >= 4.5 }))
}

// Whether each paw is solid or hollow, going by the middle of its pad and not by its color.
async function pawsIn(tab, selector) {
  const boxes = await tab.run(selector => [...document.querySelectorAll(`${selector} .paws svg`)]
    .map(it => it.getBoundingClientRect().toJSON()), selector)

  return (await tab.shadesIn(boxes)).map(rows => {
    if (contrast(rows.flat()) < 1.2) return "unseen"
    const pad = rows[Math.round(rows.length * 15 / 24)][Math.round(rows.length * 9 / 24)]
    return contrast([pad, rows[0][0]]) > 1.1 ? "solid" : "hollow"
  }).join(" ")
}

function inTheme(theme, play) {
  return withTab([], async tab => {
    await tab.setMedia({ ...theme, "prefers-reduced-motion": "reduce" })
    await play(tab)
  })
}

for (const scheme of ["light", "dark"]) {
  const theme = { "forced-colors": "active", "prefers-color-scheme": scheme }

  test(`in the ${scheme} theme, a cat that's given up has no earned paw`, () =>
    inTheme(theme, async tab => {
      await tab.visit("/?cat=3")
      await tab.click("Give up")
      await tab.click("Show me")
      assert.equal(await pawsIn(tab, ".address"), "hollow hollow hollow")
    }))

  test(`in the ${scheme} theme, three snapshots can be read, and earn two paws`, () =>
    inTheme(theme, async tab => {
      await tab.visit("/?cat=1")
      for (const minute of [0, 120, 180]) await tab.markAt(minute)
      assert.deepEqual(
        (await textsIn(tab, ".thumbnail")).filter(it => it.isReadable).map(it => it.words),
        ["12:00", "57 cm off", "14:00", "62 cm off", "15:00", "83 cm off"],
      )

      await tab.setDials(39, 256, 187)
      await tab.click("This is the place")
      assert.equal(await pawsIn(tab, ".address"), "solid solid hollow")
      await tab.click("1 found")
      assert.equal(await pawsIn(tab, ".cards"), "solid solid hollow")
    }))
}

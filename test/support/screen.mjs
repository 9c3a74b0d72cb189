// What a player would make out on the screen.
import { withTab } from "./chromium.mjs"

function contrast(shades) {
  const sorted = shades.toSorted((a, b) => a - b)
  return (sorted.at(-1) + 0.05) / (sorted[0] + 0.05)
}

// Each text inside the matches, and whether it has the contrast that WCAG asks for. A disabled
// button is meant to be faint.
export async function textsIn(tab, selector) {
  const texts = await tab.run(selector => [...document.querySelectorAll(selector)].flatMap(root => {
    const walker = document.createTreeWalker(root, NodeFilter.SHOW_TEXT), found = []
    while (walker.nextNode()) {
      const node = walker.currentNode, range = new Range()
      range.selectNode(node)
      const line = range.getClientRects()[0]
      if (!line || !node.data.trim() || node.parentElement.closest(":disabled")) continue

      // The middle of the line is clear of any border that's next to it.
      const box = { x: line.x, y: line.y + line.height / 4, width: line.width, height: line.height / 2 }
      if (line.bottom <= innerHeight) found.push({ words: node.data, box })
    }

    return found
  }), selector)

  const shades = await tab.shadesIn(texts.map(it => it.box))
  return texts.map(({ words }, i) => ({ words, isReadable: contrast(shades[i].flat()) >= 4.5 }))
}

// Whether each paw is solid or hollow, going by the middle of its pad and not by its color.
export async function pawsIn(tab, selector) {
  const boxes = await tab.run(selector => [...document.querySelectorAll(`${selector} .paws svg`)]
    .map(it => it.getBoundingClientRect().toJSON()), selector)

  return (await tab.shadesIn(boxes)).map(rows => {
    if (contrast(rows.flat()) < 1.2) return "unseen"
    const pad = rows[Math.round(rows.length * 15 / 24)][Math.round(rows.length * 9 / 24)]
    return contrast([pad, rows[0][0]]) > 1.1 ? "solid" : "hollow"
  }).join(" ")
}

export function inTheme(theme, play) {
  return withTab({}, async tab => {
    await tab.setMedia({ ...theme, "prefers-reduced-motion": "reduce" })
    await play(tab)
  })
}

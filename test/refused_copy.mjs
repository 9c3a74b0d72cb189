#!/usr/bin/env node
// A browser may refuse to copy, which it never does in a page test.
import assert from "node:assert/strict"
import { test } from "node:test"
import { setTimeout as sleep } from "node:timers/promises"
import { withTab } from "./support/chromium.mjs"

test("a link that the browser won't copy is shown, and stays", () =>
  withTab({}, async tab => {
    await tab.sendToBrowser("Browser.setPermission", {
      origin: tab.origin, permission: { name: "clipboard-write" }, setting: "denied",
    })
    await tab.visit("/?cat=1")
    await tab.markAt(0)
    await tab.setDials(39, 256, 187)
    await tab.click("This is the place")

    const notice = `This browser wouldn't copy the link, which is ${tab.origin}/?cat=1`
    const isShown = () => tab.run(
      notice => document.querySelector(".toasts").innerText.split("\n").includes(notice), notice)
    assert.ok(!await isShown())
    await tab.click("Challenge a friend")
    assert.ok(await tab.becomesTrue(isShown))
    await sleep(12_000)
    assert.ok(await isShown())
  }))

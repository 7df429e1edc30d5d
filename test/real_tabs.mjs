#!/usr/bin/env node
// What a page test can only imitate: tabs that really race, a large save, and a phone's taps.
import { setTimeout as sleep } from "node:timers/promises"
import { holdScript, runCases } from "./support/chromium.mjs"

// Each is Ember Lane under another name.
const codes = {
  Ash: "hE8VbC1POj62oQK4FQHUgt8ndVkBAMAGVUNBc2gCg8ssdUpLpYP2YTZ3KMAEBwGhA7IK3zC7Y4LfJ3VZAgVGQmFrZXJ5grF7drGD9mE2dyjAAAABAWA9f12fe67",
  Birch: "hE8VbC1POj62oQK4FQHUgt8ndVkBAMAGVUVCaXJjaAKDyyx1Skulg_ZhNncowAQHAaEDsgrfMLtjgt8ndVkCBUZCYWtlcnmCsXt2sYP2YTZ3KMAAAAEBYAf1ee40d2",
  Cedar: "hE8VbC1POj62oQK4FQHUgt8ndVkBAMAGVUVDZWRhcgKDyyx1Skulg_ZhNncowAQHAaEDsgrfMLtjgt8ndVkCBUZCYWtlcnmCsXt2sYP2YTZ3KMAAAAEBYAf08b8496",
  Dogwood: "hE8VbC1POj62oQK4FQHUgt8ndVkBAMAGVUdEb2d3b29kAoPLLHVKS6WD9mE2dyjABAcBoQOyCt8wu2OC3yd1WQIFRkJha2VyeYKxe3axg_ZhNncowAAAAQFgd8817113",
  Elm: "hE8VbC1POj62oQK4FQHUgt8ndVkBAMAGVUNFbG0Cg8ssdUpLpYP2YTZ3KMAEBwGhA7IK3zC7Y4LfJ3VZAgVGQmFrZXJ5grF7drGD9mE2dyjAAAABAWAa376838e",
  Ember: "hE8VbC1POj62oQK4FQHUgt8ndVkBAMAGVUpFbWJlciBMYW5lAoPLLHVKS6WD9mE2dyjABAcBoQOyCt8wu2OC3yd1WQIFRkJha2VyeYKxe3axg_ZhNncowAAAAQFg524e3bc6",
}

const linkTo = (name) => `/#town=${codes[name]}`
const heading = "main > header h2", supply = ".supply strong"

async function expectListed(tab, names) {
  await tab.shows("h1", "Gutters for a Gray Town")
  await tab.click("Towns")
  await tab.shows(".made .tile strong", ...names)
}

// Each tab has to show its own town and list them all, before and after a reload.
async function expectOpened(tabs, names, earlier = []) {
  for (const [i, tab] of tabs.entries()) {
    await expectListed(tab, [...earlier, ...names])
    await tab.shows(heading, names[i])
    await tab.shows(supply, "0 of 3 lengths used")
  }
  for (const tab of tabs) {
    await tab.reload()
    await expectListed(tab, [...earlier, ...names])
  }
}

await runCases({
  async "five links open at once, beside a town that's won"(first, a, b, c, d, e) {
    await first.visit(linkTo("Ember"))
    await first.shows(heading, "Ember Lane")
    await first.press("ArrowLeft ArrowLeft ArrowLeft d r")
    await first.shows(".victory p", "★ 1 length, right on par.")
    const tabs = [a, b, c, d, e], names = ["Ash", "Birch", "Cedar", "Dogwood", "Elm"]
    holdScript(500)
    await Promise.all(tabs.map((tab, i) => tab.visit(linkTo(names[i]))))
    await expectOpened(tabs, names, ["Ember Lane"])
    await a.shows(".made .starred", "★ Solved in 1")
    await a.click("Ember Lane")
    await a.shows(supply, "1 of 3 lengths used")
  },

  async "two links open half a second apart, while the script is slow"(first, second) {
    holdScript(1500)
    await first.visit(linkTo("Ash"))
    await sleep(500)
    await second.visit(linkTo("Birch"))
    await expectOpened([first, second], ["Ash", "Birch"])
  },

  async "Undo and Redo are held down beside a slow tab that's raining"(first, second) {
    await first.visit("/")
    await first.shows(heading, "First Drops")
    await first.press(`${"ArrowLeft ".repeat(3)}d ArrowUp ${"ArrowRight ".repeat(5)}a ArrowUp`)
    await first.press("ArrowLeft ".repeat(6) + "s ".repeat(10))
    await second.visit("/")
    await second.shows(supply, "12 of 22 lengths used")
    await second.press("r")
    await second.shows(".victory p", "12 lengths. Do it in 2 for a star.")
    await second.send("Emulation.setCPUThrottlingRate", { rate: 4 })
    for (const shift of [false, true, false, true, false]) {
      for (let step = 0; step < 10; step++) {
        await Promise.all([first.press("z", { ctrl: true, shift }), sleep(33)])
      }
      for (const tab of [second, first]) await tab.shows(supply, `${shift ? 12 : 2} of 22 lengths used`)
      await first.shows(".tools button:disabled", shift ? "Redo" : "Hint")
    }
  },

  async "a thousand towns open, half of them from an older page's save"(tab) {
    await tab.visit("/")
    await tab.shows(heading, "First Drops")
    await tab.run(`{
      const gutters = [0, 1].map(row => ({ from: { column: 0, row }, slope: "down" }))
      const visits = Array.from({ length: 500 }, (_, i) => [i + 1, { gutters, best: 20 }])
      localStorage.progress = JSON.stringify({ visits })
      for (let town = 501; town <= 1000; town++) {
        localStorage["entry/gutters/" + town] = JSON.stringify(gutters)
      }
    }`)
    await tab.reload()
    await tab.shows(supply, "2 of 22 lengths used")
    await tab.press("s")
    await tab.reload()
    await tab.shows(supply, "3 of 22 lengths used")
    await tab.shows(".toast")
  },

  async "a tap that slips counts on a phone that sends no click for it"(tab) {
    const screen = { width: 390, height: 800, deviceScaleFactor: 2, mobile: true }
    await tab.send("Emulation.setDeviceMetricsOverride", screen)
    await tab.send("Emulation.setTouchEmulationEnabled", { enabled: true })
    await tab.visit("/")
    await tab.shows(heading, "First Drops")
    await tab.press("ArrowDown d")
    await tab.shows(supply, "1 of 22 lengths used")
    await tab.run(`addEventListener("touchend", event => event.preventDefault())`)
    const box = await tab.run(`document.getElementById("board").getBoundingClientRect().toJSON()`)
    const [x, y] = [box.x + box.width * 420 / 760, box.y + box.width * 181 / 760]
    const touch = (type, ...touchPoints) => tab.send("Input.dispatchTouchEvent", { type, touchPoints })
    await touch("touchStart", { x, y })
    await touch("touchMove", { x, y: y + 11 })
    await touch("touchEnd")
    await tab.shows(supply, "0 of 22 lengths used")
  },
})

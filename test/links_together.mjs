#!/usr/bin/env node
// Opens several links at the same moment, each in its own tab of one browser.
import assert from "node:assert/strict"
import { readFileSync } from "node:fs"
import { setTimeout as sleep } from "node:timers/promises"
import { withChromium } from "./support/chromium.mjs"

// My Corner, with a tile and an unfinished ride.
const saved = name => readFileSync(`site/src/before_par/${name}.json`, "utf8")
const [corner] = JSON.parse(saved("shelf")).places

const copies = (word, count) => Array.from({ length: count }, (_, i) => `${word} ${i}`)
const placeFor = name => ({ ...corner, made: { ...corner.made, name } })

async function openWith(browser, names) {
  const tab = await browser.openBlankTab()
  await tab.visit("/")
  if (names.length === 0) return tab
  const shelf = JSON.stringify({ places: names.map(placeFor) })
  await tab.run(values => { Object.assign(localStorage, values) }, { shelf, drafts: saved("drafts") })
  await tab.visit("/")
  return tab
}

function click(tab, label) {
  return tab.waitFor(label => {
    const buttons = [...document.querySelectorAll("button")]
    const button = buttons.find(button => button.textContent === label)
    button?.click()
    return button !== undefined
  }, label)
}

async function linksTo(browser, names) {
  const [tab, links] = [await openWith(browser, names), new Map()]
  for (const name of names) {
    await click(tab, name)
    await click(tab, "Copy link")
    links.set(name, await tab.waitFor(() => document.querySelector("#link")?.value.split("#")[1]))
  }

  await browser.close()
  return links
}

async function removeOnHearing(tab, name) {
  for (const label of [name, "Remove"]) await click(tab, label)
  await tab.waitFor(() => {
    const yes = [...document.querySelectorAll("button")].find(it => it.textContent === "Remove it")
    if (yes) addEventListener("storage", ({ key }) => key === "shelf" && yes.click())
    return yes !== undefined
  })
}

const heading = () => (document.querySelector("dialog h3") ?? document.querySelector("h2")).textContent
const shelved = () => [...document.querySelectorAll(".shelf .plain small")].map(it => it.textContent)

await withChromium(async freshBrowser => {
  const links = await linksTo(await freshBrowser(), copies("New", 6))

  // Gives what each tab ends up showing, and then what a reload finds. The tabs start `gap` ms apart,
  // and another may remove a yard as soon as it hears of the first of them.
  async function openTogether(already, names, gap = 0, removed = undefined) {
    const browser = await freshBrowser()
    const first = await openWith(browser, already)
    const tabs = await Promise.all(names.map(browser.openBlankTab))
    if (removed) await removeOnHearing(first, removed)
    await Promise.all(tabs.map(async (tab, i) => {
      await sleep(i * gap)
      await tab.visit(`/#${links.get(names[i])}`)
    }))

    for (const tab of tabs) await tab.waitFor(() => location.hash === "")

    // Each tab has to have heard of the others' saves, since one of those might undo its own.
    await sleep(500)
    const shown = await Promise.all(tabs.map(tab => tab.run(heading)))
    await first.visit("/")
    const shelf = await first.run(shelved)
    const stored = await first.run(() => ({ ...localStorage }))
    await browser.close()
    return { shown, shelf, stored }
  }

  const six = await openTogether([], copies("New", 6))
  assert.deepEqual(six.shown, copies("New", 6))
  assert.deepEqual(six.shelf.sort(), copies("New", 6))

  const twice = await openTogether([], ["New 0", "New 0"])
  assert.deepEqual(twice.shown, ["New 0", "New 0"])
  assert.deepEqual(twice.shelf, ["New 0"])

  const old = ["My Corner", ...copies("Old", 21)]
  const full = await openTogether(old, copies("New", 3))
  const opened = full.shown.filter(text => text !== "Your shelf is full")
  assert.equal(opened.length, 2)
  assert.deepEqual([full.shelf.slice(0, 22), full.shelf.slice(22).sort()], [old, opened])
  const tiles = JSON.parse(full.stored.shelf).places.slice(0, 22).map(place => place.tile)
  assert.deepEqual(tiles, old.map(() => corner.tile))
  assert.deepEqual(JSON.parse(full.stored.drafts), JSON.parse(saved("drafts")))

  let seed = 1
  const below = limit => (seed = seed * 48271 % 2147483647) % limit

  // Whatever the mix, the shelf has to be what taking the tabs one at a time would leave.
  for (let round = 0; round < 8; round++) {
    const already = copies("Old", [1, 3, 21, 23][round % 4])
    const names = Array.from({ length: 2 + below(5) }, () => `New ${below(6)}`)
    const [gap, removed] = [[0, 0, 5, 30][below(4)], already.length < 18 ? "Old 0" : undefined]
    const { shown, shelf } = await openTogether(already, names, gap, removed)

    const left = already.filter(name => name !== removed)
    const added = shelf.filter(name => links.has(name))
    const expected = names.map(name => added.includes(name) ? name : "Your shelf is full")
    const drawn = JSON.stringify({ already: already.length, names, gap, removed, shown, shelf })
    assert.deepEqual(shelf, [...left, ...new Set(added)], drawn)
    assert.equal(added.length, Math.min(new Set(names).size, 24 - left.length), drawn)
    assert.deepEqual(shown, expected, drawn)
  }
})

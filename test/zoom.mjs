#!/usr/bin/env node
// Zooms the built page with two fingers, and checks that she can still finish her road.
import assert from "node:assert/strict"
import { test } from "node:test"

import { nights, withPhones } from "./support/phone.mjs"

const onPhones = (title, steps) => test(title, () => withPhones(steps))

async function expectInView(phone, selector) {
  const { left, top, right, bottom } = await phone.box(selector)
  const isInView = left > -1 && top > -1 && right < phone.width + 1 && bottom < phone.height + 1
  assert.ok(isInView, `${selector} is out of view, at a zoom of ${await phone.zoom()}`)
}

async function zoomIn(phone, zoom, point) {
  await phone.pinchTo(zoom, point)
  assert.ok((await phone.zoom()) >= zoom, `the page won't zoom to ${zoom}`)
}

// She pinches out on a bare road, paints it with one finger, and rises.
async function finishRoad(phone) {
  await phone.waitFor(".dashboard")
  await phone.pinchTo(1)
  for (const bar of [".visor", ".dashboard"]) await expectInView(phone, bar)
  assert.equal(await phone.text(".readout p"), "Mark where dash 1 of 4 begins.")

  const { bottom } = await phone.box("#marking-band")
  for (let mark = 1; mark <= 8; mark++) await phone.tap([40, bottom - 18 * mark])
  await phone.press("Rise")
  await phone.waitFor(".review")
  assert.equal(await phone.roadCount(), 19)
}

onPhones("she zooms in on the report, and can still work another night", async open => {
  for (const zoom of [1.2, 1.5, 1.9]) {
    const phone = await open(390, 844, nights(3))
    await phone.scrollToMiddle("Work another night")
    await zoomIn(phone, zoom)
    await phone.press("Work another night")
    await finishRoad(phone)
  }
})

onPhones("she zooms in on the logbook, and can still go back to her road", async open => {
  const phone = await open(390, 844, nights(3))
  await phone.scrollToMiddle("Work another night")
  await phone.press("Work another night")
  await phone.waitFor(".dashboard")
  await phone.press("Logbook")
  await zoomIn(phone, 1.5, [110, 60])
  await phone.press("Back")
  await finishRoad(phone)
})

// Each screen, with the button that leads to it from the one before.
const tour = [
  [".report", null],
  ["dialog", "Hand over to a friend"],
  [".report", "Cancel"],
  [".logbook", "Logbook"],
  [".strips", "Night 1"],
  [".review", "Bend, unlit"],
  [".dashboard", "Practice this road"],
  [".help", "How to play"],
]

// Zoomed in far enough, any one element can fill the glass.
function elementsThatRefuseAPinch() {
  return [...document.querySelectorAll("*")]
    .filter(it => !/auto|manipulation|pinch-zoom/.test(getComputedStyle(it).touchAction))
    .map(it => it.cloneNode().outerHTML)
}

for (const [width, height] of [[320, 620], [844, 390]]) {
  onPhones(`at ${width} by ${height}, every screen lets her zoom in and back out`, async open => {
    const phone = await open(width, height, nights(3))
    for (const [screen, button] of tour) {
      if (button) {
        await phone.scrollToMiddle(button)
        await phone.press(button)
      }

      await phone.waitFor(screen)
      assert.deepEqual(await phone.ask(elementsThatRefuseAPinch), [])
      await zoomIn(phone, 1.3)
      await phone.pinchTo(1)
      assert.equal(await phone.zoom(), 1, screen)
    }
  })
}

#!/usr/bin/env node
// In any window from 320 by 500 or 500 by 400, the caption and the seven figures are above a fresh
// strand and the twigs, inside the window and off each other, and nothing scrolls.
import assert from "node:assert/strict"
import { with_toy } from "./support/chromium.mjs"

// A frame can be resized thousands of times as fast as the window. No time passes meanwhile, so the
// caption stays a strand's, which is the longest.
async function find_faults() {
  const frame = Object.assign(document.createElement("iframe"), { src: "/" })
  frame.style = "position: fixed; inset: 0; border: 0; max-width: none; width: 1220px; height: 726px"
  document.body.append(frame)
  const all = selector => [...frame.contentDocument.querySelectorAll(selector)]
  const until = async is_ready => {
    while (!is_ready()) await new Promise(requestAnimationFrame)
  }

  await until(() => all("#ants")[0]?.width === 1220)
  all(".pebble-small")[0].click()
  await until(() => all(".figures dd").length === 7)

  // These are about as wide as the figures get.
  const widest = ["100", "100", "100", "100", "1,288", "850", "850"]
  all(".figures dd").forEach((figure, index) => figure.textContent = widest[index])

  // The steps are smallest in small windows, where the layout changes most.
  function* sides_from(least) {
    for (let side = least; side < 4000; side += Math.ceil(side ** 2 / 60_000)) yield side
  }

  const overlap = (one, other) =>
    one.left < other.right && other.left < one.right && one.top < other.bottom && other.top < one.bottom

  const [page, picture, words] = [all("html")[0], all("#ants")[0], all(".caption, .figures dl > div")]
  const faults = []
  for (const width of [...sides_from(320), 499, 500]) {
    for (const height of sides_from(width < 500 ? 500 : 400)) {
      Object.assign(frame.style, { width: `${width}px`, height: `${height}px` })

      // layouts.tests shows that a fresh strand stays under y = 145. The twigs' leaves do too.
      const { bottom } = picture.getBoundingClientRect()
      const skyline = bottom - (670 - 145) * Math.min(bottom / 670, width / 600)
      const boxes = words.map(word => word.getBoundingClientRect())
      const is_clear = (box, index) =>
        box.left >= 0 && box.right <= width && box.top >= 0 && box.bottom <= skyline
          && boxes.filter(other => overlap(box, other)).length === 1
          && words[index].scrollWidth <= words[index].clientWidth
      const scrolls = page.scrollWidth > width || page.scrollHeight > height
      if (scrolls || !boxes.every(is_clear)) faults.push(`${width} by ${height}`)
    }
  }

  frame.remove()
  return faults
}

await with_toy([], async tab => {
  await tab.click("Pause")

  // A touch screen gets bigger buttons, and so a shorter picture.
  for (const enabled of [false, true]) {
    await tab.send("Emulation.setTouchEmulationEnabled", { enabled })
    assert.equal(await tab.run(() => matchMedia("(pointer: coarse)").matches), enabled)
    const faults = await tab.run(find_faults)
    assert.ok(faults.length === 0, `${faults.length} sizes fail, such as ${faults.slice(0, 9).join(", ")}`)
  }
})

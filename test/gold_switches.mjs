#!/usr/bin/env node
// A switch that's on is gold with a dark label, wherever the pointer is.
import assert from "node:assert/strict"
import { with_toy } from "./support/chromium.mjs"

const gold = { background: "rgb(242, 194, 96)", label: "rgb(43, 29, 5)" }
const hovered = { background: "rgba(255, 255, 255, 0.22)", label: "rgb(241, 246, 238)" }

await with_toy([], async tab => {
  const mouse = (type, place, button = "none") =>
    tab.send("Input.dispatchMouseEvent", { type, ...place, button, clickCount: 1 })

  // Returns a button's middle and its colors, once they've stopped changing.
  const look_at = name => tab.run(async name => {
    const button = [...document.querySelectorAll("button")].find(one => one.textContent === name)
    await new Promise(requestAnimationFrame)
    await Promise.allSettled(button.getAnimations().map(animation => animation.finished))
    const { x, y, width, height } = button.getBoundingClientRect()
    const background = getComputedStyle(button).backgroundColor
    const label = getComputedStyle(button.querySelector("span")).color
    return { middle: { x: x + width / 2, y: y + height / 2 }, colors: { background, label } }
  }, name)

  for (const name of ["Strain", "Magnifier", "Hold tight"]) {
    const { middle } = await look_at(name)
    const expect_colors = async (colors, when) =>
      assert.deepEqual((await look_at(name)).colors, colors, `${name}, ${when}`)

    await mouse("mouseMoved", middle)
    await expect_colors(hovered, "off and under the pointer")
    await mouse("mousePressed", middle, "left")
    await mouse("mouseReleased", middle, "left")
    await expect_colors(gold, "on and under the pointer")
    await mouse("mouseMoved", { x: 10, y: 10 })
    await expect_colors(gold, "on")
  }
})

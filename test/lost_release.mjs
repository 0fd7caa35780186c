#!/usr/bin/env node
// However the release of the mouse's button goes missing, no ant stays stuck to the mouse.
import assert from "node:assert/strict"
import { with_toy } from "./support/chromium.mjs"

const strand = { x: 610, y: 325 }
const sky = { x: 610, y: 120 }

await with_toy([], async tab => {
  const mouse = (type, place, button, buttons) =>
    tab.send("Input.dispatchMouseEvent", { type, ...place, button, buttons, clickCount: 1 })
  const finger = (type, ...touchPoints) => tab.send("Input.dispatchTouchEvent", { type, touchPoints })

  // Nothing else is painted in this square.
  async function are_ants_in_sky() {
    await tab.wait_frames(45)
    return tab.run(({ x, y }) => {
      const pen = document.querySelector("#ants").getContext("2d")
      return pen.getImageData(x - 15, y - 15, 30, 30).data.some(part => part > 0)
    }, sky)
  }

  async function follows_mouse(interrupt, button, buttons) {
    await tab.click("Strand")
    await mouse("mousePressed", strand, "left", 1)
    await interrupt()
    await mouse("mouseMoved", sky, button, buttons)
    const has_followed = await are_ants_in_sky()
    await mouse("mouseReleased", sky, "left", 0)
    return has_followed
  }

  const nothing = () => {}
  const press_right_button = place => async () => {
    await mouse("mouseMoved", place, "left", 1)
    await mouse("mousePressed", place, "right", 3)
    await mouse("mouseReleased", place, "right", 1)
  }

  const follows = {
    with_button_down: await follows_mouse(nothing, "left", 1),
    with_no_button: await follows_mouse(nothing, "none", 0),
    after_menu: await follows_mouse(press_right_button(strand), "left", 1),
    after_menu_on_toolbar: await follows_mouse(press_right_button({ x: 610, y: 700 }), "left", 1),
  }

  assert.deepEqual(follows, {
    with_button_down: true,
    with_no_button: false,
    after_menu: false,
    after_menu_on_toolbar: false,
  })

  // This asks for a menu as a phone does at a long press. If one opened, it would cancel the touch.
  await tab.click("Strand")
  await finger("touchStart", strand)
  const would_open_menu = await tab.run(() => document.querySelector("#ants").dispatchEvent(
    new PointerEvent("contextmenu", { pointerType: "touch", bubbles: true, cancelable: true }),
  ))

  await finger("touchMove", sky)
  await mouse("mouseMoved", { x: 100, y: 100 }, "none", 0)
  assert.ok(await are_ants_in_sky(), "a finger keeps its ants through a long press")
  assert.ok(!would_open_menu, "a finger's long press opens no menu")
})

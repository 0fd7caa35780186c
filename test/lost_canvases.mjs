#!/usr/bin/env node
// A paused picture comes back as it was when the browser loses its canvases and restores them.
import assert from "node:assert/strict"
import { with_toy } from "./support/chromium.mjs"

// These keep the canvases on a GPU that's drawn in software, so that its crash takes them with it.
const gpu_flags = [
  "--enable-gpu",
  "--enable-gpu-rasterization",
  "--enable-unsafe-swiftshader",
  "--ignore-gpu-blocklist",
  "--use-angle=swiftshader",
]

async function take_picture(tab) {
  await tab.wait_frames(3)
  const clip = { x: 0, y: 0, width: 1220, height: 670, scale: 1 }
  return (await tab.send("Page.captureScreenshot", { clip })).data
}

// A browser can lose just one canvas, so this wipes each in turn, as a loss would.
await with_toy([], async tab => {
  await tab.click("Pause")
  const before = await take_picture(tab)
  const ids = await tab.run(() => [...document.querySelectorAll("canvas")].map(canvas => canvas.id))
  for (const id of ids) {
    await tab.run(id => {
      const canvas = document.getElementById(id)
      canvas.dispatchEvent(new Event("contextlost", { cancelable: true }))
      canvas.getContext("2d").reset()
      canvas.dispatchEvent(new Event("contextrestored"))
    }, id)

    assert.ok(await take_picture(tab) === before, `the picture comes back after #${id} is lost`)
  }
})

await with_toy(gpu_flags, async tab => {
  await tab.click("Pause")

  // On a GPU, Chromium shades the bodies a little differently the first time, so they're repainted.
  await tab.set_width(1221)
  await tab.wait_frames(3)
  await tab.set_width(1220)
  const before = await take_picture(tab)
  await tab.run(() => {
    window.restored = Promise.all([...document.querySelectorAll("canvas")].map(canvas =>
      new Promise(resolve => canvas.addEventListener("contextrestored", resolve)),
    ))
  })

  await tab.send_to_browser("Browser.crashGpuProcess")
  await tab.run(async () => { await window.restored })
  assert.ok(await take_picture(tab) === before, "the picture comes back after the GPU crashes")
})

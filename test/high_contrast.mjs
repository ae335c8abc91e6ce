#!/usr/bin/env node
// Checks, by the pixels on the screen, that the page can be read in high-contrast themes.
import assert from "node:assert/strict"
import { expectSoon, visitAndKill, withSite } from "./chromium.mjs"

// This runs in the page. For each element, it finds the share of its box where two screenshots have
// a contrast of 3 to 1. A tree's lines overlap, so each is judged by its last stretch.
async function differences(selector, ...screenshots) {
  const [first, second] = await Promise.all(screenshots.map(async base64 => {
    const picture = await createImageBitmap(new Blob([Uint8Array.from(atob(base64), c => c.charCodeAt(0))]))
    const canvas = new OffscreenCanvas(picture.width, picture.height).getContext("2d", { willReadFrequently: true })
    canvas.drawImage(picture, 0, 0)
    return canvas
  }))

  const linear = level => level <= 10 ? level / 3294 : ((level / 255 + 0.055) / 1.055) ** 2.4
  const brightness = (rgb, at) => 0.05 + 0.2126 * linear(rgb[at]) + 0.7152 * linear(rgb[at + 1]) + 0.0722 * linear(rgb[at + 2])
  return [...document.querySelectorAll(selector)].map(element => {
    let box = element.getBoundingClientRect()
    if (element.matches(".lines path")) {
      const end = element.getPointAtLength(element.getTotalLength()).matrixTransform(element.getScreenCTM())
      box = new DOMRect(end.x - 3, end.y - 10, 6, 4)
    }

    const [a, b] = [first, second].map(it => it.getImageData(box.x, box.y, box.width + 1, box.height + 1).data)
    let clear = 0
    for (let at = 0; at < a.length; at += 4) {
      const ratio = brightness(a, at) / brightness(b, at)
      if (ratio >= 3 || ratio <= 1 / 3) clear++
    }

    return { name: element.closest("[aria-label]")?.ariaLabel, share: clear / (a.length / 4) }
  })
}

await withSite(site => visitAndKill(site, async (run, command) => {
  const all = selector => `[...document.querySelectorAll(${JSON.stringify(selector)})]`
  const screenshot = async () => {
    await run(`document.getAnimations().forEach(it => it.finish())`)
    return (await command("Page.captureScreenshot", { optimizeForSpeed: true })).data
  }

  const click = async label => {
    const button = `${all("button")}.find(it => (it.ariaLabel ?? it.textContent) === "${label}")`
    await expectSoon(run, `Boolean(${button})`, true)
    await run(`${button}.click(), new Promise(requestAnimationFrame)`)
  }

  const faults = []

  // Each element has to look clearly different, in over `least` of its pixels, once it's altered.
  async function expectDifference(fault, selector, alter, restore, least) {
    const before = await screenshot()
    await run(`window.altered = ${all(selector)}, altered.forEach(it => ${alter})`)
    const after = await screenshot()
    await run(`altered.forEach(it => ${restore})`)
    const found = await run(`(${differences})(...${JSON.stringify([selector, before, after])})`)
    assert(found.length > 0, `nothing matches ${selector}`)
    for (const { name, share } of found) if (share <= least) faults.push(`${fault}: ${selector} in ${name}`)
  }

  const expectToShow = (scheme, selector) =>
    expectDifference(`${scheme}, can't be seen`, selector, `it.style.visibility = "hidden"`, `it.style.visibility = ""`, 0)
  const expectSelected = (scheme, selector) =>
    expectDifference(`${scheme}, doesn't look selected`, selector, `it.ariaPressed = false`, `it.ariaPressed = true`, 0.1)

  await command("Emulation.setDeviceMetricsOverride", { width: 1280, height: 3000, deviceScaleFactor: 1, mobile: false })
  for (const scheme of ["dark", "light"]) {
    const features = [{ name: "forced-colors", value: "active" }, { name: "prefers-color-scheme", value: scheme }]
    await command("Emulation.setEmulatedMedia", { features })
    await click("Comparison chart")
    await click("b in River Hand")
    await expectSoon(run, `${all(".tile[aria-pressed=true]")}.map(it => it.ariaLabel).join()`, "Pick b,b in River Hand")
    await expectToShow(scheme, ".tile[aria-pressed=true] .body")
    await expectSelected(scheme, ".tile[aria-pressed=true]")
    await expectToShow(scheme, ".lines path")

    // Every panel is tried with a marked letter selected, each time in another script.
    for (const [panel, script, letter] of [
      ["Comparison chart", "Ledger Wedge", "Pick z"],
      ["Your sentence", "Skarn Runes", "Pick l"],
      ["Life of a letter", "Isle Round", "Pick z"],
      ["Marks", "Old Aru", "Edit b"],
    ]) {
      for (const label of [panel, script, letter]) await click(label)
      for (const ink of ["svg .body", "svg .mark", ".lines path", ".script-card small, .tile .sound"]) await expectToShow(scheme, ink)
      await expectSelected(scheme, "[aria-pressed=true]")
    }

    await expectToShow(scheme, ".overlaid path")
    await run(`${all("[aria-label=Time]")}.forEach(it => (it.value = 0, it.dispatchEvent(new Event("input", { bubbles: true }))))`)
    await expectToShow(scheme, ".unborn .body")
    await click("Clear")
    await expectToShow(scheme, ".undrawn")
    await click("Undo")
  }

  assert.deepEqual([...new Set(faults)], [])
}))

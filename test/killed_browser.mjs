#!/usr/bin/env node
// Edits the built page in Chromium, kills the browser, and checks that nothing was lost.
import { setTimeout as sleep } from "node:timers/promises"
import { expectSoon, visitAndKill, withSite } from "./chromium.mjs"

const fields = `[...document.querySelectorAll("[aria-label=Name], .sentence-field input")]`
const values = `${fields}.map(field => field.value).join()`

await withSite(async site => {
  await visitAndKill(site, async run => {
    await expectSoon(run, values, "River Hand,Ink outlives kings")

    // Chromium writes its first few changes to disk promptly, and then holds the rest back.
    for (let edit = 1; edit <= 10; edit++) {
      await run(`for (const field of ${fields}) {
        field.value = "Edit ${edit}"
        field.dispatchEvent(new Event("input", { bubbles: true }))
      }`)
      await sleep(1000)
    }

    await sleep(4000)
  })

  await visitAndKill(site, run => expectSoon(run, values, "Edit 10,Edit 10"))
})

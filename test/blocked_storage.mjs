#!/usr/bin/env node
// Edits the built page in a Chromium that lets no site save data, and checks that it says so.
import fs from "node:fs"
import path from "node:path"
import { expectSoon, visitAndKill, withSite } from "./chromium.mjs"

const blockSiteData = { profile: { default_content_setting_values: { cookies: 2 } } }
const scriptCount = `document.querySelectorAll(".script-card").length`
const alertButtons = `[...document.querySelectorAll("[role=alert] button")].map(it => it.textContent).join()`

await withSite(async site => {
  fs.mkdirSync(path.join(site.profile, "Default"))
  fs.writeFileSync(path.join(site.profile, "Default", "Preferences"), JSON.stringify(blockSiteData))
  await visitAndKill(site, async run => {
    await expectSoon(run, scriptCount, 7)
    await expectSoon(run, alertButtons, "")
    for (let count = 8; count <= 11; count++) {
      await run(`document.querySelector("[aria-label='Add a daughter of Old Aru']").click()`)
      await expectSoon(run, scriptCount, count)
      await expectSoon(run, alertButtons, "Download the family")
    }
  })
})

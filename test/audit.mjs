#!/usr/bin/env node
// Reads the end of case 42's audit, in the usual colours and in high contrast. It's a script because
// a page test can't ask how faint something is.
import { deepEqual } from "node:assert/strict"
import { scrollToPart, withTab } from "./chromium.mjs"

// This runs inside the page. A mark's strength is its opacity, times that of all that it's in.
function readAudit() {
  const all = selector => [...document.querySelectorAll(`.stage ${selector}`)]
  const strength = mark => (mark ? getComputedStyle(mark).opacity * strength(mark.parentElement) : 1)
  const strengths = selector => [...new Set(all(selector).map(strength))]
  return {
    handedBack: all(".slice text").map(label => label.textContent),
    piles: strengths(".pile"),
    arcs: strengths(".arc"),
  }
}

await withTab(async tab => {
  await tab.send("Emulation.setDeviceMetricsOverride", { width: 1280, height: 800, deviceScaleFactor: 1, mobile: false })
  for (const [forcedColours, strength] of [["none", 0.1], ["active", 0]]) {
    const media = { "forced-colors": forcedColours, "prefers-reduced-motion": "reduce" }
    const features = Object.entries(media).map(([name, value]) => ({ name, value }))
    await tab.send("Emulation.setEmulatedMedia", { features })
    await tab.visit("/?case=42")
    await tab.run(scrollToPart, "#chapter-audit")
    deepEqual(await tab.run(readAudit), {
      handedBack: ["+706", "+702", "+672", "+598", "+408", "+667", "+286"],
      piles: [strength],
      arcs: [strength],
    })
  }
})

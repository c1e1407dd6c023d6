#!/usr/bin/env node
// Looks at the built page in both high-contrast themes. It compares a picture of the window with one
// that lacks the words or the lines, which gives the contrast of each with what's really behind it.
import { scrollToPart, withTab } from "./chromium.mjs"

// The least contrasts are WCAG's. An arc is judged along its core, against what's behind all of it.
const words = { marks: "text", erased: "text", paint: "fill", least: 4.5 }
const lines = {
  marks: ".core, .leg, .tube, .axes line, .axes polyline",
  erased: ".arc path, .leg, .tube, .axes line, .axes polyline",
  paint: "stroke",
  least: 3,
}

const shopColours = ["4fe3ff", "ffa53d", "ff5fa8", "8d9dff", "f5ee55", "4df5a6", "dc7dff"]

// The functions from here to `look` run inside the page.

function repaint(selector, paint, colour) {
  for (const mark of document.querySelectorAll(selector)) mark.style[paint] = colour
}

// Gives the page `pixel(picture, x, y)` and `contrast(one, other)`.
async function load(...screenshots) {
  const pictures = await Promise.all(screenshots.map(async base64 => {
    const image = await createImageBitmap(new Blob([Uint8Array.fromBase64(base64)]))
    const context = new OffscreenCanvas(image.width, image.height).getContext("2d")
    context.drawImage(image, 0, 0)
    return context.getImageData(0, 0, image.width, image.height)
  }))
  window.pixel = (picture, x, y) => {
    const { data, width } = pictures[picture]
    const at = 4 * (Math.floor(y * devicePixelRatio) * width + Math.floor(x * devicePixelRatio))
    return [...data.subarray(at, at + 3)]
  }

  const linear = level => (level <= 10 ? level / 3294.6 : ((level / 255 + 0.055) / 1.055) ** 2.4)
  const light = ([r, g, b]) => 0.2126 * linear(r) + 0.7152 * linear(g) + 0.0722 * linear(b) + 0.05
  window.contrast = (one, other) => Math.max(light(one) / light(other), light(other) / light(one))
}

// Each mark's name and contrast. A line is judged by the middle one of some points along it.
function measure(selector) {
  function bestIn({ left, top, right, bottom }) {
    let best = 1
    for (let y = Math.max(top, 0); y < Math.min(bottom, innerHeight); y += 0.5) {
      for (let x = Math.max(left, 0); x < Math.min(right, innerWidth); x += 0.5) {
        best = Math.max(best, contrast(pixel(0, x, y), pixel(1, x, y)))
      }
    }
    return best
  }

  function along(line) {
    const found = [0.2, 0.3, 0.4, 0.45, 0.55, 0.6, 0.7]
      .map(share => line.getPointAtLength(share * line.getTotalLength()))
      .map(({ x, y }) => new DOMPoint(x, y).matrixTransform(line.getScreenCTM()))
      .filter(({ y }) => y >= 0)
      .map(({ x, y }) => bestIn({ left: x - 2, top: y - 2, right: x + 2, bottom: y + 2 }))
    return found.sort((one, other) => one - other)[found.length >> 1]
  }

  // A chapter puts away what it isn't about, and the gauge's ticks run off the top of the screen.
  const isShown = mark => mark.checkVisibility({ opacityProperty: true })
    && (mark.tagName !== "text" || mark.getBoundingClientRect().top >= 0)

  return [...document.querySelectorAll(selector)].filter(isShown).map(mark =>
    mark.tagName === "text"
      ? [mark.textContent, bestIn(mark.getBoundingClientRect())]
      : [`${mark.parentNode.classList} ${mark.tagName} ${mark.classList}`, along(mark)])
}

// The colour of a feather from each roof, and how the picked one's disc stands out from the next's.
function readLineup() {
  function colourAt(selector, across, down) {
    const box = document.querySelector(`.lineup ${selector} svg`).getBoundingClientRect()
    return pixel(0, box.x + across * box.width, box.y + down * box.height)
  }

  const hex = colour => colour.map(level => level.toString(16).padStart(2, "0")).join("")
  const colours = [0, 1, 2, 3, 4, 5, 6].map(shop =>
    hex(colourAt(`.neon-${shop}:not(:has(:checked))`, 0.58, 0.32)))
  const picked = "label:has(:checked)"
  return [colours, contrast(colourAt(picked, 0.25, 0.25), colourAt(`${picked} + * + *`, 0.25, 0.25))]
}

async function look(tab, theme, width, height) {
  const complain = text => {
    console.log(`${theme}, ${width} by ${height}: ${text}`)
    process.exitCode = 1
  }
  const screenshot = async () =>
    (await tab.send("Page.captureScreenshot", { optimizeForSpeed: true })).data

  async function expectPlain(picture, place = picture, kinds = [words, lines]) {
    await tab.run(scrollToPart, place)
    const whole = await screenshot()
    for (const { marks, erased, paint, least } of kinds) {
      await tab.run(repaint, `${picture} :is(${erased})`, paint, "transparent")
      await tab.run(load, whole, await screenshot())
      await tab.run(repaint, `${picture} :is(${erased})`, paint, "")
      const found = await tab.run(measure, `${picture} :is(${marks})`)
      if (found.length === 0) complain(`${place} shows no ${marks}`)
      for (const [name, contrast] of found) {
        if (!(contrast >= least)) complain(`at ${place}, "${name}" has a contrast of ${contrast?.toFixed(1)}`)
      }
    }
  }

  const media = { "forced-colors": "active", "prefers-color-scheme": theme, "prefers-reduced-motion": "reduce" }
  const features = Object.entries(media).map(([name, value]) => ({ name, value }))
  await tab.send("Emulation.setEmulatedMedia", { features })
  await tab.send("Emulation.setDeviceMetricsOverride", { width, height, deviceScaleFactor: 2, mobile: false })
  await tab.visit("/?case=1810&without=pawnshop")

  await expectPlain(".stage", ".opening")
  await expectPlain(".stage", "#chapter-survey")
  const piles = (await tab.run(measure, ".stage .pile text")).map(([count]) => count).join(" ")
  if (piles !== "52 40 36 36 39 47 36") complain(`the piles read ${piles}`)
  for (const chapter of ["pawnshop", "brawl", "morning", "audit", "verdict", "sentence"]) {
    await expectPlain(".stage", `#chapter-${chapter}`)
  }

  for (const picture of [".trace", ".aftermath", ".timeline"]) await expectPlain(picture)

  // With no shovel taken, the real night's line lies on the retrial's.
  await tab.visit("/?case=1810")
  const realNight = "polyline.real-night"
  await expectPlain(".timeline", ".timeline", [{ ...lines, marks: realNight, erased: realNight }])

  // A phone's line-up scrolls, so its seven colours aren't all in sight together.
  if (width < 780) return
  await tab.run(scrollToPart, ".lineup")
  await tab.run(load, await screenshot())
  const [colours, picked] = await tab.run(readLineup)
  if (colours.join() !== shopColours.join()) complain(`the line-up's colours are ${colours}`)
  if (picked < lines.least) complain("the line-up doesn't show which feather is picked")
}

await Promise.all(["light", "dark"].map(theme => withTab(async tab => {
  await look(tab, theme, 780, 500)
  await look(tab, theme, 390, 664)
})))

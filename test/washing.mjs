#!/usr/bin/env node
// Checks that every pair's washing can be seen, whatever is built, and that it hides no name, count
// of steps or basket. This counts the built page's pixels, which a page test can't do for an SVG.
import { openFullHill, washingPixels } from './aids/full_hill.mjs'

function expect(holds, complaint) {
  if (holds) return
  console.error(complaint)
  process.exitCode = 1
}

const page = await openFullHill(process.env.SITE)
const benches = await page.run(() => document.querySelectorAll('.stonework .is-bench').length)
expect(benches === 24, `${benches} landings have a bench, and there are 24`)
const pairs = await page.run(() => [...document.querySelectorAll('.names')].map(it => it.textContent))
expect(pairs.length === 21, `there are ${pairs.length} pairs`)
for (const pair of pairs) {
  const { shown, whole } = await washingPixels(page, pair)
  console.log(`${pair}: ${shown} of ${whole} pixels`)
  expect(whole > 400 && shown >= whole / 2, `${pair}'s washing shows ${shown} of ${whole} pixels`)
}

// With the new pieces gone, more of the baskets could be covered.
for (const village of ['', '.piece.new { display: none }']) {
  for (const shapes of ['.scene text', '.basket *']) {
    const shown = await page.pixelsOf(shapes, village)
    const unhindered = await page.pixelsOf(shapes, `${village} .washing { visibility: hidden }`)
    expect(shown > 0 && shown >= unhindered, `washing hides ${unhindered - shown} pixels of ${shapes}`)
  }
}

await page.close()

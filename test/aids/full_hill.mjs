// The hill with all 21 pairs' washing out, and every piece built at once. No village hides more.
import { openSite } from './browser.mjs'

export async function openFullHill(folder) {
  const page = await openSite(folder, { width: 1600, height: 1000 })
  await page.waitFor('.scene')

  // Picking up a tool saves the game. It's edited to have every landing, and everyone indoors.
  await pickUp(page, 'Landing')
  await page.run(() => {
    const key = Object.keys(localStorage).find(name => name.endsWith('village'))
    localStorage[key] = JSON.stringify({
      tick: 5,
      built: [2, 11, 13, 15, 20, 42].map(landing => ({ landing })),
      beats: Array(7).fill({ leg: 0, place: { landing: 79 }, elapsed: 0 }),
      meeting_counts: Array(21).fill(5),
    })
  })
  await page.reload()
  await page.waitFor('.washing')

  // There aren't stones for the rest, so the tools' sketches of them are added to the stonework.
  for (const tool of ['Landing', 'Flight', 'Door', 'Bench']) {
    await pickUp(page, tool)
    await page.run(() => {
      const sketches = [...document.querySelectorAll('.sketch .piece')]
      document.querySelector('.stonework').append(...sketches.map(piece => piece.cloneNode(true)))
    })
  }
  await page.run(() => document.querySelector('[aria-label=Bench]').click())
  await page.waitFor('.garlands:not(.faint)')
  return page
}

async function pickUp(page, tool) {
  await page.run(label => document.querySelector(`[aria-label=${label}]`).click(), tool)
  await page.waitFor(`[aria-label=${tool}][aria-pressed=true]`)
}

// How many pixels of a pair's washing show, and how many would with nothing in front of it.
export async function washingPixels(page, pair) {
  const washing = `[data-pair="${pair}"] .washing`
  const alone = `.scene { visibility: hidden } ${washing} { visibility: visible }`
  return { shown: await page.pixelsOf(washing), whole: await page.pixelsOf(washing, alone) }
}

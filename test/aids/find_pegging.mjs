// Slides one pair's washing along its rope, and prints how much of it shows at each place. From the
// project's top:
//
//     stet build && node test/aids/find_pegging.mjs site/tmp/site 'Bruno & Falco'
//
// Put the middle of a clear stretch in the table `pegging`, in site/src/picture/garlands.stet. If
// there's none, give the pair a `second_rope` there, and look again. Then check with
// `stet test --scripts --only washing`, since the new place may hide something else.
import { openFullHill, washingPixels } from './full_hill.mjs'

function slideWashing(pair, along) {
  const group = document.querySelector(`[data-pair="${pair}"]:has(.washing)`)
  const rope = [...group.querySelectorAll('.rope')].at(-1)
  const [x0, y0, x1, y1, x2, y2] = rope.getAttribute('d').match(/-?[\d.]+/g).map(Number)
  const at = (from, pull, to, share) =>
    (1 - share) ** 2 * from + 2 * share * (1 - share) * pull + share ** 2 * to

  // These are spaced as the view `Washing` spaces them.
  group.querySelectorAll('.washing').forEach((thing, peg) => {
    const share = along + (peg - 2) * 19 / Math.hypot(x2 - x0, y2 - y0)
    const place = `${at(x0, x1, x2, share)} ${at(y0, y1, y2, share)}`
    thing.parentNode.setAttribute('transform', `translate(${place})`)
  })
}

const [folder, pair] = process.argv.slice(2)
const page = await openFullHill(folder)
for (let percent = 10; percent <= 90; percent += 2) {
  await page.run(slideWashing, pair, percent / 100)
  const { shown, whole } = await washingPixels(page, pair)
  console.log(`along: ${(percent / 100).toFixed(2)}  ${Math.round(100 * shown / whole)}% shows`)
}

await page.close()

#!/usr/bin/env node
// Counts pixels of the built page in Chromium, with all 21 pairs' washing out and every piece built
// at once. No village hides more than that one. Page tests can't read an SVG's pixels.
import { spawn } from 'node:child_process'
import { once } from 'node:events'
import fs from 'node:fs'
import http from 'node:http'
import os from 'node:os'
import path from 'node:path'

const types = { '.html': 'text/html', '.js': 'text/javascript', '.css': 'text/css' }
const server = http.createServer((request, response) => {
  const file = path.join(process.env.SITE, request.url === '/' ? 'index.html' : request.url)
  if (!fs.existsSync(file)) return response.writeHead(404).end()
  response.writeHead(200, { 'content-type': types[path.extname(file)] ?? 'text/plain' })
  response.end(fs.readFileSync(file))
})
await once(server.listen(0, '127.0.0.1'), 'listening')

// Chromium takes commands on one pipe and answers on another. It ends when they close.
const profile = fs.mkdtempSync(path.join(os.tmpdir(), 'washing-'))
const chromium = spawn(
  process.env.CHROME_PATH ?? process.env.CHROME ?? 'chromium',
  ['--headless', '--no-sandbox', '--remote-debugging-pipe', `--user-data-dir=${profile}`],
  { stdio: ['ignore', 'ignore', 'ignore', 'pipe', 'pipe'] },
)
setTimeout(() => { throw Error('Chromium took too long') }, 300_000).unref()

const awaited = []
let unread = '', sessionId
chromium.stdio[4].on('data', chunk => {
  const messages = (unread + chunk).split('\0')
  unread = messages.pop()
  for (const message of messages.map(text => JSON.parse(text))) awaited[message.id]?.(message)
})

async function send(method, params = {}) {
  const { result, error } = await new Promise(resolve => {
    const id = awaited.push(resolve) - 1
    chromium.stdio[3].write(JSON.stringify({ id, method, params, sessionId }) + '\0')
  })
  if (error ?? result.exceptionDetails) throw Error(JSON.stringify(error ?? result))
  return result
}

async function inPage(work, ...values) {
  const expression = `(${work})(...${JSON.stringify(values)})`
  const options = { expression, awaitPromise: true, returnByValue: true }
  return (await send('Runtime.evaluate', options)).result.value
}

async function waitFor(selector) {
  // The question fails if it's asked just as the page is replaced.
  while (!await inPage(it => document.querySelector(it) !== null, selector).catch(() => false)) {
    await new Promise(resolve => setTimeout(resolve, 50))
  }
}

async function pickUp(tool) {
  await inPage(label => document.querySelector(`[aria-label=${label}]`).click(), tool)
  await waitFor(`[aria-label=${tool}][aria-pressed=true]`)
}

// How many pixels of the matching shapes show, with some more styles for the while.
async function pixelsOf(selector, styles = '') {
  await inPage(text => {
    const sheet = new CSSStyleSheet()
    sheet.replaceSync(text)
    document.adoptedStyleSheets = [sheet]
  }, `
    * { animation: none !important; transition: none !important }
    ${selector} { fill: #f0f !important; stroke: #f0f !important }
    ${styles}
  `)

  return inPage(async base64 => {
    const bytes = Uint8Array.from(atob(base64), letter => letter.charCodeAt(0))
    const picture = await createImageBitmap(new Blob([bytes]))
    const pen = new OffscreenCanvas(picture.width, picture.height).getContext('2d')
    pen.drawImage(picture, 0, 0)
    const pixels = pen.getImageData(0, 0, picture.width, picture.height).data.buffer
    return new Uint32Array(pixels).filter(pixel => pixel === 0xffff00ff).length
  }, (await send('Page.captureScreenshot', { optimizeForSpeed: true })).data)
}

const { targetId } = await send('Target.createTarget', { url: 'about:blank' })
sessionId = (await send('Target.attachToTarget', { targetId, flatten: true })).sessionId
const screen = { width: 1600, height: 1000, deviceScaleFactor: 1, mobile: false }
await send('Emulation.setDeviceMetricsOverride', screen)
await send('Page.navigate', { url: `http://127.0.0.1:${server.address().port}/` })
await waitFor('.scene')

// Picking up a tool saves the game. It's edited to have every landing, and everyone indoors.
await pickUp('Landing')
await inPage(() => {
  const key = Object.keys(localStorage).find(name => name.endsWith('village'))
  localStorage[key] = JSON.stringify({
    tick: 5,
    built: [2, 11, 13, 15, 20, 42].map(landing => ({ landing })),
    beats: Array(7).fill({ leg: 0, place: { landing: 79 }, elapsed: 0 }),
    meeting_counts: Array(21).fill(5),
  })
})
await send('Page.reload')
await waitFor('.washing')

// There aren't stones for the rest, so the tools' sketches of them are added to the stonework.
for (const tool of ['Landing', 'Flight', 'Door', 'Bench']) {
  await pickUp(tool)
  await inPage(() => {
    const sketches = [...document.querySelectorAll('.sketch .piece')]
    document.querySelector('.stonework').append(...sketches.map(piece => piece.cloneNode(true)))
  })
}
await inPage(() => document.querySelector('[aria-label=Bench]').click())
await waitFor('.garlands:not(.faint)')

function expect(holds, complaint) {
  if (holds) return
  console.error(complaint)
  process.exitCode = 1
}

const benches = await inPage(() => document.querySelectorAll('.stonework .is-bench').length)
expect(benches === 24, `${benches} landings have a bench, and there are 24`)
const pairs = await inPage(() => [...document.querySelectorAll('.names')].map(it => it.textContent))
expect(pairs.length === 21, `there are ${pairs.length} pairs`)
for (const pair of pairs) {
  const washing = `[data-pair="${pair}"] .washing`
  const alone = `.scene { visibility: hidden } ${washing} { visibility: visible }`
  const [shown, whole] = [await pixelsOf(washing), await pixelsOf(washing, alone)]
  console.log(`${pair}: ${shown} of ${whole} pixels`)
  expect(whole > 400 && shown >= whole / 2, `${pair}'s washing shows ${shown} of ${whole} pixels`)
}

// With the new pieces gone, more of the baskets could be covered.
for (const village of ['', '.piece.new { display: none }']) {
  for (const shapes of ['.scene text', '.basket *']) {
    const shown = await pixelsOf(shapes, village)
    const unhindered = await pixelsOf(shapes, `${village} .washing { visibility: hidden }`)
    expect(shown > 0 && shown >= unhindered, `washing hides ${unhindered - shown} pixels of ${shapes}`)
  }
}

sessionId = undefined
await Promise.all([once(chromium, 'exit'), send('Browser.close')])
fs.rmSync(profile, { recursive: true, force: true, maxRetries: 5 })
server.close()

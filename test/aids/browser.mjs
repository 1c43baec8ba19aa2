// Serves a built site on the loopback address, and drives it in a headless Chromium.
import { spawn } from 'node:child_process'
import { once } from 'node:events'
import fs from 'node:fs'
import http from 'node:http'
import os from 'node:os'
import path from 'node:path'

// Gives the page of the site in `folder`, in a window of this size.
export async function openSite(folder, { width, height }) {
  const server = await serve(folder)
  const chromium = startChromium()
  const { targetId } = await chromium.send('Target.createTarget', { url: 'about:blank' })
  const { sessionId } = await chromium.send('Target.attachToTarget', { targetId, flatten: true })
  const send = (method, params) => chromium.send(method, params, sessionId)

  const page = {
    // Calls `work` in the page, and gives its result.
    async run(work, ...values) {
      const expression = `(${work})(...${JSON.stringify(values)})`
      const options = { expression, awaitPromise: true, returnByValue: true }
      return (await send('Runtime.evaluate', options)).result.value
    },

    async waitFor(selector) {
      // The question fails if it's asked just as the page is replaced.
      while (!await page.run(it => document.querySelector(it) !== null, selector).catch(() => false)) {
        await new Promise(resolve => setTimeout(resolve, 50))
      }
    },

    // How many pixels of the matching shapes show, with some more styles for the while.
    async pixelsOf(selector, styles = '') {
      await page.run(adoptStyles, `
        * { animation: none !important; transition: none !important }
        ${selector} { fill: #f0f !important; stroke: #f0f !important }
        ${styles}
      `)
      const { data } = await send('Page.captureScreenshot', { optimizeForSpeed: true })
      return page.run(countMagenta, data)
    },

    reload: () => send('Page.reload'),

    async close() {
      await chromium.close()
      server.close()
    },
  }

  const screen = { width, height, deviceScaleFactor: 1, mobile: false }
  await send('Emulation.setDeviceMetricsOverride', screen)
  await send('Page.navigate', { url: `http://127.0.0.1:${server.address().port}/` })
  return page
}

function adoptStyles(text) {
  const sheet = new CSSStyleSheet()
  sheet.replaceSync(text)
  document.adoptedStyleSheets = [sheet]
}

async function countMagenta(base64) {
  const bytes = Uint8Array.from(atob(base64), letter => letter.charCodeAt(0))
  const picture = await createImageBitmap(new Blob([bytes]))
  const pen = new OffscreenCanvas(picture.width, picture.height).getContext('2d')
  pen.drawImage(picture, 0, 0)
  const pixels = pen.getImageData(0, 0, picture.width, picture.height).data.buffer
  return new Uint32Array(pixels).filter(pixel => pixel === 0xffff00ff).length
}

async function serve(folder) {
  const types = { '.html': 'text/html', '.js': 'text/javascript', '.css': 'text/css' }
  const server = http.createServer((request, response) => {
    const file = path.join(folder, request.url === '/' ? 'index.html' : request.url)
    if (!fs.existsSync(file)) return response.writeHead(404).end()
    response.writeHead(200, { 'content-type': types[path.extname(file)] ?? 'text/plain' })
    response.end(fs.readFileSync(file))
  })
  await once(server.listen(0, '127.0.0.1'), 'listening')
  return server
}

// Chromium takes commands on one pipe and answers on another. It ends when they close.
function startChromium() {
  const profile = fs.mkdtempSync(path.join(os.tmpdir(), 'village-'))
  const child = spawn(
    process.env.CHROME_PATH ?? process.env.CHROME ?? 'chromium',
    ['--headless', '--no-sandbox', '--remote-debugging-pipe', `--user-data-dir=${profile}`],
    { stdio: ['ignore', 'ignore', 'ignore', 'pipe', 'pipe'] },
  )
  setTimeout(() => { throw Error('Chromium took too long') }, 300_000).unref()

  const awaited = []
  let unread = ''
  child.stdio[4].on('data', chunk => {
    const messages = (unread + chunk).split('\0')
    unread = messages.pop()
    for (const message of messages.map(text => JSON.parse(text))) awaited[message.id]?.(message)
  })

  async function send(method, params = {}, sessionId) {
    const { result, error } = await new Promise(resolve => {
      const id = awaited.push(resolve) - 1
      child.stdio[3].write(JSON.stringify({ id, method, params, sessionId }) + '\0')
    })
    if (error ?? result.exceptionDetails) throw Error(JSON.stringify(error ?? result))
    return result
  }

  async function close() {
    await Promise.all([once(child, 'exit'), send('Browser.close')])
    fs.rmSync(profile, { recursive: true, force: true, maxRetries: 5 })
  }

  return { send, close }
}

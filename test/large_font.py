#!/usr/bin/env python3
"""Lays out the built site in Chromium with a large default font, and looks for its buttons and sums.

A page test can't change the browser's font size, so this starts a Chromium for each size, and shows
the site in a frame that's as large as each window.
"""
import json, sys

import chromium

FONT_SIZES = range(16, 25)
WIDTHS = [320, 360, 390, 560, 600, 667, 860, 861, *range(870, 1330, 30), 1024, 1280, 1920]
HEIGHTS = [320, 375, 480, 600, 700, 768, 1000]
WINDOWS = [(width, height) for width in WIDTHS for height in HEIGHTS]


def kept(title, loads, marks):
    return {"title": title, "loads": loads, "throws_left": 7, "was_hinted": False, "marks": marks}


# The longest caption, the longest news and the widest sums. Pencil marks make a row taller.
GAMES = [
    kept("Helping Hand", [0, 0, 0, 0], [0, 0, 0, 0]),
    kept("Helping Hand", [4, 0, 2, 3], [0, 5, 0, 0]),
    kept("After You", [3, 0, 0], [0, 2, 4]),
    kept("Constellation", [0, 0, 0, 0, 0, 0, 0], [1, 2, 9, 4, 8, 3, 5]),
]

DRIVER = """
const frame = document.querySelector("iframe")
const all = selector => [...frame.contentDocument.querySelectorAll(selector)]
const box = selector => all(selector)[0].getBoundingClientRect()

async function until(selector) {
  while (all(selector).length == 0) await new Promise(go => setTimeout(go, 20))
}

// Whether nothing of the element is outside the window, or cut off by the sidebar.
function isWhole(element) {
  const { left, top, right, bottom } = element.getBoundingClientRect()
  const { clientWidth, clientHeight } = frame.contentDocument.documentElement
  return [box(".sidebar"), new DOMRect(0, 0, clientWidth, clientHeight)].every(
    view => left > view.left - 1 && right < view.right + 1 && top > view.top - 1 && bottom < view.bottom + 1
  )
}

const canBeRead = row => [row, ...row.querySelectorAll(".cup-chip, b")].every(isWhole)

function* faults() {
  const rows = all(".ledger li"), buttons = all(".tools button")
  all(".tools")[0].scrollIntoView()
  if (buttons.length != 2 || !buttons.every(isWhole) || !canBeRead(rows[0])) {
    yield "both buttons and a row of sums can't be seen together"
  }

  for (const [i, row] of rows.entries()) {
    row.scrollIntoView()
    if (!canBeRead(row)) yield `row ${i + 1} can't be read whole`
  }

  // A phone that's held sideways has the tray beside the picture.
  const [drawn, filler, strip] = [".floor-in-picture", ".floor-filler", ".floor-strip"].map(box)
  const isFilled = filler.top <= drawn.bottom && filler.bottom > strip.top - 1
  if (strip.left == 0 && strip.top > drawn.bottom + 1 && !isFilled) yield "the wall shows above the tray"
}

async function look() {
  const found = []
  if (getComputedStyle(document.body).fontSize != `${FONT_SIZE}px`) return ["the font wasn't set"]
  for (const game of GAMES) {
    localStorage.game = JSON.stringify(game)
    await new Promise(loaded => Object.assign(frame, { onload: loaded, src: "/index.html" }))
    await until(".tools")
    if (all("h2")[0].textContent != game.title) return [`${game.title} didn't open`]

    // A hint and the Throw button make the floor's strip taller, at the wall's expense.
    all(".tools button")[0].click()
    all(".room")[0].dispatchEvent(new frame.contentWindow.KeyboardEvent("keydown", { key: "ArrowUp" }))
    await until("#throw")
    for (const [width, height] of WINDOWS) {
      Object.assign(frame, { width, height })
      frame.getBoundingClientRect()
      for (const fault of faults()) found.push(`${game.title} at ${width} x ${height}: ${fault}`)
    }
  }

  return found
}

look().catch(error => [String(error)]).then(found => fetch("/faults", { method: "POST", body: JSON.stringify(found) }))
"""


def faults_at(font_size):
    script = f"const [FONT_SIZE, WINDOWS, GAMES] = {json.dumps([font_size, WINDOWS, GAMES])}\n{DRIVER}"
    pages = {"/": f"<!doctype html><iframe></iframe><script>{script}</script>"}
    with chromium.visit(pages, [f"--blink-settings=defaultFontSize={font_size}"]) as reports:
        return json.loads(reports.get(timeout=120))


failures = [f"with a {size} px font, {fault}" for size in FONT_SIZES for fault in faults_at(size)]
for failure in failures:
    print(failure)
sys.exit(1 if failures else 0)

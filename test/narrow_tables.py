#!/usr/bin/env python3
"""Measures "Overall" and a shift's ranking in Chromium, at each width from 320 up.

A scene can't see whether text is cut inside its cell, or earn five digits of points. So this writes
the widest figures into the cells.
"""
import json
import time

from browsing import chromium
from served import GOODS, URL, invited, published, server, signed_in, steps

# The hindsight run of this shift has the widest figure, "at most 72".
STEPS = steps("delivery") + steps("announced")

# U+FDFD is one very wide character. There are enough players for a second page.
NAMES = ["W" * 100, "Wolfeschlegelsteinhausenbergerdorff", "\ufdfd" * 3, "李明" * 50, "a\u00a0" * 49 + "a"]
NAMES += [f"Player {number}" for number in range(22)]
WIDTHS = [*range(320, 420), *range(420, 1300, 4)]

OVERALL = {"Place": "888", "Player": None, "Played": "88,888", "Wins": "88,888", "Points": "88,888"}
RANKING = {"Rank": "888", "Player": None, "Moves": "188", "Extra": "188"}

FAULTS = """(selector, widest) => {
  const root = document.documentElement, table = document.querySelector(selector), faults = []
  const textsOf = cell => {
    const walker = document.createTreeWalker(cell, NodeFilter.SHOW_TEXT), found = []
    while (walker.nextNode()) if (walker.currentNode.data.trim()) found.push(walker.currentNode)
    return found
  }

  const [headings, ...rows] = [...table.querySelectorAll("tr")].map(row => [...row.cells])
  const columns = Object.entries(widest)
  for (const row of rows) columns.forEach(([, figure], at) => { if (figure) textsOf(row[at])[0].data = figure })
  for (const time of table.querySelectorAll("time")) time.textContent = "59 minutes ago"

  const names = [...table.querySelectorAll(".name")].map(name => name.getBoundingClientRect().width)
  if (Math.max(...names) < 64) faults.push("the names have no room")
  for (const box of [root, table]) if (box.scrollWidth > box.clientWidth) faults.push(`${box.tagName} scrolls`)
  columns.forEach(([heading, figure], at) => {
    if (headings[at].innerText.trim() != heading) faults.push(`${heading} is missing`)
    for (const cell of figure ? [headings[at], ...rows.map(row => row[at])] : [headings[at]]) {
      const [text] = textsOf(cell), range = document.createRange()
      range.selectNode(text)
      const [line, ...more] = range.getClientRects()
      let isWhole = line && !more.length && line.left >= 0 && line.right <= root.clientWidth
      for (let box = text.parentElement; isWhole && box != table.parentElement; box = box.parentElement) {
        const { left, right } = box.getBoundingClientRect()
        isWhole = left - 0.5 <= line.left && line.right <= right + 0.5
      }
      if (!isWhole) faults.push(`${text.data} is cut under ${heading}`)
    }
  })
  return [...new Set(faults)]
}"""


def faults_in(address, selector, widest):
    tab.send("Page.navigate", url=URL + address)
    tab.wait_for("Wolfeschlegel", time.monotonic() + 30)
    found = {}
    for width in WIDTHS:
        tab.send("Emulation.setDeviceMetricsOverride", width=width, height=800, deviceScaleFactor=1, mobile=False)
        for fault in tab.run(f"({FAULTS})({json.dumps(selector)}, {json.dumps(widest)})"):
            found.setdefault(f"{selector}: {fault}", []).append(width)
    return [f"{fault}, at {len(widths)} widths from {widths[0]} to {widths[-1]}" for fault, widths in found.items()]


with open("log", "w") as log, server(log), chromium() as tab:
    admin = signed_in("admin")
    shift = published(admin, [6] * 6, STEPS, title="Largest")
    players = [invited(admin, f"p{number}", name) for number, name in enumerate(NAMES)]
    for number, player in enumerate(players):
        for at, pallet in enumerate(GOODS):
            player.call("runs/place", id=shift, pallet=pallet, lane=at % 6 if number < 5 else at // 6)

    # A supervisor has the most links in the top bar.
    [reader] = (it for it in admin.call("people/list") if it["name"] == NAMES[0])
    admin.call("people/set_role", id=reader["id"], role="supervisor")
    tab.sign_in_as(players[0])
    faults = faults_in("/overall", ".overall", OVERALL)
    faults += faults_in(f"/shifts/{shift}/review?show=ranking", ".ranking", RANKING)
    assert not faults, "\n".join(faults)

#!/usr/bin/env python3
"""From 320 pixels up, every dot's callout is wholly in the window, and leaves its dot in sight."""
import json

from support.chromium import open_browser

# Points at every nth dot, and returns the callouts' words, each with what's wrong with it.
SWEEP = """async nth => {
  const chart = document.querySelector('.scatter svg'), page = document.documentElement
  const dots = [...chart.innerHTML.matchAll(/M([\\d.]+) ([\\d.]+)h0/g)].filter((_, i) => i % nth == 0)
  const { x, y, width, height } = chart.getBoundingClientRect()
  const size = () => `${page.scrollWidth} ${page.scrollHeight}`, before = size()
  const found = []
  for (const [, across, down] of dots) {
    const at = { clientX: x + across * width / 100, clientY: y + down * height / 100 }
    chart.dispatchEvent(new PointerEvent('pointermove', { ...at, bubbles: true }))
    await scheduler.yield()
    const words = document.querySelector('.callout p'), box = words.getBoundingClientRect()
    const faults = {
      'leaves the window': box.left < 0 || box.right > page.clientWidth,
      'spills its words': words.scrollWidth > words.clientWidth + 1,
      'changes the scroll bars': size() != before,
      'covers its dot': box.left < at.clientX && at.clientX < box.right
        && box.top < at.clientY && at.clientY < box.bottom,
    }
    found.push([words.innerText, Object.keys(faults).filter(it => faults[it])])
  }
  chart.dispatchEvent(new PointerEvent('pointerleave'))
  return found
}"""

NOTES = ["Structural damage", "you struck out 1", "you left out 1", "you looked further"]

wrong = []

# The page is made for windows of at least 320 pixels and 20 rem. Its layout changes at 832.
for text_size, widths in [(16, [320, 390, 500, 620, 660, 760, 832, 940, 1280]), (24, [480, 1248])]:
    with open_browser(text_size=text_size) as browser:
        # This gives car 755 a callout with every line that one can have.
        browser.visit("/cars/755")
        for label in ["Look further", "Leave out everywhere: car 1", "Strike out car 2"]:
            browser.click(label)
        browser.visit("/")

        for width in widths:
            browser.resize(width, 800)
            browser.draw()
            nth = 1 if width < 400 else 10
            found = browser.evaluate(f"({SWEEP})({nth})")
            if nth == 1:
                assert any(all(note in words for note in NOTES) for words, _ in found)
            faulty = [f"{json.dumps(words)} {' and '.join(faults)}" for words, faults in found if faults]
            if faulty:
                wrong.append(f"{width} wide, text of {text_size}: {len(faulty)} of {len(found)}, as {faulty[0]}")

assert not wrong, "\n".join(wrong)

#!/usr/bin/env python3
"""At any size of text, the middle of a dot strikes out its own car, and a phone's rows fit."""
import itertools

from support.chromium import open_browser, texts

# The number of the dot that a press at each dot's middle would reach.
REACHED = """[...document.querySelectorAll('.mark.disc')].map(dot => {
  const box = dot.getBoundingClientRect()
  return document.elementFromPoint(box.x + box.width / 2, box.y + box.height / 2).textContent
})"""

SPILLS = """[...document.querySelectorAll(':has(table), td, :has(.reason)')]
  .some(box => box.scrollWidth > box.clientWidth + 1)"""

wrong = []
for text_size in [12, 16, 20, 24, 32]:
    with open_browser("--force-prefers-reduced-motion", "--hide-scrollbars", text_size=text_size) as browser:
        # These have twelve comparisons each, some of them crowded.
        for car in [158, 1069, 1635]:
            browser.visit(f"/cars/{car}")

            # The page is made for windows of at least 320 pixels and 20 rem.
            narrowest = max(320, 20 * text_size)
            for width, axis in itertools.product([narrowest, 1280], ["By mileage", "By year"]):
                browser.resize(width, 3000)
                browser.click(axis)
                browser.wait_for(texts(".segmented [aria-pressed=true]"), [axis])
                if browser.evaluate(REACHED) != [str(number) for number in range(1, 13)]:
                    wrong.append(f"car {car}, {axis}, {width} wide, with text of {text_size}")

            browser.resize(narrowest, 3000)
            if browser.evaluate(SPILLS):
                wrong.append(f"car {car}'s rows spill, with text of {text_size}")

        browser.click("Leave out everywhere: car 1")
        browser.click("Leave out everywhere")
        browser.click("Your comparisons")
        browser.wait_for(texts("#singles .reason"), ["Left out singly"] * 2)
        if browser.evaluate(SPILLS):
            wrong.append(f"what's left out spills, with text of {text_size}")

        browser.visit("/cars/335")
        browser.click("Look further")
        browser.wait_for(texts("td .further"), ["Further away"] * 6)
        if browser.evaluate(SPILLS):
            wrong.append(f"the rows that are further away spill, with text of {text_size}")

assert not wrong, "\n".join(wrong)

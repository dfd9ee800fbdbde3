#!/usr/bin/env python3
"""The middle of a dot strikes out its own car, whatever size the buyer has set their text to."""
import tempfile

from support.chromium import Chromium, serve_site

# The number of the dot that a press at each dot's middle would reach.
REACHED = """[...document.querySelectorAll('.mark.disc')].map(dot => {
  const box = dot.getBoundingClientRect()
  return document.elementFromPoint(box.x + box.width / 2, box.y + box.height / 2).textContent
})"""

site = serve_site()
with tempfile.TemporaryDirectory(ignore_cleanup_errors=True) as profile:
    flags = ["--blink-settings=defaultFontSize=24", "--window-size=1280,2000"]
    with Chromium(site, profile, *flags) as browser:
        browser.open_car(158)
        reached = browser.evaluate(REACHED)
        assert reached == [str(number) for number in range(1, 13)], reached

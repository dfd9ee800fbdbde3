#!/usr/bin/env python3
"""However a buyer changes their strikes, the change outlasts a browser that's killed."""
import tempfile
import time

from support.chromium import Chromium, serve_site

STRUCK = "td .struck .index"

# Each kind of press, with the cars that are struck out after it.
PRESSES = [
    ("Strike out car 9", ["9"]),
    ("Strike car 3, at $9,961", ["3", "9"]),
    ("Restore car 9", ["3"]),
    ("Restore all", []),
]

site = serve_site()
with tempfile.TemporaryDirectory(ignore_cleanup_errors=True) as profile:
    before = []
    for label, after in PRESSES:
        with Chromium(site, profile) as browser:
            browser.open_car(1069)
            browser.expect_texts(STRUCK, before)
            browser.click(label)
            browser.expect_texts(STRUCK, after)
            time.sleep(3)
        before = after

    with Chromium(site, profile) as browser:
        browser.open_car(1069)

        # What a crash took comes back a moment after the page opens.
        time.sleep(3)
        browser.expect_texts(STRUCK, before)

#!/usr/bin/env python3
"""However a buyer changes their strikes or what's left out, the change outlasts a browser that's killed."""
import tempfile
import time

from support.chromium import Chromium, serve_site

# The rows that are struck out, and each reason why this car or one passed over is left out.
CHANGES = "td .struck .index, main .reason"
SINGLY = "Left out singly"
BY_REMARK = ["Left out by remark: Moving, must sell"] * 3

# Each kind of press, with the changes that show after it.
PRESSES = [
    (["Strike out car 9"], ["9"]),
    (["Strike car 3, at $9,961"], ["3", "9"]),
    (["Restore car 9"], ["3"]),
    (["Restore all"], []),
    (["Leave out everywhere: car 2"], [SINGLY]),
    (["Bring back 2021 Arlo Pip, 76,262 mi"], []),
    (["Your comparisons", "Moving, must sell92 listings"], BY_REMARK),
    (["Your comparisons", "Bring all back"], []),
]

site = serve_site()
with tempfile.TemporaryDirectory(ignore_cleanup_errors=True) as profile:
    before = []
    for labels, after in PRESSES:
        with Chromium(site, profile) as browser:
            browser.open_car(1069)
            browser.expect_texts(CHANGES, before)
            for label in labels:
                browser.click(label)
            browser.expect_texts(CHANGES, after)
            time.sleep(3)
        before = after

    with Chromium(site, profile) as browser:
        browser.open_car(1069)

        # What a crash took comes back a moment after the page opens.
        time.sleep(3)
        browser.expect_texts(CHANGES, before)

#!/usr/bin/env python3
"""However a buyer changes their strikes, what's left out or how far to look, it outlasts a browser that's killed."""
import time

from support.chromium import open_browser, texts

# The rows that are struck out, each reason why this car or one passed over is left out, and the
# marks of rows that are further away.
CHANGES = "td .struck .index, main .reason, td .further"
SINGLY = "Left out singly"
BY_REMARK = ["Left out by remark: Moving, must sell"] * 3

# Each kind of press, with the changes that show after it.
PRESSES = [
    (["Strike out car 9"], ["9"]),
    (["Strike car 3, at $9,961"], ["3", "9"]),
    (["Restore car 9"], ["3"]),
    (["Restore all"], []),
    (["Leave out everywhere: car 2"], [SINGLY]),
    (["Bring back 2021 Arlo Pip, 76,262 mi"], []),
    (["Your comparisons", "Moving, must sell92 listings"], BY_REMARK),
    (["Your comparisons", "Bring all back"], []),
]
FURTHER_PRESSES = [
    (["Look further"], ["Further away"] * 4),
    (["Stop looking further"], []),
]

for car, presses in [(1069, PRESSES), (123, FURTHER_PRESSES)]:
    with open_browser() as browser:
        browser.visit(f"/cars/{car}")
        browser.wait_for(texts(CHANGES), [])
        for labels, changes in presses:
            for label in labels:
                browser.click(label)
            browser.wait_for(texts(CHANGES), changes)
            time.sleep(3)

            browser.kill()
            browser.start()
            browser.visit(f"/cars/{car}")
            browser.wait_for(texts(CHANGES), changes)

        # What a crash took comes back a moment after the page opens, so an undone change could too.
        time.sleep(3)
        browser.wait_for(texts(CHANGES), [])

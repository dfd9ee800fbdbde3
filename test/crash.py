#!/usr/bin/env python3
"""A buyer's strikes outlast a browser that's killed."""
import tempfile
import time

from support.chromium import Chromium, serve_site

STRUCK = "td .struck .index"

site = serve_site()
with tempfile.TemporaryDirectory(ignore_cleanup_errors=True) as profile:
    with Chromium(site, profile) as browser:
        browser.open_car(1069)
        browser.click("Strike out car 9")
        browser.expect_texts(STRUCK, ["9"])
        time.sleep(3)

    with Chromium(site, profile) as browser:
        browser.open_car(1069)
        browser.expect_texts(STRUCK, ["9"])

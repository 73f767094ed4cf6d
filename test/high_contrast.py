#!/usr/bin/env python3
"""Checks, from pictures of the page, that forced colours hide nothing.

A page test can't do this, since it can't force colours, or read a picture.
"""
import json
import sys
import tempfile

from chromium import Browser, serve_site
from screens import after

FORCED = ["light", "dark"]


def set_colours(browser, forced):
    """`forced` is "light" or "dark", or None for the page's own colours."""
    features = {
        "prefers-reduced-motion": "reduce",
        "forced-colors": "active" if forced else "none",
        "prefers-color-scheme": forced or "light",
    }
    browser.call(
        "Emulation.setEmulatedMedia",
        features=[{"name": name, "value": value} for name, value in features.items()],
    )


def load_the_reader(browser):
    with open("test/high_contrast.js") as file:
        browser.run(file.read())


def picture(browser):
    """Takes one, and returns a script that reads it."""
    data = browser.call("Page.captureScreenshot", optimizeForSpeed=True)["data"]
    return f"await readPicture({json.dumps(data)})"


def misreadings(browser):
    right = {
        "trust": [5, 2, 0, 3, 1, 4],
        "bars": [8, 20, 7],
        "marks": [[12], [12], [12]],
        "towns": ["passed"] * 5 + ["here"] + ["ahead"] * 3,
    }
    for forced in FORCED:
        set_colours(browser, forced)
        after("third_encore", 30).open(browser)
        load_the_reader(browser)
        seen = browser.run(f"(async () => readMarks({picture(browser)}))()")
        for part in right:
            if seen[part] != right[part]:
                yield f"forced {forced}: a picture gives {part} as {seen[part]}, not {right[part]}"


def main():
    address = serve_site(seconds=400)
    with tempfile.TemporaryDirectory(ignore_cleanup_errors=True) as profile:
        with Browser(profile) as browser:
            browser.open_page(address)
            browser.call(
                "Emulation.setDeviceMetricsOverride",
                width=1280, height=900, deviceScaleFactor=1, mobile=False,
            )
            faults = [*misreadings(browser)]

    if faults:
        sys.exit("\n".join(faults))


main()

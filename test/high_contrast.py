#!/usr/bin/env python3
"""Checks, from pictures of the page, that neither its own colours nor forced ones hide anything.

A page test can't do this, since it can't force colours, or read a picture.
"""
import json
import sys
import tempfile

from chromium import Browser, serve_site
from screens import after, every_kind_of_screen

FORCED = ["light", "dark"]


def set_colours(browser, forced):
    """`forced` is "light" or "dark", or None for the page's own colours."""
    features = {
        "prefers-reduced-motion": "reduce",
        "forced-colors": "active" if forced else "none",
        "prefers-color-scheme": forced or "light",
    }
    browser.call(
        "Emulation.setEmulatedMedia",
        features=[{"name": name, "value": value} for name, value in features.items()],
    )


def load_the_reader(browser):
    with open("test/high_contrast.js") as file:
        browser.run(file.read())


def picture(browser, **options):
    """Takes one, and returns a script that reads it."""
    data = browser.call("Page.captureScreenshot", **options)["data"]
    return f"await readPicture({json.dumps(data)})"


def misreadings(browser):
    right = {
        "trust": [5, 2, 0, 3, 1, 4],
        "bars": [8, 20, 7],
        "marks": [[12], [12], [12]],
        "towns": ["passed"] * 5 + ["here"] + ["ahead"] * 3,
    }
    for forced in FORCED:
        set_colours(browser, forced)
        after("third_encore", 30).open(browser)
        load_the_reader(browser)
        seen = browser.run(f"(async () => readMarks({picture(browser)}))()")
        for part in right:
            if seen[part] != right[part]:
                yield f"forced {forced}: a picture gives {part} as {seen[part]}, not {right[part]}"


def strength(browser, cue, forced):
    """How much a cue changes the picture, as a ratio of contrast."""
    set_colours(browser, forced)
    clip = browser.run(f"around({cue}.element)")
    pictures = []
    for _ in range(2):
        pictures.append(picture(browser, clip=clip))
        browser.run(f"toggle({cue})")
    arguments = ", ".join([*pictures, json.dumps(clip)])
    return browser.run(f"(async () => greatestContrast({arguments}))()")


def lost_cues(browser):
    """Whatever shows without words in the page's own colours has to show clearly in forced ones."""
    tried = set()
    for screen in every_kind_of_screen(browser):
        load_the_reader(browser)
        for name in sorted({*browser.run("Object.keys(window.cues = findCues())")} - tried):
            cue = f"cues[{json.dumps(name)}]"
            if strength(browser, cue, None) < 1.1:
                continue
            tried.add(name)
            for forced in FORCED:
                if strength(browser, cue, forced) < 3:
                    yield f"forced {forced}: {name} doesn't show ({screen})"

    assert tried, "No cue was found."


def faint_labels(browser):
    """A button's label has to stand out in the page's own colours too."""
    tried = set()
    for screen in every_kind_of_screen(browser):
        load_the_reader(browser)
        for name in sorted({*browser.run("Object.keys(window.cues = findLabels())")} - tried):
            tried.add(name)
            if strength(browser, f"cues[{json.dumps(name)}]", None) < 3:
                yield f"the label of {name} doesn't show ({screen})"


def main():
    address = serve_site(seconds=400)
    with tempfile.TemporaryDirectory(ignore_cleanup_errors=True) as profile:
        with Browser(profile) as browser:
            browser.open_page(address)
            browser.call(
                "Emulation.setDeviceMetricsOverride",
                width=1280, height=900, deviceScaleFactor=1, mobile=False,
            )
            faults = [*misreadings(browser), *lost_cues(browser), *faint_labels(browser)]

    if faults:
        sys.exit("\n".join(faults))


main()

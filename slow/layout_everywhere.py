#!/usr/bin/env python3
"""Makes test/layout.py's check at many more sizes, and after every press of some whole seasons.

Run it from the project's top: stet build && SITE=site/tmp/site slow/layout_everywhere.py
"""
import json
import random
import sys

sys.path.insert(0, "test")
from layout import check, sizes
from screens import Screen, every_kind_of_screen

NOTES = ["Troupe", "Bonds", "Logbook", "Programme"]
EDITIONS = ["third", "third", "second", "first"]


def random_seasons(browser):
    for seed in range(8):
        rng = random.Random(seed)
        save = json.dumps({"edition": EDITIONS[seed % 4], "seed": seed})
        Screen("", save).open(browser)

        # In every other season one performer gets all the powers, which makes the longest rows.
        heir = "[aria-label=Renata]" if seed % 2 else "button"
        while True:
            browser.click(rng.choice(NOTES))
            for picks in [
                "[role=tab]",
                ":is(.powers, .sayings, .rehearsable, [aria-label=Guests]) button",
                f"[aria-label=Heirs] {heir}, [aria-label=Guests] [aria-pressed=false]",
            ]:
                press(browser, rng, picks)
            yield f"seed {seed}, " + browser.run("document.querySelector('h2').textContent")
            if browser.run("!!document.querySelector('.fate')"):
                break
            press(browser, rng, ".plan button, .actions button")


def press(browser, rng, selector):
    """Presses one of the story's buttons that match, if there are any."""
    buttons = f"[...document.querySelectorAll({json.dumps(f'.story :is({selector}):enabled')})]"
    if count := browser.run(f"{buttons}.length"):
        browser.run(f"{buttons}[{rng.randrange(count)}].click()")


widths = [*range(320, 620, 10), *range(620, 1500, 40), 1920]
check(every_kind_of_screen, sizes(widths, [16, 20, 24]), seconds=1800)
check(random_seasons, sizes([320, 390], [16, 24]), seconds=1800)

#!/usr/bin/env python3
"""Kills a real Chromium just after a move, and checks that the move is there when it starts again.

A page test can't do this, since its browser never dies.
"""
import json
import tempfile
import time

from chromium import Browser, serve_site

# Long enough for the page to reach the disk, and too short for Chromium to write localStorage.
SECONDS_BEFORE_THE_KILL = 3

# The page left this before there were editions, just before the first gift.
OLD_SAVE = (
    '{"seed":359800,"moves":[{"order":"first"},"carry_on",{"order":"first"},"carry_on",'
    '{"spend":{"visit":"bruno"}}]}'
)


def outlasts_a_kill(address, old_save, labels, words):
    with tempfile.TemporaryDirectory(ignore_cleanup_errors=True) as profile:
        if old_save:
            with Browser(profile) as browser:
                browser.open_page(address)
                browser.run(f"localStorage.setItem('season', {json.dumps(old_save)})")
                browser.quit()

        with Browser(profile) as browser:
            browser.open_page(address)
            browser.click(*labels)
            browser.expect(words)
            time.sleep(SECONDS_BEFORE_THE_KILL)

        # Twice, since opening the page mustn't undo what it then puts back.
        for _ in range(2):
            with Browser(profile) as browser:
                browser.open_page(address)
                browser.expect(words)


def main():
    address = serve_site(seconds=180)
    for old_save, labels, words in [
        (OLD_SAVE, ["Purse", "Odile", "Give the purse to Odile"], "Odile has the purse"),
        (OLD_SAVE, ["Start over", "Abandon it", "Do nothing"], "Nothing is agreed"),
        (OLD_SAVE, ["Undo", "Undo"], "Yours to order"),
        (None, ["Begin the last tour", "Do nothing"], "Nothing is agreed"),
    ]:
        outlasts_a_kill(address, old_save, labels, words)


main()

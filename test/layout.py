#!/usr/bin/env python3
"""Checks that no number or label is cut off or runs into another, on each kind of screen.

A page test can't do this, since it can't set the browser's font size, or measure a line of text.
"""
import sys
import tempfile

from chromium import Browser, serve_site
from screens import every_kind_of_screen

WIDTHS = [320, 360, 390, 430, 480, 560, 561, 640, 768, 900, 901, 1024, 1280, 1440]

# Past each of these widths, in em, the page puts more side by side, so it's tightest just there.
BREAKPOINTS = [28, 35, 56.25]


def sizes(widths, font_sizes):
    return [
        (width, font)
        for font in font_sizes
        for width in sorted({*widths, *(int(em * font) + 1 for em in BREAKPOINTS)})
        if font == 16 or width >= 390
    ]


def faults_of(browser, sizes):
    """Maps each fault of the screen that's open to the sizes at which it shows."""
    with open("test/layout.js") as file:
        browser.run(file.read())

    found = {}
    for width, font in sizes:
        # A phone has larger controls, and a window has a scroll bar.
        for is_phone in [False, True] if width <= 480 else [False]:
            browser.call("Page.setFontSizes", fontSizes={"standard": font})
            browser.call("Emulation.setTouchEmulationEnabled", enabled=is_phone)
            browser.run(f"document.documentElement.style.scrollbarWidth = '{'none' * is_phone}'")
            browser.call(
                "Emulation.setDeviceMetricsOverride",
                width=width, height=700, deviceScaleFactor=1, mobile=False,
            )
            browser.wait_for(
                f"innerWidth == {width} && matchMedia('(width: {width / font}em)').matches"
                f" && matchMedia('(pointer: coarse)').matches == {str(is_phone).lower()}",
                "The browser didn't take the size.",
            )
            size = f"{width}{' with touch' * is_phone} at font {font}"
            for fault in browser.run("layoutFaults()"):
                found.setdefault(fault, {})[size] = True

    return found


def check(screens, sizes, seconds):
    """`screens` takes the browser to one screen after another, and yields their names."""
    address = serve_site(seconds)
    count = 0
    with tempfile.TemporaryDirectory(ignore_cleanup_errors=True) as profile:
        with Browser(profile) as browser:
            browser.open_page(address)
            still = [{"name": "prefers-reduced-motion", "value": "reduce"}]
            browser.call("Emulation.setEmulatedMedia", features=still)
            for name in screens(browser):
                for fault, where in faults_of(browser, sizes).items():
                    print(f"{name}: {fault} ({', '.join(where)})", flush=True)
                    count += 1

    if count:
        sys.exit(f"{count} faults.")


if __name__ == "__main__":
    check(every_kind_of_screen, sizes(WIDTHS, [16, 24]), seconds=400)

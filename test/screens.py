"""Ways to get a real Chromium to each kind of screen."""
import dataclasses
import json


@dataclasses.dataclass
class Screen:
    name: str
    save: str = ""
    labels: tuple = ()  # The buttons to press.
    is_storage_full: bool = False

    def open(self, browser):
        browser.call("Storage.clearDataForOrigin", origin=browser.run("origin"), storageTypes="all")
        if self.save:
            browser.run(f"localStorage.season = {json.dumps(self.save)}")
        browser.run("window.isStale = true; location.reload()")
        browser.wait_for("!window.isStale && !!document.querySelector('main')", "No page.")
        if self.is_storage_full:
            browser.run("Storage.prototype.setItem = () => { throw new DOMException('Full') }")
        browser.click(*self.labels)


def golden(season):
    with open(f"site/src/story/golden/{season}.json") as file:
        return json.load(file)


def after(season, moves, *labels, **options):
    """The screen after so many moves of a pinned season, once these buttons have been pressed."""
    whole = golden(season)
    save = json.dumps({**whole, "moves": whole["moves"][:moves]})
    return Screen(", ".join([f"{season} after {moves} moves", *labels]), save, labels, **options)


KINDS = [
    Screen("the first screen, with a save that can't be read", "?"),
    after("third_encore", 0),
    after("third_encore", 0, "How to play"),
    after("third_encore", 0, "Start over"),
    after("third_encore", 0, "Do nothing", is_storage_full=True),
    after("third_encore", 4, "Bruno", "Renata"),
    after("third_encore", 5, "Safety", "Renata"),
    after("third_encore", 30),  # There's a plea to make.
    after("third_encore", 31, "Bonds"),
    after("third_encore", 48, "Generosity: Let the children in free."),
    after("third_encore", 50, "Pause", "Logbook"),
    after("third_encore", 53),
    after("third_encore", 53, "Play another season"),
    after("third_rehearsed", 15),  # You're asked for your consent.
    after("third_rehearsed", 33, "Rehearsal", "Have the elephant give the children rides"),
    after("third_rehearsed", 38),  # A stamp is beside a long word.
    after("third_rehearsed", 52, "Tent", "Zofia"),
    after("third_rehearsed", 55, "Pause", "Programme"),
    after("second_muddle", 36, "Programme"),
]


def every_kind_of_screen(browser):
    for screen in KINDS:
        screen.open(browser)
        yield screen.name

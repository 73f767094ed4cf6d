import test_tabs { BrowserTab, css, open_tab, wait }
import ../driving { gauges, idle_through, open_saved, reach_farewell, saved_journal, take_seat }
import ../rules/cast { Performer, Power }
import ../rules/edition { Edition }
import ../story/finale
import ../story/journal { Journal }
import ../story/players { play_through }
import ../story/saves { at_last_word, golden }

with test_tabs

// Goes back to the encore's last word, says this one, and watches the show with the programme
// open.
fn watch(word: Str, edition: Edition) -> BrowserTab {
  tab = open_saved(Journal { ..at_last_word(golden(:third_encore)), edition })
  for target in [word, "Say it, and take your seat", "Programme"] { tab.click(target) }
  for _ in 0..4 { tab.click("Applaud") }
  tab
}

test "a triumph in which every act carried its first plan earns an encore" {
  tab = watch("Caution: Check every knot twice.", :third)
  expect tab.texts(css(".played b")) == finale.acts.map(act => "Carried: {act.plan(:first).label}.")
  expect gauges(tab) == "13 20 19"
  expect tab.texts(css("h2")) == ["Encore! Encore!"]
  expect tab.has_text(css(".story .prose"), "The house won't go home.")
  expect tab.attribute(css(".show"), "data-sight") == "fireworks" and tab.count(css(".burst")) == 5
}

test "a triumph with a deadlock in it earns none" {
  tab = watch("Daring: Go higher than I did.", :third)
  expect tab.texts(css("[data-act=three] .played b")) == ["Nothing was agreed."]
  expect gauges(tab) == "13 19 15"
  expect tab.texts(css("h2")) == ["The greatest show you never ran"]
  expect tab.attribute(css(".show"), "data-sight") == "elephant"
}

test "the same moves in the second edition are a plain triumph, with no word of an encore" {
  tab = watch("Caution: Check every knot twice.", :second)
  expect gauges(tab) == "13 20 19"
  expect tab.texts(css("h2")) == ["The greatest show you never ran"]
  expect tab.count(css(".listing")) == 12 and not tab.screen().lower_ascii().contains("encore")
}

test "the ending counts the acts that were agreed, and the gauges that reached the goal" {
  tab = open_saved(Journal { ..play_through(3, :thoughtful, edition: :second), edition: :third })
  expect gauges(tab) == "15 19 17"
  expect tab.texts(css("h2")) == ["The greatest show you never ran"]
  expect tab.texts(css(".score"))
    == ["Without you, they agreed on 3 of 4 acts. You left 3 of the 3 gauges at 12 or more."]
  tab.click("Logbook")
  expect tab.texts(css(".logbook ul:first-of-type li"))
      .count(entry => entry.ends_with("Nothing was agreed."))
    == 1
}

test "an idle season folds, and those who got nothing leave unless they trust you" {
  tab = idle_through(Power.all.map(power => (power, Performer.kit)))
  take_seat(tab)
  wait(3m)
  expect tab.has_text(css(".score"), "You left 0 of the 3 gauges")
  expect tab.has_text(css(".fate:nth-child(1)"), "signs with Grandioso")
  expect tab.has_text(css(".fate:nth-child(4)"), "gets a ten-minute routine out of it")
}

test "a season that's left to the troupe folds with all eight powers held, and another can begin" {
  tab = reach_farewell()
  take_seat(tab)
  wait(4 * 30.1s)
  expect tab.texts(css("h2")) == ["The last fold of the canvas"]
  expect tab.count(css(".fate .token")) == 8
  for target in ["Play another season", "Begin a new season"] { tab.click(target) }
  expect gauges(tab) == "8 6 7"
}

test "a click that comes just too late for Applaud leaves the ending, the save and Undo" {
  tab = open_saved(golden(:in_act_four))
  tab.resize(1440, 900)
  tab.hover("Applaud")
  if each(true, false) {
    wait(30.1s)
  } else {
    tab.click("Applaud")
    wait(650ms)
  }

  tab.pointer_down()
  tab.pointer_up()

  // Which button has come under the pointer depends on the fonts.
  if tab.is_visible("Cancel") { tab.click("Cancel") }
  for _ in 0..2 {
    expect tab.texts(css("h2")) == ["The last fold of the canvas"]
    expect gauges(tab) == "6 18 6"
    tab.reload()
  }

  tab.click("Undo")
  expect tab.has_text(css("h2"), "One last word") and gauges(tab) == "3 19 4"
}

test "another season begins only after a yes, to a question that says what will be lost" {
  tab = open_saved(golden(:third_encore))
  before = (tab.screen(), saved_journal(tab))
  tab.click("Play another season")
  expect tab.has_text(css("dialog"), "This season will be forgotten")
  if each(true, false) { tab.click("Cancel") } else { tab.press("escape") }
  expect (tab.screen(), saved_journal(tab)) == before and tab.is_enabled("Undo")

  for target in ["Play another season", "Begin a new season"] { tab.click(target) }
  expect tab.texts(css("[aria-current]")) == ["Little Tumbling"]
  expect gauges(tab) == "8 6 7"
  expect saved_journal(tab).edition == :third and saved_journal(tab).moves.is_empty()
}

test "a yes to another season is dropped if a second tab has pressed Undo meanwhile" {
  first = open_saved(golden(:third_encore))
  second = open_tab("/")
  first.click("Play another season")
  second.click("Undo")
  undone = saved_journal(second)
  wait(1s)
  first.click("Begin a new season")
  wait(1s)
  for tab in [first, second] {
    expect tab.has_text(css("h2"), "One last word")
    expect gauges(tab) == "12 20 12" and saved_journal(tab) == undone
  }
}

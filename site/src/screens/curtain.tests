import test_tabs { BrowserTab, css, open_tab, wait }
import ../driving {
  gauges, give, idle_through, open_saved, reach_farewell, saved_journal, take_seat, watch_the_show,
}
import ../rules/cast { Aim, Performer, Power }
import ../rules/edition { Edition }
import ../story/finale
import ../story/journal { Journal }
import ../story/players { play_through }
import ../story/saves { at_last_word, first_moves, golden }

with test_tabs

// Goes back to the encore's last word, says this one, and watches the show with the programme
// open.
fn watch(last_word: Aim, edition: Edition) -> BrowserTab {
  tab = open_saved(Journal { ..at_last_word(golden(:third_encore)), edition })
  tab.click("Programme")
  watch_the_show(tab, last_word)
  tab
}

test "a triumph in which every act carried its first plan earns an encore" {
  tab = watch(:caution, :third)
  expect tab.texts(css(".played b")) == finale.acts.map(act => "Carried: {act.plan(:first).label}.")
  expect gauges(tab) == "13 20 19"
  expect tab.texts(css("h2")) == ["Encore! Encore!"]
  expect tab.has_text(css(".story .prose"), "The house won't go home.")
  expect tab.attribute(css(".show"), "data-sight") == "fireworks" and tab.count(css(".burst")) == 5
}

test "a triumph with a deadlock in it earns none" {
  tab = watch(:daring, :third)
  expect tab.texts(css("[data-act=three] .played b")) == ["Nothing was agreed."]
  expect gauges(tab) == "13 19 15"
  expect tab.texts(css("h2")) == ["The greatest show you never ran"]
  expect tab.attribute(css(".show"), "data-sight") == "elephant"
}

test "another heir for the last gift can cost an act, and with it the encore" {
  tab = open_saved(first_moves(golden(:third_encore), 47))
  give(tab, :purse, :zofia)
  watch_the_show(tab, :caution)
  tab.click("Programme")
  var results = finale.acts.map(act => "Carried: {act.plan(:first).label}.")
  results[1] = "Nothing was agreed."
  expect tab.texts(css(".played b")) == results and gauges(tab) == "12 20 17"
  expect tab.texts(css("h2")) == ["The greatest show you never ran"]
}

test "the same moves in the second edition are a plain triumph, with no word of an encore" {
  tab = watch(:caution, :second)
  expect gauges(tab) == "13 20 19"
  expect tab.texts(css("h2")) == ["The greatest show you never ran"]
  expect tab.count(css(".listing")) == 12 and not tab.screen().lower_ascii().contains("encore")
}

test "after an undo, another last word leads to another ending" {
  tab = open_saved(at_last_word(golden(:in_act_four)))
  watch_the_show(tab, :tradition)
  expect tab.texts(css("h2")) == ["The show goes on"] and gauges(tab) == "8 19 7"
  tab.click("Undo")
  watch_the_show(tab, :caution)
  expect tab.texts(css("h2")) == ["Rich in everything but money"] and gauges(tab) == "4 17 7"
}

test "a circus that's short of renown alone is one that nobody has heard of" {
  tab = open_saved(golden(:unheard_of))
  watch_the_show(tab, :daring)
  expect tab.texts(css("h2")) == ["The best circus nobody has heard of"] and gauges(tab) == "7 6 9"
}

test "a circus that's short of spirits alone is a going concern" {
  tab = open_saved(golden(:muddle))
  expect tab.texts(css("h2")) == ["A going concern"] and gauges(tab) == "10 20 2"
}

test "the ending counts the acts that were agreed, and the gauges that reached the goal" {
  tab = open_saved(Journal { ..play_through(3, :thoughtful, edition: :second), edition: :third })
  expect gauges(tab) == "15 19 17"
  expect tab.texts(css("h2")) == ["The greatest show you never ran"]
  expect tab.texts(css(".score"))
    == ["Without you, they agreed on 3 of 4 acts. You left 3 of the 3 gauges at 12 or more."]
  tab.click("Logbook")
  expect tab.texts(css(".logbook ul:first-of-type li"))
      .count(entry => entry.ends_with("Nothing was agreed."))
    == 1
}

test "an idle season folds, and those who got nothing leave unless they trust you" {
  tab = idle_through(Power.all.map(power => (power, Performer.kit)))
  take_seat(tab)
  wait(3m)
  expect tab.has_text(css(".score"), "You left 0 of the 3 gauges")
  expect tab.has_text(css(".fate:nth-child(1)"), "signs with Grandioso")
  expect tab.has_text(css(".fate:nth-child(4)"), "gets a ten-minute routine out of it")
}

test "a season that's left to the troupe folds with all eight powers held, and another can begin" {
  tab = reach_farewell()
  take_seat(tab)
  wait(4 * 30.1s)
  expect tab.texts(css("h2")) == ["The last fold of the canvas"]
  expect tab.count(css(".fate .token")) == 8
  for target in ["Play another season", "Begin a new season"] { tab.click(target) }
  expect gauges(tab) == "8 6 7"
}

test "a click that comes just too late for Applaud leaves the ending, the save and Undo" {
  tab = open_saved(golden(:in_act_four))
  tab.resize(1440, 900)
  tab.hover("Applaud")
  if each(true, false) {
    wait(30.1s)
  } else {
    tab.click("Applaud")
    wait(650ms)
  }

  tab.pointer_down()
  tab.pointer_up()

  // Which button has come under the pointer depends on the fonts.
  if tab.is_visible("Cancel") { tab.click("Cancel") }
  for _ in 0..2 {
    expect tab.texts(css("h2")) == ["The last fold of the canvas"]
    expect gauges(tab) == "6 18 6"
    tab.reload()
  }

  tab.click("Undo")
  expect tab.has_text(css("h2"), "One last word") and gauges(tab) == "3 19 4"
}

test "another season begins only after a yes, to a question that says what will be lost" {
  tab = open_saved(golden(:third_encore))
  before = (tab.screen(), saved_journal(tab))
  tab.click("Play another season")
  expect tab.has_text(css("dialog"), "This season will be forgotten")
  if each(true, false) { tab.click("Cancel") } else { tab.press("escape") }
  expect (tab.screen(), saved_journal(tab)) == before and tab.is_enabled("Undo")

  for target in ["Play another season", "Begin a new season"] { tab.click(target) }
  expect tab.texts(css("[aria-current]")) == ["Little Tumbling"]
  expect gauges(tab) == "8 6 7"
  expect saved_journal(tab).edition == :third and saved_journal(tab).moves.is_empty()
}

test "a yes to another season is dropped if a second tab has pressed Undo meanwhile" {
  first = open_saved(golden(:third_encore))
  second = open_tab("/")
  first.click("Play another season")
  second.click("Undo")
  undone = saved_journal(second)
  wait(1s)
  first.click("Begin a new season")
  wait(1s)
  for tab in [first, second] {
    expect tab.has_text(css("h2"), "One last word")
    expect gauges(tab) == "12 20 12" and saved_journal(tab) == undone
  }
}

import test_tabs { BrowserTab, css, wait }
import ../driving {
  click_through, idle_through, open_saved, pick_last_word, reach_farewell, saved_journal, take_seat,
  text_of,
}
import ../rules/cast { Aim, Performer, Power }
import ../story/endings { parting_words }
import ../story/players { play_through }
import ../story/saves { golden, in_act, steps_of }

with test_tabs

test "the final show offers no choices, and plays to the end by itself" {
  tab = reach_farewell()
  expect tab.is_disabled("Choose your words")
  take_seat(tab)
  for act in [
    "one: The doors",
    "two: The grand entry",
    "three: The high trapeze",
    "four: The teeterboard",
  ] {
    expect tab.texts(css("h2")) == ["Act {act}"]
    expect tab.texts(css(".story button")) == ["Pause", "Applaud"]
    expect (tab.count(css("[data-sight=dark]")) == 1) == tab.is_visible("Nothing is agreed")
    wait(30.1s)
  }

  expect tab.is_visible("Play another season")
}

test "a last word that was only picked is forgotten when another tab changes the save" {
  tab = open_saved(golden(:souring))
  pick_last_word(tab, :daring)
  expect tab.is_visible("Say it, and take your seat")
  tab.store(:unsent, "season", text_of(golden(:penniless)))
  wait(1s)
  expect tab.is_disabled("Choose your words")
}

test "the show waits while it's paused, or while you're in another tab" {
  tab = reach_farewell()
  take_seat(tab)
  tab.click("Pause")
  tab.click("Applaud")
  wait(2m)
  expect tab.texts(css("h2")) == ["Act two: The grand entry"]
  tab.click("Play")
  tab.hide()
  wait(2m)
  tab.show()
  expect tab.texts(css("h2")) == ["Act two: The grand entry"]
  wait(31s)
  expect tab.texts(css("h2")) == ["Act three: The high trapeze"]
}

test "the show waits while you read How to play" {
  tab = reach_farewell()
  take_seat(tab)
  tab.click("How to play")
  wait(3m)
  tab.click("Back to the circus")
  expect tab.texts(css("h2")) == ["Act one: The doors"]
}

// The buttons are read from the page, so that a dialog that's added to the masthead is tried too.
test "an act gets its thirty seconds in view, whatever is opened over it and whenever" {
  tab = open_saved(in_act(play_through(3, :careless), :one))
  tools = tab.texts(css(".masthead button")).filter(tool => tool != "Undo")  // It opens nothing.
  watched = each(0s, 12s, 28s)
  wait(watched)
  for tool in tools {
    tab.click(tool)
    expect tab.count(css("dialog[open]")) == 1
    wait(2m)
    tab.press("escape")
  }

  wait(29s - watched)
  expect tools.size >= 2 and tab.texts(css("h2")) == ["Act one: The doors"]
  wait(2s)
  expect tab.texts(css("h2")) == ["Act two: The grand entry"]
}

// Plays the season that has just begun, as far as the first act of its final show.
fn play_to_the_show(tab: BrowserTab) {
  journal = saved_journal(tab)
  whole = play_through(journal.seed, :careless, edition: journal.edition)
  for step in steps_of(in_act(whole, :one)) { click_through(tab, step) }
}

test "pausing one season's show doesn't stop the next one from playing" {
  set_time_limit(120s)
  tab = reach_farewell()
  take_seat(tab)
  tab.click("Pause")
  for _ in 0..4 { tab.click("Applaud") }
  for target in ["Play another season", "Begin a new season"] { tab.click(target) }
  play_to_the_show(tab)
  wait(31s)
  expect tab.texts(css("h2")) == ["Act two: The grand entry"]
}

test "however a paused show was left, the next season's is as it would be in a fresh tab" {
  set_time_limit(120s)
  acts_left = each(3, 0)
  tab = open_saved(in_act(play_through(3, :careless), :one))
  tab.click("Pause")
  for _ in acts_left..3 { tab.click("Applaud") }
  if each(true, false) {
    for target in ["Start over", "Abandon it"] { tab.click(target) }
  } else {
    tab.store(:unsent, "season", `{"seed":4}`)
  }

  play_to_the_show(tab)
  shown = tab.screen()
  tab.reload()
  expect tab.screen() == shown
}

test "the ring shows the act that was agreed on" {
  tab = open_saved(in_act(play_through(4, :thoughtful), :two))
  for (plan, sight) in [
    ("Bring the parade in", "elephant"),
    ("Put every hand on the rope", "trapeze"),
    ("Send your top hat up", "flying_hat"),
  ] {
    expect tab.has_text(css("[data-stamp=carried] h3"), plan)
    expect tab.attribute(css(".show"), "data-sight") == sight
    tab.click("Applaud")
  }
}

test "each parting word is the one that's remembered, in every act" {
  aim = each(Aim.daring, Aim.caution, Aim.thrift, Aim.generosity, Aim.tradition, Aim.novelty)
  tab = idle_through(Power.all.map(power => (power, Performer.kit)))
  take_seat(tab, last_word: aim)
  for _ in 0..4 {
    expect tab.texts(css(".kicker")) == ["Row C · You told them: “{parting_words(aim)}”"]
    tab.click("Applaud")
  }
}

test "an act says which plan was left out for want of cash, and only then" {
  poor = idle_through(Power.all.map(power => (power, Performer.kit)))
  take_seat(poor)
  for left_out in [
    "“Roll up the walls and let them all see” can't be paid for, so it's left out.",
    "",
    "",
  ] {
    expect poor.texts(css(".unpaid")).join(" ") == left_out
    poor.click("Applaud")
  }

  // The goose has earned the one coin that the elephant's rides cost.
  expect poor.count(css(".unpaid")) == 0 and poor.has_text(css(".motion"), "the children rides")
}

test "the first act's deadlock counts no heads, since one person may hold everything" {
  tab = idle_through(Power.all.map(power => (power, Performer.kit)))
  take_seat(tab)
  expect tab.texts(css(".result .prose")) == [
    "The doors are opened, shut, and opened again. The show starts late, and half the house hasn't paid.",
  ]
}

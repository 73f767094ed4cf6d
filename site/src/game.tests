import test_tabs { TabStorageArea, css, open_tab, role, wait }
import ./driving {
  every_kind_of_screen, gauges, open_saved, reach_first_evening, reach_first_handover,
  saved_journal, text_of,
}
import ./story/players { play_through }

with test_tabs

test "a gift made in one tab ends the half-made choice in another" {
  first = reach_first_handover()
  second = open_tab("/")
  for target in [role(:button, "Tent"), "Pim"] { second.click(target) }
  expect second.is_visible("Give the tent to Pim") and second.count(css(".balloon.lit")) == 1

  // A pointer that stayed here would come to rest on a plan, and light its balloons.
  second.hover(css("h1"))
  for target in [role(:button, "Tent"), "Kit", "Give the tent to Kit"] { first.click(target) }
  wait(1s)
  expect not second.is_visible("Give the tent to Pim")
  expect second.count(css(".balloon.lit")) == 0
  expect second.count(css("[data-who=kit] .token")) == 1
}

test "a half-made choice stands when another tab writes the same save" {
  tab = reach_first_evening()
  tab.click("Kit")
  tab.store(:unsent, "season", "{text_of(saved_journal(tab))} ")
  wait(1s)
  expect tab.is_visible("Spend the evening with Kit")
}

test "starting over asks first" {
  tab = reach_first_evening()
  tab.click("Start over")
  tab.click("Cancel")
  expect gauges(tab) == "4 9 10"
  tab.click("Start over")
  tab.click("Abandon it")
  expect gauges(tab) == "8 6 7"
}

test "on any screen, starting over asks first, and begins a season only after a yes" {
  set_time_limit(120s)
  for screen in every_kind_of_screen() {
    tab = open_saved(screen.journal)
    before = tab.stored(:unsent, "season")
    for target in ["Start over", "Cancel"] { tab.click(target) }
    expect tab.stored(:unsent, "season") == before
    for target in ["Start over", "Abandon it"] { tab.click(target) }
    fresh = saved_journal(tab)
    expect fresh.moves.is_empty() and fresh.seed != screen.journal.seed
    tab.close()
  }
}

test "starting over works when the browser won't save, or the save can't be read" {
  tab = reach_first_handover()
  if each(true, false) { tab.set_storage_full(true) } else { tab.store(:unsent, "season", "?") }
  for target in ["Start over", "Abandon it"] { tab.click(target) }
  expect gauges(tab) == "8 6 7"
  tab.click("Do nothing")
  expect tab.is_visible("Nothing is agreed")
}

test "a season has the new edition, however it's begun" {
  area = each(TabStorageArea.unsent, TabStorageArea.local)
  finished = text_of(play_through(3, :careless, edition: :first))
  ways: List<(Text?, List<Text>)> = [
    (none, ["Begin the last tour"]),
    ("?", ["Begin the last tour"]),
    (`{"seed":1}`, ["Start over", "Abandon it"]),
    (`{"seed":1,"moves":["keep_quiet"]}`, ["Start over", "Abandon it"]),
    (finished, ["Play another season", "Begin a new season"]),
  ]
  for at, (save, targets) in ways {
    tab = open_tab("/", browser: "browser {at}")
    tab.store(area, "season", save)
    tab.reload()
    for target in targets { tab.click(target) }
    expect saved_journal(tab).edition == :third and saved_journal(tab).moves.is_empty()
    tab.close()
  }
}

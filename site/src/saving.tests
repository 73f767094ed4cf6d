import test_tabs { TabStorageArea, css, open_tab, role, wait }
import ./driving {
  click_through, every_kind_of_screen, gauges, give, open_saved, reach_farewell,
  reach_first_handover, reach_first_town, take_seat, text_of,
}
import ./story/players { play_through }
import ./story/saves { first_moves }

with test_tabs

test "a reload doesn't take a gift back" {
  tab = reach_first_handover()
  for target in [role(:button, "Tent"), "Kit", "Give the tent to Kit"] { tab.click(target) }
  before = tab.screen()
  tab.reload()
  expect tab.screen() == before and before.contains("Kit holds Tent.")
}

test "the game can be played when the browser won't save it" {
  tab = open_tab("/")
  tab.set_storage_full(true)
  for target in ["Begin the last tour", "Do nothing", "Carry on"] { tab.click(target) }
  expect tab.texts(css("h2")) == ["They want to see it again"]
}

test "a season goes on when the browser stops saving it, and is saved whole once it can be" {
  tab = reach_first_handover()
  tab.set_storage_full(true)
  give(tab, :tent, :kit)
  tab.click("Order: Move on, and leave them the field")
  expect tab.count(css("[data-who=kit] .token")) == 1 and tab.texts(css(".stamp")) == ["Carried"]

  tab.set_storage_full(false)
  tab.click("Carry on")
  tab.reload()
  expect tab.count(css("[data-who=kit] .token")) == 1
    and tab.texts(css("h2")) == ["The bridge is out"]
}

// What another tab has saved: a season that has reached its third town.
fn other_season() -> Text { text_of(first_moves(play_through(7, :careless), 16)) }

const lost_save_notice = "Your saved season can't be read, so the tour will have to begin again."

test "a save that's damaged, or of an unknown edition, is owned up to, and is kept afterwards" {
  area = each(TabStorageArea.unsent, TabStorageArea.local)
  whole = other_season()
  damaged = [1, whole.size / 2, whole.size - 1].map(size => Text(whole.first_bytes(size))) + [
    whole.replace("seed", "reed"),
    whole.replace("carry_on", "juggle"),
    whole.replace("carry_on", "consent"),
    whole.replace(`"edition":"third"`, `"edition":"ninth"`),
    `{"seed":1,"moves":["consent"]}`,
  ]
  for at, text in damaged {
    tab = open_tab("/", browser: "browser {at}")
    expect not tab.is_visible(lost_save_notice)
    tab.store(area, "season", text)
    tab.reload()
    expect tab.is_visible(lost_save_notice)
    tab.click("Begin the last tour")
    expect gauges(tab) == "8 6 7"
    expect tab.stored(area, "season.unread") == text
    tab.close()
  }
}

test "two tabs whose timers end an act together move the show on by one act" {
  first = reach_farewell()
  second = open_tab("/")
  take_seat(first)
  for act in ["Act two: The grand entry", "Act three: The high trapeze"] {
    wait(30.5s)
    expect first.texts(css("h2")) == [act] and second.texts(css("h2")) == [act]
  }
}

// A tab that's frozen, or is kept for the Back button, doesn't hear what other tabs save.
test "a first screen that was left open doesn't erase a season that has begun since" {
  tab = open_tab("/")
  tab.store(:unsent, "season", other_season(), is_heard: false)
  tab.click("Begin the last tour")
  expect tab.stored(:unsent, "season") == other_season()
  expect tab.texts(css("[aria-current]")) == ["Cinderby"]
}

test "an ending that was left open doesn't erase a season that has begun since" {
  tab = open_saved(play_through(3, :careless))
  tab.store(:unsent, "season", other_season(), is_heard: false)
  for target in ["Play another season", "Begin a new season"] { tab.click(target) }
  expect tab.stored(:unsent, "season") == other_season()
  expect tab.texts(css("[aria-current]")) == ["Cinderby"]
}

test "agreeing to abandon one season doesn't erase another" {
  tab = reach_first_handover()
  tab.click("Start over")
  tab.store(:unsent, "season", other_season())
  wait(1s)
  tab.click("Abandon it")
  expect tab.stored(:unsent, "season") == other_season()
}

test "a move in a season whose save has been cleared doesn't begin another" {
  tab = reach_first_town()
  tab.store(:unsent, "season", none, is_heard: false)
  tab.click("Do nothing")
  expect tab.stored(:unsent, "season") is none
  expect tab.is_visible("Begin the last tour")
}

type Elsewhere = played_on | began_another | cleared

test "on any screen, a tab that has fallen behind saves nothing, and catches up" {
  set_time_limit(120s)
  (elsewhere, starts_over) =
    (each(Elsewhere.played_on, Elsewhere.began_another, Elsewhere.cleared), each(false, true))
  for screen in every_kind_of_screen() {
    newest: Text? = match elsewhere {
      :played_on => text_of(screen.next?.save_after else continue)
      :began_another => other_season()
      :cleared => none
    }

    tab = open_saved(screen.journal)
    tab.store(:unsent, "season", newest, is_heard: false)
    if starts_over {
      for target in ["Start over", "Abandon it"] { tab.click(target) }
    } else if screen.next is some(step) {
      click_through(tab, step)
    } else {
      for target in ["Play another season", "Begin a new season"] { tab.click(target) }
    }

    expect tab.stored(:unsent, "season") == newest
    shown = tab.screen()
    tab.reload()
    expect tab.screen() == shown
    tab.close()
  }
}

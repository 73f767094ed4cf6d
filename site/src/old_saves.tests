// Saves in the place where the page used to keep them, and how they're taken over.
import test_tabs { BrowserTab, css, open_tab, wait }
import ./driving {
  click_through, every_kind_of_screen, gauges, give, old_save_of, open_old_save, saved_journal,
  text_of,
}
import ./rules/season { Move }
import ./story/saves { journal_of }

with test_tabs

const seed = 359_800

const first_town: List<Move> = [
  :order(:first), :carry_on, :order(:first), :carry_on, :spend(:visit(:bruno)),
]

const with_gift: List<Move> = first_town + [:give(:tent, :kit)]

fn before_the_gift() -> Text { old_save_of(seed, first_town) }

fn shows_the_gift(tab: BrowserTab) -> Bool { tab.count(css("[data-who=kit] .token")) == 1 }

test "on any screen, the next move takes an old save over with all its moves and its edition" {
  set_time_limit(120s)
  for screen in every_kind_of_screen(edition: :first) {
    step = screen.next else continue
    tab = open_old_save(old_save_of(screen.journal.seed, screen.journal.moves))
    click_through(tab, step)
    expect saved_journal(tab) == step.save_after
    expect tab.stored(:local, "season") is none
    tab.close()
  }
}

// This is how a crash looks to the page, if it took the move that moved the save.
test "opening an old save writes nothing, so later moves that come back a moment later stand" {
  tab = open_old_save(before_the_gift())
  wait(1s)
  expect tab.stored(:unsent, "season") is none and not shows_the_gift(tab)
  tab.store(:unsent, "season", text_of(journal_of(seed, with_gift, edition: :first)))
  wait(1s)
  expect shows_the_gift(tab)
}

type Since = played_on | began_another | became_unreadable

test "a copy in the old place never comes back over what has been saved since" {
  (since, is_heard) =
    (each(Since.played_on, Since.began_another, Since.became_unreadable), each(true, false))
  tab = open_old_save(before_the_gift())
  match since {
    :played_on => give(tab, :tent, :kit)
    :began_another => for target in ["Start over", "Abandon it"] { tab.click(target) }
    :became_unreadable => tab.store(:unsent, "season", "?")
  }

  tab.reload()
  (shown, saved) = (tab.screen(), tab.stored(:unsent, "season"))
  expect not shown.contains("Let one go")

  // The copy has more moves than the save, as if a tab of the old page had played on.
  copy_left = old_save_of(seed, first_town + [:give(:purse, :pim), :keep_quiet, :carry_on])
  tab.store(:local, "season", copy_left, is_heard: is_heard)
  wait(1s)
  expect tab.screen() == shown
  tab.reload()
  expect tab.screen() == shown and tab.stored(:unsent, "season") == saved

  tab.click(
    if since == :became_unreadable { "Begin the last tour" } else { css(".actions button") }
  )
  expect not saved_journal(tab).moves.has(:give(:purse, :pim))
  tab.store(:unsent, "season", none)
  tab.reload()
  expect tab.is_visible("Begin the last tour")
}

test "an old save stays where it is while the browser won't save, and then moves whole" {
  tab = open_old_save(before_the_gift())
  tab.set_storage_full(true)
  give(tab, :tent, :kit)
  tab.click("Order: Move on, and leave them the field")
  expect shows_the_gift(tab) and tab.stored(:local, "season") == before_the_gift()

  if each(true, false) {
    tab.reload()
    expect tab.texts(css("h2")) == ["An evening with Bruno", "Let one go"]
  } else {
    tab.set_storage_full(false)
    tab.click("Carry on")
    tab.reload()
    expect shows_the_gift(tab) and tab.texts(css("h2")) == ["The bridge is out"]
    expect tab.stored(:local, "season") is none
  }
}

test "two tabs on an old save take turns, and neither undoes the other's move" {
  first = open_old_save(before_the_gift())
  second = open_tab("/")
  give(first, :tent, :kit)
  wait(1s)
  expect shows_the_gift(second)
  second.click("Order: Move on, and leave them the field")
  expect saved_journal(first).moves == with_gift + [:order(:third)]
}

type Elsewhere = took_it_over | took_it_over_and_crashed | old_page_played_on | damaged | cleared

test "a tab that has fallen behind an old save saves nothing, and catches up" {
  (elsewhere, starts_over) = (each(Elsewhere.all), each(false, true))
  later = text_of(journal_of(seed, with_gift, edition: :first))
  places: (Text?, Text?) = match elsewhere {
    :took_it_over => (none, later)
    :took_it_over_and_crashed => (before_the_gift(), later)
    :old_page_played_on => (old_save_of(seed, with_gift), none)
    :damaged => (before_the_gift(), "?")
    :cleared => (none, none)
  }

  tab = open_old_save(before_the_gift())
  tab.store(:local, "season", places.0, is_heard: false)
  tab.store(:unsent, "season", places.1, is_heard: false)
  if starts_over {
    for target in ["Start over", "Abandon it"] { tab.click(target) }
  } else {
    give(tab, :purse, :pim)
  }

  expect (tab.stored(:local, "season"), tab.stored(:unsent, "season")) == places
  shown = tab.screen()
  tab.reload()
  expect tab.screen() == shown
}

test "a first screen that was left open doesn't hide a season that the old page has begun since" {
  tab = open_tab("/")
  tab.store(:local, "season", before_the_gift(), is_heard: false)
  tab.click("Begin the last tour")
  expect tab.texts(css("h2")) == ["An evening with Bruno", "Let one go"]
    and tab.stored(:unsent, "season") is none
}

test "an old save that can't be read is kept beside any others, even if storage was full" {
  tab = open_old_save("third")
  tab.store(:local, "season.unread", "first")
  tab.store(:local, "season.unread.2", "second")
  tab.set_storage_full(true)
  tab.click("Begin the last tour")
  expect tab.stored(:local, "season") == "third"

  tab.set_storage_full(false)
  tab.click("Do nothing")
  expect ["", ".unread", ".unread.2", ".unread.3"].map(end => tab.stored(:local, "season{end}"))
    == [none, some("first"), some("second"), some("third")]
}

test "starting over works when an old save is damaged while it's open, and keeps its text" {
  tab = open_old_save(before_the_gift())
  tab.store(:local, "season", "?")
  for target in ["Start over", "Abandon it"] { tab.click(target) }
  expect gauges(tab) == "8 6 7"
  expect tab.stored(:local, "season.unread") == "?"
}

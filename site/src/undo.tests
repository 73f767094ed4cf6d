// The Undo button: what it takes back, where it stops, and then other tabs and older saves.
import test_tabs { BrowserTab, css, open_tab, wait }
import ./driving {
  click_through, gauges, give, old_save_of, open_old_save, open_saved, open_start_of,
  reach_first_evening, reach_first_handover, reach_first_town, saved_journal, shows_cards,
  take_seat, text_of, usual_seed, why_no_undo,
}
import ./rules/cast { Performer }
import ./rules/edition { Edition }
import ./rules/season { Move }
import ./story/journal { Journal }
import ./story/players { play_through }
import ./story/saves { at_last_word, followed_by, journal_of, steps_of }

with test_tabs

fn has_trust(tab: BrowserTab, who: Performer, trust: Int) -> Bool {
  tab.attribute(css("[data-who={who.name}] .trust"), "aria-label") == "Trust {trust} of 5"
}

fn hearts(tab: BrowserTab, who: Performer) -> Int { tab.count(css("[data-who={who.name}] .heart")) }

const riggers = "The riggers want a word"
const again = "They want to see it again"
const bridge = "The bridge is out"

test "the first order is undone, and another is given" {
  tab = reach_first_town()
  expect why_no_undo(tab) == "There's no choice to undo yet."
  tab.click("Order: Give them a share of the takings")
  expect gauges(tab) == "6 6 10" and why_no_undo(tab) == ""
  tab.click("Undo")
  for _ in 0..2 {
    expect shows_cards(tab, riggers) and gauges(tab) == "8 6 7"
    expect Performer.all.all(who => has_trust(tab, who, 1))
    expect why_no_undo(tab) == "There's no choice to undo yet."
    tab.click("Logbook")
    expect tab.texts(css(".logbook")) == ["Nothing has been decided yet."]
    tab.reload()
  }

  tab.click("Order: Read them their contracts")
  expect gauges(tab) == "10 6 5"
}

test "a press passes over Carry on and the night's accounts" {
  tab = reach_first_evening()
  expect gauges(tab) == "4 9 10"
  tab.click("Undo")
  expect shows_cards(tab, again) and gauges(tab) == "6 6 10"
  tab.click("Undo")
  expect shows_cards(tab, riggers) and gauges(tab) == "8 6 7"
}

test "an evening is undone, and no guest is picked" {
  tab = reach_first_handover()
  expect has_trust(tab, :bruno, 1) and hearts(tab, :bruno) == 1
  tab.click("Undo")
  expect tab.texts(css("h2")) == ["After the show"] and tab.is_disabled("Choose one or two guests")
  expect has_trust(tab, :bruno, 0) and hearts(tab, :bruno) == 0 and gauges(tab) == "4 9 10"
}

test "a plea, a refusal and a consent are each undone" {
  tab = reach_first_handover()
  give(tab, :route, :bruno)
  for target in ["Advise: Move on, and leave them the field", "Carry on"] { tab.click(target) }
  tab.click("Plead: Let the elephant ferry the whole town over")
  expect gauges(tab) == "3 12 11" and has_trust(tab, :bruno, 2) and hearts(tab, :bruno) == 0
  tab.click("Undo")
  expect shows_cards(tab, bridge)
  expect gauges(tab) == "4 9 10" and has_trust(tab, :bruno, 3) and hearts(tab, :bruno) == 1

  tab.click("Leave it to them")
  question = tab.screen()
  expect tab.has_text(css("[data-stamp=waiting] h3"), "old road")
  tab.click("Refuse")
  expect gauges(tab) == "2 8 9" and has_trust(tab, :bruno, 2)
  tab.click("Undo")
  expect tab.screen() == question
  tab.click("Consent")
  expect gauges(tab) == "3 9 10" and has_trust(tab, :bruno, 4)
  tab.click("Undo")
  expect tab.screen() == question
  tab.click("Undo")
  expect shows_cards(tab, bridge)
}

test "from any act or the ending, Undo goes back to the last word, and the show plays as it did" {
  (applauded, is_paused) = (each(0, 2, 4), each(false, true))
  tab = open_saved(at_last_word(play_through(3, :careless)))
  last_word = tab.screen()
  take_seat(tab)
  first_act = tab.screen()
  if is_paused { tab.click("Pause") }
  for _ in 0..applauded { tab.click("Applaud") }
  tab.click("Undo")
  wait(1m)
  expect tab.screen() == last_word and why_no_undo(tab) == "A gift can never be taken back."
  take_seat(tab)
  expect tab.screen() == first_act
  wait(31s)
  expect tab.texts(css("h2")) == ["Act two: The grand entry"]
}

test "through a whole season of each edition, a choice can be undone, and made again to the same end" {
  set_time_limit(120s)
  whole = play_through(5, :careless, edition: each(Edition.all))
  tab = open_start_of(whole)
  for step in steps_of(whole) {
    before = (tab.screen(), saved_journal(tab))
    click_through(tab, step)
    match step.move {
      :carry_on => {}
      :give(_, _) | :spend(:rehearsal(_, _)) => expect tab.is_disabled("Undo")
      else => {
        after = (tab.screen(), saved_journal(tab))
        tab.click("Undo")
        expect (tab.screen(), saved_journal(tab)) == before
        click_through(tab, step)
        expect (tab.screen(), saved_journal(tab)) == after
      }
    }
  }
}

test "Undo stops at a gift, however it's come back to" {
  tab = reach_first_handover()
  give(tab, :purse, :odile)
  given = tab.screen()
  expect why_no_undo(tab) == "A gift can never be taken back."
  for target in ["Order: Move on, and leave them the field", "Carry on", "Undo"] {
    tab.click(target)
  }

  expect tab.screen() == given and why_no_undo(tab) == "A gift can never be taken back."
  expect why_no_undo(open_tab("/")) == "A gift can never be taken back."
}

test "Undo stops at a rehearsal" {
  tab = reach_first_handover()
  give(tab, :route, :bruno)
  for target in [
    "Advise: Move on, and leave them the field",
    "Carry on",
    "Leave it to them",
    "Consent",
    "Carry on",
    "Rehearsal",
    css("[data-act=four] .picker button:first-child"),
  ] {
    tab.click(target)
  }

  expect why_no_undo(tab) == ""
  tab.click("Rehearse act four")
  expect why_no_undo(tab) == "A rehearsal is for good, and can't be undone."
}

test "a second tab follows an undo, and neither brings the choice back" {
  first = reach_first_evening()
  second = open_tab("/")
  first.click("Undo")
  wait(1s)
  expect shows_cards(second, again)
  second.click("Undo")
  wait(1s)
  first.reload()
  expect shows_cards(first, riggers) and saved_journal(first).moves.is_empty()
}

test "a tab that has missed a move undoes nothing, and catches up" {
  tab = reach_first_evening()
  newest = text_of(followed_by(saved_journal(tab), [:spend(:visit(:bruno))]))
  tab.store(:unsent, "season", newest, is_heard: false)
  tab.click("Undo")
  expect tab.stored(:unsent, "season") == newest
  expect tab.texts(css("h2")) == ["An evening with Bruno", "Let one go"]
}

test "a tab that has missed an undo neither plays on from the choice, nor undoes another" {
  tab = reach_first_evening()
  undone = text_of(journal_of(usual_seed, [:order(:first), :carry_on]))
  tab.store(:unsent, "season", undone, is_heard: false)
  for target in each(["Undo"], ["Kit", "Spend the evening with Kit"]) { tab.click(target) }
  expect tab.stored(:unsent, "season") == undone and shows_cards(tab, again)
}

test "a tab that has missed a gift doesn't take it back" {
  tab = reach_first_handover()
  newest = text_of(followed_by(saved_journal(tab), [:give(:tent, :kit)]))
  tab.store(:unsent, "season", newest, is_heard: false)
  tab.click("Undo")
  expect tab.stored(:unsent, "season") == newest
  expect why_no_undo(tab) == "A gift can never be taken back."
}

test "a screen starts afresh when another tab has undone a choice and made a different one" {
  tab = reach_first_evening()
  tab.click("Kit")
  is_heard = each(true, false)
  other_way = text_of(journal_of(usual_seed, [:order(:first), :carry_on, :keep_quiet, :carry_on]))
  tab.store(:unsent, "season", other_way, is_heard: is_heard)
  if is_heard { wait(1s) } else { tab.click("Undo") }
  expect tab.stored(:unsent, "season") == other_way
  expect tab.is_visible("Choose one or two guests")
}

test "the show plays on in a tab that has missed a change of last word" {
  before = at_last_word(play_through(3, :careless))
  tab = open_saved(followed_by(before, [:part_with(:daring)]))
  tab.store(:unsent, "season", text_of(followed_by(before, [:part_with(:thrift)])), is_heard: false)
  wait(62s)
  expect saved_journal(tab) == followed_by(before, [:part_with(:thrift), :carry_on])
}

test "an undo takes an old save over, in its own edition" {
  tab = open_old_save(`{"seed":359800,"moves":[{"order":"first"},"carry_on",{"order":"first"}]}`)
  expect gauges(tab) == "6 9 10"
  tab.click("Undo")
  tab.reload()
  expect shows_cards(tab, again) and gauges(tab) == "6 6 10"
  expect saved_journal(tab)
    == Journal { edition: :first, seed: 359_800, moves: [:order(:first), :carry_on] }
  expect tab.stored(:local, "season") is none
}

test "an old save's only choice stays undone, whatever its seed" {
  seed = each(0, 1)
  tab = open_old_save(old_save_of(seed, [:keep_quiet]))
  tab.click("Undo")
  expect why_no_undo(tab) == "There's no choice to undo yet."
  tab.reload()
  expect why_no_undo(tab) == "There's no choice to undo yet."
  expect saved_journal(tab) == Journal { edition: :first, seed }
}

test "a copy in the old place doesn't bring back a choice that was undone" {
  old_save = old_save_of(each(0, 1), [:keep_quiet])
  tab = open_old_save(old_save)
  tab.click("Undo")
  tab.store(:local, "season", old_save)
  tab.reload()
  tab.click(css(".plan:first-of-type button"))
  expect saved_journal(tab).moves == [Move.order(:first)]
}

test "an undo works when the browser won't save, and is saved with the next move once it can be" {
  seed = each(0, 1)
  tab = open_old_save(old_save_of(seed, [:keep_quiet]))
  tab.set_storage_full(true)
  tab.click("Undo")
  expect why_no_undo(tab) == "There's no choice to undo yet."
    and tab.count(css("[role=alert]")) == 1
  tab.set_storage_full(false)
  tab.click(css(".plan:first-of-type button"))
  expect saved_journal(tab) == Journal { edition: :first, seed, moves: [:order(:first)] }
}

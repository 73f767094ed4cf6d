// Ways to get the page to a part of the season, and to read it there, for the page's tests.
import json
import test_tabs { BrowserTab, css, open_tab, role }
import ./rules/cast { Aim, Performer, Power }
import ./rules/dilemma { Act, Choice }
import ./rules/edition { Edition, latest_edition }
import ./rules/season { Evening, Move, Phase, Season }
import ./story/endings { parting_words }
import ./story/journal { Journal, read_journal }
import ./story/players { play_through }
import ./story/saves { Step, first_moves, journal_of, steps_of }
import ./story/script { script_for }

// This seed's first three matters are the riggers' wages, the wedding and the cannon.
pub const usual_seed = 359_800

pub fn reach_first_town() -> BrowserTab { open_saved(journal_of(usual_seed, [])) }

// Plays the first town's dilemmas, which leaves cash at 4, renown at 9 and spirits at 10.
pub fn reach_first_evening() -> BrowserTab {
  tab = reach_first_town()
  tab.click("Order: Give them a share of the takings")
  tab.click("Carry on")
  tab.click("Order: Fly a dummy in your coat, with fireworks")
  tab.click("Carry on")
  tab
}

pub fn reach_first_handover() -> BrowserTab {
  tab = reach_first_evening()
  tab.click("Bruno")
  tab.click("Spend the evening with Bruno")
  tab
}

pub fn give(tab: BrowserTab, power: Power, heir: Performer) {
  tab.click(role(:button, power.label))
  tab.click(heir.label)
  tab.click("Give {power.title} to {heir.label}")
}

// Makes one gift, and passes over the wedding. The gauges are still at 4, 9 and 10.
pub fn reach_flood(power: Power, heir: Performer) -> BrowserTab {
  tab = reach_first_handover()
  give(tab, power, heir)
  tab.click("Order: Move on, and leave them the field")
  tab.click("Carry on")
  tab
}

// Goes on from there by the toll raft.
pub fn reach_second_evening(power: Power, heir: Performer) -> BrowserTab {
  tab = reach_flood(power, heir)
  tab.click("Order: Lash the tent poles into a toll raft")
  tab.click("Carry on")
  tab
}

// Leaves every dilemma to the troupe, and gives the powers to Zofia and Bruno by turns.
pub fn reach_farewell() -> BrowserTab {
  tab = reach_first_town()
  for town in 0..8 {
    for _ in 0..2 {
      tab.click(css(".actions button"))
      while tab.is_visible("Consent") { tab.click("Consent") }
      tab.click("Carry on")
    }

    heir = if town % 2 == 0 { "Zofia" } else { "Bruno" }
    for target in ["Pim", "Spend the evening with Pim", css(".powers button:first-child"), heir] {
      tab.click(target)
    }

    tab.click(css(".actions button"))
  }

  tab
}

pub fn pick_last_word(tab: BrowserTab, aim: Aim) { tab.click("{aim.label}: {parting_words(aim)}") }

pub fn take_seat(tab: BrowserTab, last_word: Aim = :daring) {
  pick_last_word(tab, last_word)
  tab.click("Say it, and take your seat")
}

pub fn watch_the_show(tab: BrowserTab, last_word: Aim) {
  take_seat(tab, last_word: last_word)
  for _ in Act.all { tab.click("Applaud") }
}

pub fn text_of(journal: Journal) -> Text { json.encode(journal) }

pub fn open_saved(journal: Journal) -> BrowserTab {
  tab = open_tab("/")
  tab.store(:unsent, "season", text_of(journal))
  tab.reload()
  tab
}

// A save as the page wrote it before there were editions.
pub fn old_save_of(seed: Int, moves: [Move]) -> Text {
  text_of(journal_of(seed, moves, edition: :first)).replace(`"edition":"first",`, "")
}

expect old_save_of(1, [:keep_quiet]) == `{"seed":1,"moves":["keep_quiet"]}`

// The page left this before there were editions. Odile has the purse, and the bridge is out.
pub const at_the_bridge = `{"seed":359800,"moves":[{"order":"first"},"carry_on",{"order":"first"},"carry_on",{"spend":{"visit":"bruno"}},{"give":["purse","odile"]},{"order":"third"},"carry_on"]}`

// Opens the page with this text in the place where it used to save, and nothing in the new one.
pub fn open_old_save(text: Str) -> BrowserTab {
  tab = open_tab("/")
  tab.store(:unsent, "season", none)
  tab.store(:local, "season", text)
  tab.reload()
  tab
}

pub fn saved_journal(tab: BrowserTab) -> Journal {
  read_journal(tab.stored(:unsent, "season") else "") else panic("nothing is saved")
}

// Says nothing and refuses every request, and stops just after the last of these gifts.
pub fn idle_through(gifts: [(Power, Performer)]) -> BrowserTab {
  open_saved(idle_tour(gifts.map(((power, heir)) => (Evening.visit(:pim), power, heir))))
}

pub fn idle_tour(towns: [(Evening, Power, Performer)]) -> Journal {
  var season = Season(script_for(usual_seed), latest_edition), moves = List<Move>()
  while season.town() < towns.size {
    (evening, power, heir) = towns[season.town()]
    idle: List<Move> = [:keep_quiet, :refuse, :carry_on, :spend(evening), :give(power, heir)]
    move = idle.first_where(move => season.allows(move)) else panic("the season is stuck")
    season.play(move)
    moves.push(move)
  }

  journal_of(usual_seed, moves)
}

// The cash, renown and spirits that the page shows, as in "8 6 7".
pub fn gauges(tab: BrowserTab) -> Text { tab.texts(css(".level")).join(" ") }

pub fn cash_shown(tab: BrowserTab) -> Int {
  [level] = tab.texts(css(".gauge-cash .level")) else panic("there isn't just one cash gauge")
  level.to_int() else panic("the gauge has no number")
}

pub fn shows_cards(tab: BrowserTab, title: Str) -> Bool {
  tab.texts(css("h2")) == [title] and tab.count(css(".plan")) == 3
}

// What the page says beside Undo, which is disabled just when it says something.
pub fn why_no_undo(tab: BrowserTab) -> Text {
  words = tab.texts(css(".tools p")).join("")
  expect tab.is_disabled("Undo") == (words != "")
  words
}

// What the programme says of the holder of each of a plan's powers. Its tab has to be open.
pub fn forecasts_of(tab: BrowserTab, act: Act, choice: Choice) -> List<Text> {
  tab.texts(css(".notes [data-act={act.name}] [data-plan={choice.name}] .needs small"))
}

// Makes a move as a person would, by the page's own buttons.
pub fn click_through(tab: BrowserTab, step: Step) {
  match step.move {
    :order(choice) => tab.click("Order: {step.before.meeting(:quiet).plan(choice).label}")
    :advise(choice) => tab.click("Advise: {step.before.meeting(:quiet).plan(choice).label}")
    :plead(choice) => tab.click("Plead: {step.before.meeting(:quiet).plan(choice).label}")
    :refuse => tab.click("Refuse")
    :give(power, heir) => give(tab, power, heir)
    else => {
      pick(tab, step)
      tab.click(css(".actions button:last-child"))
    }
  }
}

// Makes the choices that come before a move, and doesn't confirm them.
pub fn pick(tab: BrowserTab, step: Step) {
  for label in picks_before(step.before, step.move) { tab.click(label) }
  if step.move is :give(power, _) { tab.click(role(:button, power.label)) }
}

fn picks_before(season: Season, move: Move) -> List<Text> {
  match move {
    :spend(:visit(who)) | :give(_, who) => [who.label]
    :spend(:supper(one, other)) => [one.label, other.label]
    :spend(:rehearsal(act, choice)) => ["Rehearsal", season.act(act).plan(choice).label]
    :part_with(aim) => ["{aim.label}: {parting_words(aim)}"]
    else => []
  }
}

// Opens the season that these moves were made in, before the first of them.
pub fn open_start_of(whole: Journal) -> BrowserTab { open_saved(first_moves(whole, 0)) }

// A save that shows one kind of screen, and the move that was made there, unless it's the ending.
pub data Screen { journal: Journal, next: Step? }

pub fn every_kind_of_screen(edition: Edition = latest_edition) -> List<Screen> {
  // In this season you're asked for your consent, which doesn't happen in all of them.
  whole = play_through(5, :careless, edition: edition)
  var firsts = List<Step>()
  for step in steps_of(whole) {
    if firsts.all(first => kind_of(first.before.phase) != kind_of(step.before.phase)) {
      firsts.push(step)
    }
  }

  firsts.map(step => Screen { journal: step.save_before, next: step })
    + [Screen { journal: whole, next: none }]
}

table kind_of(phase: Phase) -> Str {
  :deciding  => "deciding"
  :asked(_)  => "asked"
  :settled   => "settled"
  :evening   => "evening"
  :handover  => "handover"
  :farewell  => "farewell"
  :finale(_) => "finale"
  :over      => "over"
}

expect Edition.all.all(edition => every_kind_of_screen(edition: edition).size == 8)

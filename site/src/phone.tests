// The page at a phone's width. test/layout.py measures its labels at other sizes too.
import test_tabs { BoundingBox, BrowserTab, css, open_blank_tab, role, wait }
import ./driving {
  click_through, gauges, open_start_of, reach_first_evening, reach_first_handover, reach_flood,
  saved_journal, shows_cards, text_of, usual_seed, why_no_undo,
}
import ./screens/foresight { read_back_forecasts }
import ./story/journal { Journal }
import ./story/players { play_through }
import ./story/saves { Golden, first_moves, golden, journal_of, steps_of }

with test_tabs

fn open_on_a_phone(journal: Journal, width: Int) -> BrowserTab {
  tab = open_blank_tab()
  tab.add_touch_screen()
  tab.resize(width, 640)
  tab.visit("/")
  tab.store(:unsent, "season", text_of(journal))
  tab.reload()
  tab
}

fn spans(outer: BoundingBox, inner: BoundingBox) -> Bool {
  outer.x <= inner.x and inner.x + inner.width <= outer.x + outer.width
}

test "on a small phone, each gauge shows its whole name, number and bar" {
  tab = open_on_a_phone(golden(:third_encore), 320)
  expect gauges(tab) == "13 20 19"
  panel = tab.bounding_box(css(".stage"))
  expect tab.bounding_boxes(css(".gauge > *")).all(part => spans(panel, part))
  expect not tab.overflows_horizontally(css(".gauge > *"))
  for gauge in ["cash", "renown", "spirits"] {
    name = tab.bounding_box(css(".gauge-{gauge} dt"))
    number = tab.bounding_box(css(".gauge-{gauge} .level"))
    expect name.x + name.width + 4.0 <= number.x or name.y + name.height <= number.y
  }
}

test "on a small phone, the buttons that confirm a supper and a gift show their whole labels" {
  first_evening = journal_of(usual_seed, [:order(:first), :carry_on, :order(:first), :carry_on])
  tab = open_on_a_phone(first_evening, each(320, 360))
  for (one, other, label) in [
    ("Bruno", "Renata", "Spend the evening with Bruno and Renata"),
    ("Safety", "Renata", "Give the last word on safety to Renata"),
  ] {
    for choice in [one, other] { tab.click(role(:button, choice)) }
    expect spans(tab.bounding_box(css(".story")), tab.bounding_box(label))
    expect not tab.overflows_horizontally(label)
    tab.click(label)
  }
}

test "a plan that needs four powers fits a small phone" {
  tab = reach_flood(:purse, :odile)
  tab.resize(320, 740)
  for part in ["html", ".story", ".plan:first-of-type", ".plan:first-of-type .needs"] {
    expect not tab.overflows_horizontally(css(part))
  }
}

test "no screen of a season is too wide for a phone" {
  set_time_limit(120s)
  whole = play_through(5, :careless)
  tab = open_start_of(whole)
  tab.resize(360, 740)
  for step in steps_of(whole) {
    click_through(tab, step)
    expect not tab.overflows_horizontally(css("html"))
    expect not tab.overflows_horizontally(css(".story"))
  }
}

test "through a whole season on a small phone, the programme and each preview are whole, and fit" {
  set_time_limit(180s)
  whole = golden(each(Golden.third_rehearsed, Golden.muddle))
  tab = open_start_of(whole)
  tab.resize(320, 740)
  read_back_forecasts(tab, whole, () => {
    for part in ["html", ".story", ".notes", ".notes [role=tablist]"] {
      expect not tab.overflows_horizontally(css(part))
    }
  })
}

// On a phone the buttons are as wide as their cards, so one of them often lands under the pointer.
test "a double click doesn't press a button on the next screen" {
  set_time_limit(120s)
  whole = play_through(3, :thoughtful)
  tab = open_start_of(whole)
  tab.resize(390, 2000)
  for step in steps_of(first_moves(whole, 40)) {
    if step.move == :carry_on { tab.double_click("Carry on") } else { click_through(tab, step) }
    expect saved_journal(tab) == step.save_after
  }
}

test "the top of the page fits a small phone, and Undo stays put beside How to play" {
  set_time_limit(120s)
  moves = saved_journal(reach_first_handover()).moves + [
    :give(:route, :bruno), :advise(:third), :carry_on, :keep_quiet, :consent, :carry_on,
    :spend(:rehearsal(:four, :first)),
  ]
  tab = open_blank_tab()
  if each(true, false) { tab.add_touch_screen() }
  tab.resize(320, 640)
  tab.visit("/")
  undo = tab.bounding_box("Undo")
  var reasons = Set<Text>()
  for made in [0, 1, 6, moves.size] {
    tab.store(:unsent, "season", text_of(journal_of(usual_seed, moves[..made])))
    wait(1s)
    reasons.add(why_no_undo(tab))
    expect tab.bounding_box("Undo") == undo and tab.bounding_box("How to play").y == undo.y
    expect tab.bounding_boxes(css(".masthead > *, .tools > *"))
      .all(box => box.x >= 0 and box.x + box.width <= 320)
    expect not tab.overflows_horizontally(css("html"))
    expect not tab.overflows_horizontally(css(".masthead"))
  }

  expect reasons.size == 4
}

test "on a phone, two quick presses of Undo go back two choices" {
  tab = reach_first_evening()
  tab.resize(320, 640)
  tab.double_click("Undo")
  expect shows_cards(tab, "The riggers want a word")
}

fn scrolled(tab: BrowserTab) -> F64 { -tab.bounding_box(css("html")).y }

test "on a phone, Undo puts out a glowing balloon, and goes to the top of the page" {
  tab = reach_first_handover()
  tab.resize(390, 700)
  tab.click(role(:button, "Purse"))
  expect tab.count(css(".balloon.lit")) == 1
  tab.scroll_by(css("html"), 0.0, 30.0 - scrolled(tab))
  expect scrolled(tab) == 30.0
  tab.click("Undo")
  expect tab.texts(css("h2")) == ["After the show"] and tab.count(css(".balloon.lit")) == 0
  expect scrolled(tab) == 0.0
}

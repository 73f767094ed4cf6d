import test_tabs { BrowserTab, css, open_tab, role, wait }
import ./rules/cast { Performer }

fn begin() -> BrowserTab {
  tab = open_tab("/")
  tab.click("Begin the last tour")
  tab
}

test "the ringmaster starts with all eight balloons" with test_tabs {
  tab = begin()
  expect tab.count(css(".balloon")) == 8
  expect tab.attribute(css(".scene"), "aria-label")
    == "You hold Hiring, Route, Purse, Safety, Bill, Tent, Animals, Megaphone."
}

test "the gauges and the tour start where the season does" with test_tabs {
  tab = begin()
  expect tab.texts(css(".gauge dt")) == ["Cash", "Renown", "Spirits"]
  expect tab.texts(css(".level")) == ["8", "6", "7"]
  expect tab.texts(css("[aria-current]")) == ["Little Tumbling"]
}

test "at first every plan is yours to order, and doing nothing has a price" with test_tabs {
  tab = begin()
  expect tab.count(css(".menu .plan")) == 3 and tab.count(css(".others")) == 0
  tab.click("Do nothing")
  expect tab.texts(css(".level")) != ["8", "6", "7"]
}

test "pointing at a plan lights the balloons that it needs" with test_tabs {
  tab = begin()
  tab.hover(css(".plan:first-of-type"))
  expect tab.count(css(".balloon.lit")) == tab.count(css(".plan:first-of-type .needs li"))
  tab.hover(css("h1"))
  expect tab.count(css(".balloon.lit")) == 0
}

test "an order is carried out, and the troupe judges you by it" with test_tabs {
  tab = begin()
  tab.click("Order: Give them a share of the takings")
  expect tab.texts(css(".stamp")) == ["Carried"]
  expect tab.texts(css(".result .effect")) == ["−2 Cash", "+3 Spirits"]
  expect tab.texts(css(".level")) == ["6", "6", "10"]
  expect tab.texts(css(".changes li"))
    == ["Odile's trust −1", "Pim's trust +1", "Renata's trust −1", "Kit's trust +1"]
}

test "a double click makes one move" with test_tabs {
  tab = begin()
  tab.double_click("Do nothing")
  expect tab.is_visible("Nothing is agreed")
}

// Plays the first town's dilemmas, which leaves cash at 4, renown at 9 and spirits at 10.
fn reach_first_evening() -> BrowserTab {
  tab = begin()
  tab.click("Order: Give them a share of the takings")
  tab.click("Carry on")
  tab.click("Order: Fly a dummy in your coat, with fireworks")
  tab.click("Carry on")
  tab
}

fn reach_first_handover() -> BrowserTab {
  tab = reach_first_evening()
  tab.click("Bruno")
  tab.click("Spend the evening with Bruno")
  tab
}

test "the evening accounts for the takings" with test_tabs {
  tab = reach_first_evening()
  expect tab.texts(css(".takings p")) == ["With a renown of 9, the house paid 1. Wages came to 3."]
  expect tab.texts(css(".takings .effect")) == ["−2 Cash"]
  expect tab.texts(css(".level")) == ["4", "9", "10"]
}

test "an evening is for one guest or two, and a third takes the first one's stool" with test_tabs {
  tab = reach_first_evening()
  expect tab.is_disabled("Choose one or two guests")
  tab.click("Pim")
  expect tab.texts(css(".changes li")) == ["Pim's trust +1", "Pim's hearts +1"]
  tab.click("Zofia")
  tab.click("Renata")
  expect tab.texts(css(".changes li")) == ["Zofia and Renata's bond +2"]
  tab.click("Zofia")
  expect tab.is_visible("Spend the evening with Renata")
}

test "a gift needs a power and an heir, says whom it will hurt, and moves a balloon"
    with test_tabs {
  tab = reach_first_handover()
  expect tab.texts(css(".ahead .tokens > span")) == ["Animals", "Safety", "Route"]
  tab.click(role(:button, "Purse"))
  expect tab.is_disabled("Choose a power and an heir")
  tab.click("Pim")
  expect tab.texts(css(".changes li"))
    == ["Pim's trust +1", "Pim's hearts +1", "Odile and Pim's bond −1"]
  tab.click("Give the purse to Pim")
  expect tab.attribute(css(".scene"), "aria-label")
    == "You hold Hiring, Route, Safety, Bill, Tent, Animals, Megaphone. Pim holds Purse."
  expect tab.texts(css("[aria-current]")) == ["Ferrymead"]
}

test "the notes keep up with trust, hearts, powers, bonds and decisions" with test_tabs {
  tab = reach_first_handover()
  tab.click(role(:button, "Purse"))
  tab.click("Pim")
  tab.click("Give the purse to Pim")
  trusts = Performer.all.map(who => tab.count(css("[data-who={who.name}] .trust .full")))
  expect trusts == [2, 1, 0, 3, 0, 3]
  expect Performer.all.map(who => tab.count(css("[data-who={who.name}] .heart")))
    == [0, 1, 0, 1, 0, 0]
  expect tab.attribute(css("[data-who=pim] .token"), "aria-label") == "Purse"

  tab.click("Bonds")
  expect tab.texts(css(".bonds dd")) == [
    "Bruno and Pim",
    "Zofia and Bruno, Zofia and Kit, Odile and Renata",
    "Bruno and Kit, Renata and Kit",
    "Zofia and Renata, Odile and Pim",
  ]
  expect tab.count(css(".bonds line")) == 8 and tab.count(css(".bonds line.sour")) == 4

  tab.click("Logbook")
  expect tab.texts(css(".logbook li")) == [
    "The riggers want a word · Your plan: Give them a share of the takings.",
    "They want to see it again · Your plan: Fly a dummy in your coat, with fireworks.",
    "You gave the purse to Pim.",
  ]
}

// Leaves every dilemma to the troupe, and gives the powers to Zofia and Bruno by turns.
fn reach_farewell() -> BrowserTab {
  tab = begin()
  for town in 0..8 {
    for _ in 0..2 {
      tab.click(css(".actions button"))
      while tab.is_visible("Consent") { tab.click("Consent") }
      tab.click("Carry on")
    }

    heir = if town % 2 == 0 { "Zofia" } else { "Bruno" }
    for target in ["Pim", "Spend the evening with Pim", css(".powers button:first-child"), heir] {
      tab.click(target)
    }

    tab.click(css(".actions button"))
  }

  tab
}

fn take_seat(tab: BrowserTab) {
  tab.click("Daring: Go higher than I did.")
  tab.click("Say it, and take your seat")
}

test "the final show offers no choices, and plays to the end by itself" with test_tabs {
  tab = reach_farewell()
  expect tab.is_disabled("Choose your words")
  take_seat(tab)
  for act in [
    "one: The doors",
    "two: The grand entry",
    "three: The high trapeze",
    "four: The teeterboard",
  ] {
    expect tab.texts(css("h2")) == ["Act {act}"]
    expect tab.texts(css(".story button")) == ["Pause", "Applaud"]
    expect (tab.count(css("[data-sight=dark]")) == 1) == tab.is_visible("Nothing is agreed")
    wait(30.1s)
  }

  expect tab.texts(css("h2")) == ["The last fold of the canvas"]
  expect tab.count(css(".fate .token")) == 8
  tab.click("Play another season")
  expect tab.texts(css(".level")) == ["8", "6", "7"]
}

test "the show waits while it's paused, or while you're in another tab" with test_tabs {
  tab = reach_farewell()
  take_seat(tab)
  tab.click("Pause")
  tab.click("Applaud")
  wait(2m)
  expect tab.texts(css("h2")) == ["Act two: The grand entry"]
  tab.click("Play")
  tab.hide()
  wait(2m)
  tab.show()
  expect tab.texts(css("h2")) == ["Act two: The grand entry"]
  wait(31s)
  expect tab.texts(css("h2")) == ["Act three: The high trapeze"]
}

test "a reload doesn't take a gift back" with test_tabs {
  tab = reach_first_handover()
  for target in [role(:button, "Tent"), "Kit", "Give the tent to Kit"] { tab.click(target) }
  before = tab.screen()
  tab.reload()
  expect tab.screen() == before and before.contains("Kit holds Tent.")
}

test "a gift made in one tab ends the half-made choice in another" with test_tabs {
  first = reach_first_handover()
  second = open_tab("/")
  for target in [role(:button, "Tent"), "Pim"] { second.click(target) }
  expect second.is_visible("Give the tent to Pim")
  for target in [role(:button, "Tent"), "Kit", "Give the tent to Kit"] { first.click(target) }
  wait(1s)
  expect not second.is_visible("Give the tent to Pim")
  expect second.count(css(".balloon.lit")) == 0
  expect second.count(css("[data-who=kit] .token")) == 1
}

test "a save that can't be read leads to the first screen" with test_tabs {
  tab = begin()
  tab.store(:local, "season", `{"seed":1,"moves":["consent"]}`)
  tab.reload()
  tab.click("Begin the last tour")
  expect tab.texts(css(".level")) == ["8", "6", "7"]
}

test "the game can be played when the browser won't save it" with test_tabs {
  tab = open_tab("/")
  tab.set_storage_full(true)
  for target in ["Begin the last tour", "Do nothing", "Carry on"] { tab.click(target) }
  expect tab.texts(css("h2")) == ["They want to see it again"]
}

test "starting over asks first" with test_tabs {
  tab = reach_first_evening()
  tab.click("Start over")
  tab.click("Cancel")
  expect tab.texts(css(".level")) == ["4", "9", "10"]
  tab.click("Start over")
  tab.click("Abandon it")
  expect tab.texts(css(".level")) == ["8", "6", "7"]
}

test "reading the rules leaves a half-made choice as it was" with test_tabs {
  tab = reach_first_evening()
  tab.click("Kit")
  tab.click("How to play")
  expect tab.is_visible("How a holder decides")
  tab.click("Back to the circus")
  expect not tab.is_visible("How a holder decides")
  expect tab.is_visible("Spend the evening with Kit")
}

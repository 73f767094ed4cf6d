import test_tabs { css }
import ../driving {
  cash_shown, gauges, give, open_saved, reach_first_handover, reach_first_town, reach_flood,
}
import ../rules/cast { Power }
import ../rules/dilemma { Choice }
import ../rules/meeting { Stance }
import ../story/players { play_through }
import ../story/saves { steps_of }

with test_tabs

test "at first every plan is yours to order, and doing nothing has a price" {
  tab = reach_first_town()
  expect tab.count(css(".menu .plan")) == 3 and tab.count(css(".others")) == 0
  tab.click("Do nothing")
  expect gauges(tab) != "8 6 7"
}

test "pointing at a plan lights the balloons that it needs" {
  tab = reach_first_town()
  tab.hover(css(".plan:first-of-type"))
  expect tab.count(css(".balloon.lit")) == tab.count(css(".plan:first-of-type .needs li"))
  tab.hover(css("h1"))
  expect tab.count(css(".balloon.lit")) == 0
}

test "a plan leaves your menu with its power, and each holder's leaning is shown" {
  tab = reach_first_handover()
  give(tab, :tent, :kit)
  expect tab.texts(css(".others h4")) == ["Lend it, and throw in the white horses"]
  expect tab.texts(css(".others button")) == ["Advise"]
  expect tab.texts(css(".others .needs small")) == ["Kit won't agree", "yours", "yours"]
  expect tab.texts(css(".menu .needs small")) == ["yours", "Kit is for it", "yours"]
  expect tab.texts(css(".others .effect")) == ["−2 Cash", "+1 Renown", "+2 Spirits"]
  expect tab.texts(css(".actions .effect")) == ["−1 Cash", "−1 Renown"]
}

test "the forecast says when only a plea will do" {
  expect reach_flood(:safety, :bruno).is_visible("Bruno will if you plead")
}

test "someone with no feelings about a plan will agree if you ask" {
  expect reach_flood(:tent, :bruno).is_visible("Bruno will if you ask")
}

test "a plan that costs more than you have can't be ordered" {
  tab = reach_first_handover()
  give(tab, :bill, :kit)
  for plan in ["Lend it, and throw in the white horses", "Go forty miles round by the old road"] {
    expect not tab.is_visible("Not enough cash")
    tab.click("Order: {plan}")
    tab.click("Carry on")
  }

  tab.click("Kit")
  tab.click("Spend the evening with Kit")
  give(tab, :route, :kit)
  expect cash_shown(tab) == 0
  expect tab.is_visible("Not enough cash")
}

// What the page should say of a power's holder, found by holding each meeting that you could call.
fn foreseen(season: Season, choice: Choice, power: Power) -> Text {
  :performer(who) = season.powers.holder(power) else return "yours"
  stances: List<Stance> = [:quiet, :backing(choice), :pleading(choice)]
  first_yes = stances.find_where(stance => season.meeting(stance).opinion(who, choice).total() > 0)
  words = ["is for it", "will if you ask", "will if you plead", "won't agree"]
  "{who.label} {words[first_yes else 3]}"
}

test "through a whole season, each plan shows the forecast for its own holders" {
  set_time_limit(120s)
  for step in steps_of(play_through(9, :thoughtful)) {
    season = step.before
    if season.phase != :deciding { continue }
    tab = open_saved(step.save_before)
    shown = season.menu() + Choice.all.filter(choice => not season.menu().has(choice))
    expect tab.texts(css(".plan .needs small")) == shown.flat_map(choice => {
      season.meeting(:quiet).plan(choice).needs().map(power => foreseen(season, choice, power))
    })

    tab.close()
  }
}

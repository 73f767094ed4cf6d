import test_tabs { css }
import ../driving { reach_first_town, give, reach_first_handover, reach_flood }

with test_tabs

test "at first every plan is yours to order, and doing nothing has a price" {
  tab = reach_first_town()
  expect tab.count(css(".menu .plan")) == 3 and tab.count(css(".others")) == 0
  tab.click("Do nothing")
  expect tab.texts(css(".level")) != ["8", "6", "7"]
}

test "pointing at a plan lights the balloons that it needs" {
  tab = reach_first_town()
  tab.hover(css(".plan:first-of-type"))
  expect tab.count(css(".balloon.lit")) == tab.count(css(".plan:first-of-type .needs li"))
  tab.hover(css("h1"))
  expect tab.count(css(".balloon.lit")) == 0
}

test "a plan leaves your menu with its power, and each holder's leaning is shown" {
  tab = reach_first_handover()
  give(tab, :tent, :kit)
  expect tab.texts(css(".others h4")) == ["Lend it, and throw in the white horses"]
  expect tab.texts(css(".others button")) == ["Advise"]
  expect tab.texts(css(".others .needs small")) == ["Kit won't agree", "yours"]
  expect tab.texts(css(".menu .needs small")) == ["yours", "Kit is for it", "yours"]
  expect tab.texts(css(".others .effect")) == ["−2 Cash", "+1 Renown", "+2 Spirits"]
  expect tab.texts(css(".actions .effect")) == ["−1 Cash", "−1 Renown"]
}

test "the forecast says when only a plea will do" {
  expect reach_flood(:safety, :bruno).is_visible("Bruno will if you plead")
}

test "someone with no feelings about a plan will agree if you ask" {
  expect reach_flood(:tent, :bruno).is_visible("Bruno will if you ask")
}

test "a plan that costs more than you have can't be ordered" {
  tab = reach_first_handover()
  give(tab, :bill, :kit)
  for plan in ["Lend it, and throw in the white horses", "Go forty miles round by the old road"] {
    expect not tab.is_visible("Not enough cash")
    tab.click("Order: {plan}")
    tab.click("Carry on")
  }

  tab.click("Kit")
  tab.click("Spend the evening with Kit")
  give(tab, :route, :kit)
  expect tab.texts(css(".level"))[0] == "0"
  expect tab.is_visible("Not enough cash")
}

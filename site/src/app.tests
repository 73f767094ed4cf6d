import test_tabs { css, open_tab }

test "the ringmaster starts with all eight balloons" with test_tabs {
  tab = open_tab("/")
  expect tab.count(css(".balloon")) == 8
  expect tab.attribute(css(".scene"), "aria-label")
    == "You hold Hiring, Route, Purse, Safety, Bill, Tent, Animals, Megaphone."
}

test "the gauges and the tour start where the season does" with test_tabs {
  tab = open_tab("/")
  expect tab.texts(css(".gauge dt")) == ["Cash", "Renown", "Spirits"]
  expect tab.texts(css(".level")) == ["8", "6", "7"]
  expect tab.texts(css("[aria-current]")) == ["Little Tumbling"]
}

test "at first every plan is yours to order, and doing nothing has a price" with test_tabs {
  tab = open_tab("/")
  expect tab.count(css(".menu .plan")) == 3 and tab.count(css(".others")) == 0
  tab.click("Do nothing")
  expect tab.texts(css(".level")) != ["8", "6", "7"]
}

test "pointing at a plan lights the balloons that it needs" with test_tabs {
  tab = open_tab("/")
  tab.hover(css(".plan:first-of-type"))
  expect tab.count(css(".balloon.lit")) == tab.count(css(".plan:first-of-type .needs li"))
  tab.hover(css("h1"))
  expect tab.count(css(".balloon.lit")) == 0
}

test "an order is carried out, and the troupe judges you by it" with test_tabs {
  tab = open_tab("/")
  tab.click("Order: Give them a share of the takings")
  expect tab.texts(css(".stamp")) == ["Carried"]
  expect tab.texts(css(".result .effect")) == ["−2 Cash", "+3 Spirits"]
  expect tab.texts(css(".level")) == ["6", "6", "10"]
  expect tab.texts(css(".changes li"))
    == ["Odile's trust −1", "Pim's trust +1", "Renata's trust −1", "Kit's trust +1"]
}

test "a double click makes one move" with test_tabs {
  tab = open_tab("/")
  tab.double_click("Do nothing")
  expect tab.is_visible("Nothing is agreed")
}

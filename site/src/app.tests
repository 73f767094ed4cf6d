import test_tabs { css, open_tab }

test "the ringmaster starts with all eight balloons" with test_tabs {
  tab = open_tab("/")
  expect tab.count(css(".balloon")) == 8
  expect tab.attribute(css(".scene"), "aria-label")
    == "You hold Hiring, Route, Purse, Safety, Bill, Tent, Animals, Megaphone."
}

test "the gauges and the tour start where the season does" with test_tabs {
  tab = open_tab("/")
  expect tab.texts(css(".gauge dt")) == ["Cash", "Renown", "Spirits"]
  expect tab.texts(css(".level")) == ["8", "6", "7"]
  expect tab.texts(css("[aria-current]")) == ["Little Tumbling"]
}

test "at first every plan is yours to order, and doing nothing has a price" with test_tabs {
  tab = open_tab("/")
  expect tab.count(css(".menu .plan")) == 3 and tab.count(css(".others")) == 0
  tab.click("Do nothing")
  expect tab.texts(css(".level")) != ["8", "6", "7"]
}

test "pointing at a plan lights the balloons that it needs" with test_tabs {
  tab = open_tab("/")
  tab.hover(css(".plan:first-of-type"))
  expect tab.count(css(".balloon.lit")) == tab.count(css(".plan:first-of-type .needs li"))
  tab.hover(css("h1"))
  expect tab.count(css(".balloon.lit")) == 0
}

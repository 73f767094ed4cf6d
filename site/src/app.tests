import test_tabs { css, open_tab }

test "the ringmaster starts with all eight balloons" with test_tabs {
  tab = open_tab("/")
  expect tab.count(css(".balloon")) == 8
  expect tab.attribute(css(".scene"), "aria-label")
    == "You hold Hiring, Route, Purse, Safety, Bill, Tent, Animals, Megaphone."
}

test "the gauges and the tour start where the season does" with test_tabs {
  tab = open_tab("/")
  expect tab.texts(css(".gauge dt")) == ["Cash", "Renown", "Spirits"]
  expect tab.texts(css(".level")) == ["8", "6", "7"]
  expect tab.texts(css("[aria-current]")) == ["Little Tumbling"]
}

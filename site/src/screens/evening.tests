import test_tabs { css }
import ../driving { gauges, idle_through, reach_first_evening }

with test_tabs

test "the evening accounts for the takings" {
  tab = reach_first_evening()
  expect tab.texts(css(".takings p")) == ["With a renown of 9, the house paid 1. Wages came to 3."]
  expect tab.texts(css(".takings .effect")) == ["−2 Cash"]
  expect gauges(tab) == "4 9 10"
}

test "an evening is for one guest or two, and a third takes the first one's stool" {
  tab = reach_first_evening()
  expect tab.is_disabled("Choose one or two guests")
  tab.click("Pim")
  expect tab.texts(css(".changes li")) == ["Pim's trust +1", "Pim's hearts +1"]
  tab.click("Zofia")
  tab.click("Renata")
  expect tab.texts(css(".changes li")) == ["Zofia and Renata's bond +2"]
  tab.click("Zofia")
  expect tab.is_visible("Spend the evening with Renata")
}

test "a supper that would change nothing says so, and can still be had" {
  tab = reach_first_evening()
  for guest in ["Bruno", "Pim"] { tab.click(guest) }
  expect tab.count(css(".changes li")) == 0
  expect tab.texts(css(".preview p"))
    == ["They couldn't be any fonder than they are.", "No forecast would change."]
  for target in ["Spend the evening with Bruno and Pim", "Bonds"] { tab.click(target) }
  expect tab.texts(css("h2")) == ["Supper with Bruno and Pim", "Let one go"]
  expect tab.texts(css(".bonds dl > *"))[..2] == ["Devoted (+2)", "Bruno and Pim"]
}

test "the accounts name whoever is carrying too much" {
  tab = idle_through([(:hiring, :kit), (:animals, :kit), (:megaphone, :kit)])
  while not tab.is_visible("After the show") { tab.click(css(".actions button:last-child")) }
  expect tab.has_text(css(".takings"), "Everyone feels the strain on Kit.")
}

test "the accounts show what really changed, so an empty cash box pays no wages" {
  tab = idle_through([(:hiring, :pim), (:animals, :kit)])
  for _ in 0..2 {
    tab.click(css(".actions button"))
    while tab.is_visible("Refuse") { tab.click("Refuse") }
    tab.click("Carry on")
  }

  expect tab.texts(css(".takings p")) == ["With a renown of 2, the house paid 0. Wages came to 3."]
  expect tab.texts(css(".takings .effect")) == ["No change"]
}

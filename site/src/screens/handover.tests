import test_tabs { css, role }
import ../driving { give, idle_through, open_saved, reach_first_evening, reach_first_handover }
import ../story/saves { first_moves, golden }

with test_tabs

test "a gift needs a power and an heir, says whom it will hurt, and moves a balloon" {
  tab = reach_first_handover()
  expect tab.texts(css(".ahead .tokens > span")) == ["Animals", "Safety", "Route", "Purse"]
  tab.click(role(:button, "Purse"))
  expect tab.is_disabled("Choose a power and an heir")
  tab.click("Pim")
  expect tab.texts(css(".changes li"))
    == ["Pim's trust +1", "Pim's hearts +1", "Odile and Pim's bond −1"]
  tab.click("Give the purse to Pim")
  expect tab.attribute(css(".scene"), "aria-label")
    == "You hold Hiring, Route, Safety, Bill, Tent, Animals, Megaphone. Pim holds Purse."
  expect tab.texts(css("[aria-current]")) == ["Ferrymead"]
}

test "a balloon's string runs to its holder's hand" {
  tab = reach_first_handover()
  give(tab, :hiring, :odile)

  // Odile stands at 432 and you stand at 78, each with a hand 36 to the right.
  expect tab.count(css(`.tether[style*="translate(468px"]`)) == 1
  expect tab.count(css(`.tether[style*="translate(114px"]`)) == 7
  expect tab.count(css(`.balloon.power-hiring[style*="translate(460px"]`)) == 1
}

test "a power that's gone can't be chosen again, and a third gift to one heir gets a warning" {
  tab = idle_through([(:purse, :kit), (:animals, :kit)])
  while not tab.is_visible("After the show") { tab.click(css(".actions button:last-child")) }
  tab.click("Kit")
  tab.click("Spend the evening with Kit")
  expect tab.texts(css(".powers button"))
    == ["Hiring", "Route", "Safety", "Bill", "Tent", "Megaphone"]
  tab.click(role(:button, "Tent"))
  tab.click("Pim")
  expect tab.count(css(".strain")) == 0
  tab.click("Kit")
  expect tab.count(css(".strain")) == 1
}

test "the last gift gets no warning of strain, since no night is left" {
  tab = open_saved(first_moves(golden(:third_encore), 47))
  for target in [role(:button, "Purse"), "Zofia"] { tab.click(target) }
  expect tab.texts(css(".ahead b")) == ["Next is the final show."]
  expect tab.count(css("[data-who=zofia] .token")) == 2
  expect tab.is_visible("Give the purse to Zofia") and tab.count(css(".strain")) == 0
}

test "an heir's thanks depend on whether they wished for the gift" {
  expect idle_through([(:purse, :odile)]).has_text(css(".thanks"), "I foresaw this.")
  expect idle_through([(:tent, :odile)]).has_text(css(".thanks"), "You'll want a receipt.")
}

test "the evening's story has its own heading, and comes before the gift's" {
  tab = reach_first_evening()
  for target in ["Pim", "Bruno", "Spend the evening with Pim and Bruno"] { tab.click(target) }
  expect tab.texts(css("h2, .story .prose")) == [
    "Supper with Pim and Bruno",
    "Pim gets Bruno laughing, and you all have to hold on to the crockery.",
    "Let one go",
  ]
  expect tab.is_focused(css("hgroup h2"))
}

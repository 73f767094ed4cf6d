import test_tabs { css, role }
import ../driving { reach_first_handover }
import ../rules/cast { Performer }

with test_tabs

test "the notes keep up with trust, hearts, powers, bonds and decisions" {
  tab = reach_first_handover()
  tab.click(role(:button, "Purse"))
  tab.click("Pim")
  tab.click("Give the purse to Pim")
  trusts = Performer.all.map(who => tab.count(css("[data-who={who.name}] .trust .full")))
  expect trusts == [2, 1, 0, 3, 0, 3]
  expect Performer.all.map(who => tab.count(css("[data-who={who.name}] .heart")))
    == [0, 1, 0, 1, 0, 0]
  expect tab.attribute(css("[data-who=pim] .token"), "aria-label") == "Purse"

  tab.click("Bonds")
  expect tab.texts(css(".bonds dd")) == [
    "Bruno and Pim",
    "Zofia and Bruno, Zofia and Kit, Odile and Renata",
    "Bruno and Kit, Renata and Kit",
    "Zofia and Renata, Odile and Pim",
  ]
  expect tab.count(css(".bonds line")) == 8 and tab.count(css(".bonds line.sour")) == 4

  tab.click("Logbook")
  expect tab.texts(css(".logbook li")) == [
    "The riggers want a word · Your plan: Give them a share of the takings.",
    "They want to see it again · Your plan: Fly a dummy in your coat, with fireworks.",
    "You gave the purse to Pim.",
  ]
}

import test_tabs { css, role }
import ../driving { idle_through, reach_first_handover, reach_flood }
import ../rules/cast { Power }

with test_tabs

test "a gift shows its heir's forecasts, in the next crisis and the show, and looking gives nothing" {
  tab = reach_first_handover()
  saved = tab.stored(:unsent, "season")
  for target in [role(:button, "Purse"), "Odile"] { tab.click(target) }
  expect tab.texts(css(".in-crisis > *")) == [
    "Next crisis · The bridge is out",
    "Let the elephant ferry the whole town over Odile won't agree",
    "Go forty miles round by the old road Odile is for it",
  ]
  expect tab.texts(css(".in-show p")) == [
    "Act one Roll up the walls and let them all see Odile won't agree",
    "Act four Send your top hat up, for whoever catches it Odile will if your last word suits",
    "Act four Auction it, in aid of next season Odile is for it",
    "Act four Have the elephant give the children rides Odile won't agree",
  ]

  tab.click("Pim")
  expect tab.texts(css(".in-crisis span")) == ["Pim is for it", "Pim is for it"]
  expect tab.texts(css(".in-show span"))
    == ["Pim is for it", "Pim is for it", "Pim won't agree", "Pim is for it"]

  tab.reload()
  expect tab.is_visible(role(:button, "Purse")) and tab.stored(:unsent, "season") == saved
}

// Bruno's aims are −3, and his trust is 2 until the gift makes it 3.
test "the next crisis has the words of its cards, and says if it doesn't need the gift" {
  tab = reach_first_handover()
  for target in [role(:button, "Safety"), "Bruno"] { tab.click(target) }
  expect tab.texts(css(".in-crisis span")) == ["Bruno will if you plead"]
  tab.click(role(:button, "Tent"))
  expect tab.texts(css(".in-crisis span")) == ["Bruno will if you ask"]
  tab.click(role(:button, "Bill"))
  expect tab.texts(css(".in-crisis p")) == ["None of its plans needs the bill."]
}

// Renata's trust is 0 after the raft, and she has no feelings about the auction.
test "an evening shows just the forecasts that it would change" {
  tab = reach_flood(:megaphone, :renata)
  for target in ["Order: Lash the tent poles into a toll raft", "Carry on", "Kit"] {
    tab.click(target)
  }

  expect tab.texts(css(".foreseen p")) == ["No forecast would change."]
  for target in ["Kit", "Renata"] { tab.click(target) }
  expect tab.texts(css(".foreseen p")) == [
    "Act four Auction it, in aid of next season Renata will if your last word suits (was: won't agree)",
  ]
}

// Kit's trust of 5 outweighs even a hatred of tradition.
test "a last word settles each forecast that was waiting for it" {
  tab = idle_through(Power.all.map(power => (power, Performer.kit)))
  tab.click("Daring: Go higher than I did.")
  expect tab.texts(css(".foreseen p"))
    == [
      "Act one Cry a second house at midnight Kit won't agree",
      "Act one Close the doors at nine hundred Kit won't agree",
      "Act two Bring the parade in through the town gates Kit is for it",
      "Act two Have everyone simply walk on together Kit won't agree",
      "Act three Put every hand on the rope, and fly Kit is for it",
      "Act four Send your top hat up, for whoever catches it Kit is for it",
    ].map(line => "{line} (was: will if your last word suits)")
}

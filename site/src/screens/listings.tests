import test_tabs { css }
import ../driving {
  give, holders_of, idle_through, open_saved, reach_first_handover, reach_first_town, usual_seed,
}
import ../rules/cast { Performer, Power }
import ../rules/edition { Edition }
import ../story/finale
import ../story/players { play_through }

with test_tabs

const rides = "[data-act=four] [data-plan=third]"

test "in the first town the programme has twelve plans, all yours, with no forecast and no story" {
  tab = reach_first_town()
  tab.click("Programme")
  expect tab.texts(css(".programme h3")) == finale.acts.map(act => act.title)
  expect tab.texts(css(".listing h4"))
    == finale.acts.flat_map(act => act.plans.map(plan => plan.label))
  expect tab.texts(css(".listing .needs small")) == List.filled(25, Text("yours"))
  expect tab.texts(css("{rides} .needs b")) == ["Animals", "Purse"]
  expect tab.texts(css("{rides} .aim")) == ["Generosity", "Novelty"]
  expect tab.texts(css("{rides} .effect")) == ["−1 Cash", "+1 Spirits"]

  shown = tab.screen()
  for act in finale.acts {
    expect not shown.contains(act.story)
    expect act.plans.all(plan => not shown.contains(plan.outcome.story))
  }
}

test "the programme lists the powers of the season's own edition" {
  (edition, needs) = each((Edition.first, "Animals"), (Edition.second, "Animals Purse"))
  tab = open_saved(usual_seed, [], edition: edition)
  tab.click("Programme")
  expect tab.texts(css("{rides} .needs b")).join(" ") == needs
}

test "each performer among a plan's holders has a forecast" {
  tab = reach_first_handover()
  tab.click("Programme")
  give(tab, :purse, :odile)
  expect holders_of(tab, :one, :first) == ["yours", "Odile won't agree", "yours"]
  expect holders_of(tab, :four, :first) == ["yours", "yours", "Odile will if your last word suits"]
  expect holders_of(tab, :four, :second) == ["Odile is for it", "yours"]
}

test "an act that has been played has its result, and no forecasts" {
  tab = open_saved(3, play_through(3, :thoughtful, edition: :second).1, edition: :second)
  tab.click("Programme")
  expect tab.texts(css(".played b")) == [
    "Carried: Roll up the walls and let them all see.",
    "Carried: Let the goose lead, in a small top hat.",
    "Nothing was agreed.",
    "Carried: Send your top hat up, for whoever catches it.",
  ]
  expect tab.texts(css("[data-act=three] .played .effect")) == ["−2 Renown", "−2 Spirits"]
  expect tab.count(css(".programme [data-leaning]")) == 0
}

// Kit has no feelings about putting every hand on the rope, which is daring and generous.
test "the programme counts a last word once it's picked, in its tab and on that screen" {
  tab = idle_through(Power.all.map(power => (power, Performer.kit)))
  tab.click("Programme")
  expect holders_of(tab, :three, :second)[0] == "Kit will if your last word suits"
  for (word, forecast) in [
    ("Daring: Go higher than I did.", "Kit is for it"),
    ("Thrift: Keep something for winter.", "Kit won't agree"),
  ] {
    tab.click(word)
    expect holders_of(tab, :three, :second)[0] == forecast
    expect not tab.has_text(css(".notes"), "last word suits")
    expect tab.texts(css(".story .listing")) == tab.texts(css(".notes .listing"))
  }

  tab.reload()
  expect tab.is_disabled("Choose your words") and tab.has_text(css(".story"), "last word suits")
}

test "the programme can be read during the show, and follows it act by act" {
  tab = idle_through(Power.all.map(power => (power, Performer.kit)))
  for target in ["Daring: Go higher than I did.", "Say it, and take your seat", "Programme"] {
    tab.click(target)
  }

  expect tab.texts(css(".played b")) == ["Nothing was agreed."]
  expect holders_of(tab, :one, :third) == ["Kit"]
  expect holders_of(tab, :three, :second) == ["Kit is for it", "Kit is for it"]
  tab.click("Applaud")
  expect tab.texts(css(".played b"))
    == ["Nothing was agreed.", "Carried: Let the goose lead, in a small top hat."]
}

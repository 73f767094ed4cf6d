import test_tabs { BrowserTab, css }
import ../driving {
  cash_shown, click_through, forecasts_of, gauges, give, idle_through, open_saved, open_start_of,
  pick_last_word, reach_first_handover, reach_first_town, usual_seed,
}
import ../rules/cast { Performer, Power }
import ../rules/dilemma { Act, Choice }
import ../rules/edition { Edition }
import ../story/finale
import ../story/players { play_through }
import ../story/saves { first_moves, golden, journal_of, steps_of }

with test_tabs

const rides = "[data-act=four] [data-plan=third]"

test "in the first town the programme has twelve plans, all yours, with no forecast and no story" {
  tab = reach_first_town()
  tab.click("Programme")
  expect tab.texts(css(".programme h3")) == finale.acts.map(act => act.title)
  expect tab.texts(css(".listing h4"))
    == finale.acts.flat_map(act => act.plans.map(plan => plan.label))
  expect tab.texts(css(".listing .needs small")) == List.filled(25, Text("yours"))
  expect tab.texts(css("{rides} .needs b")) == ["Animals", "Purse"]
  expect tab.texts(css("{rides} .aim")) == ["Generosity", "Novelty"]
  expect tab.texts(css("{rides} .effect")) == ["−1 Cash", "+1 Spirits"]

  shown = tab.screen()
  for act in finale.acts {
    expect not shown.contains(act.story)
    expect act.plans.all(plan => not shown.contains(plan.outcome.story))
  }
}

test "the programme lists the powers of the season's own edition" {
  (edition, needs) = each((Edition.first, "Animals"), (Edition.second, "Animals Purse"))
  tab = open_saved(journal_of(usual_seed, [], edition: edition))
  tab.click("Programme")
  expect tab.texts(css("{rides} .needs b")).join(" ") == needs
}

test "the programme marks the four plans of an encore, and says so" {
  tab = reach_first_town()
  tab.click("Programme")
  expect tab.count(css(".for-encore")) == 4 and tab.count(css("[data-plan=first] .for-encore")) == 4
  expect tab.is_visible(
    "A triumph earns an encore if every act carries its first plan. Those four are marked."
  )
}

test "each performer among a plan's holders has a forecast" {
  tab = reach_first_handover()
  tab.click("Programme")
  give(tab, :purse, :odile)
  expect forecasts_of(tab, :one, :first) == ["yours", "Odile won't agree", "yours"]
  expect forecasts_of(tab, :four, :first)
    == ["yours", "yours", "Odile will if your last word suits"]
  expect forecasts_of(tab, :four, :second) == ["Odile is for it", "yours"]
}

test "an act that has been played has its result, and no forecasts" {
  tab = open_saved(play_through(3, :thoughtful, edition: :second))
  tab.click("Programme")
  expect tab.texts(css(".played b")) == [
    "Carried: Roll up the walls and let them all see.",
    "Carried: Let the goose lead, in a small top hat.",
    "Nothing was agreed.",
    "Carried: Send your top hat up, for whoever catches it.",
  ]
  expect tab.texts(css("[data-act=three] .played .effect")) == ["−2 Renown", "−2 Spirits"]
  expect tab.count(css(".programme [data-leaning]")) == 0
}

// Kit has no feelings about putting every hand on the rope, which is daring and generous.
test "the programme counts a last word once it's picked, in its tab and on that screen" {
  tab = idle_through(Power.all.map(power => (power, Performer.kit)))
  tab.click("Programme")
  expect forecasts_of(tab, :three, :second)[0] == "Kit will if your last word suits"
  for (word, forecast) in [
    ("Daring: Go higher than I did.", "Kit is for it"),
    ("Thrift: Keep something for winter.", "Kit won't agree"),
  ] {
    tab.click(word)
    expect forecasts_of(tab, :three, :second)[0] == forecast
    expect not tab.has_text(css(".notes"), "last word suits")
    expect tab.texts(css(".story .listing")) == tab.texts(css(".notes .listing"))
  }

  tab.reload()
  expect tab.is_disabled("Choose your words") and tab.has_text(css(".story"), "last word suits")
}

test "the programme can be read during the show, and follows it act by act" {
  tab = idle_through(Power.all.map(power => (power, Performer.kit)))
  for target in ["Daring: Go higher than I did.", "Say it, and take your seat", "Programme"] {
    tab.click(target)
  }

  expect tab.texts(css(".played b")) == ["Nothing was agreed."]
  expect forecasts_of(tab, :one, :third) == ["Kit"]
  expect forecasts_of(tab, :three, :second) == ["Kit is for it", "Kit is for it"]
  tab.click("Applaud")
  expect tab.texts(css(".played b"))
    == ["Nothing was agreed.", "Carried: Let the goose lead, in a small top hat."]
}

test "an act that sours a bond can change a later act's forecast, and its vote" {
  tab = open_saved(golden(:souring))
  tab.click("Programme")
  pick_last_word(tab, :daring)
  expect tab.texts(css(".notes [data-act=two] [data-plan=first] h4"))
    == ["Bring the parade in through the town gates"]
  expect forecasts_of(tab, :two, :first).sorted()
    == ["Kit is for it", "Odile is for it", "Pim is for it"]

  tab.click("Say it, and take your seat")
  expect tab.texts(css(".changes li")).has("Odile and Kit's bond −1")
  expect forecasts_of(tab, :two, :first).has("Kit won't agree")
  tab.click("Applaud")
  expect tab.texts(css("[data-act=two] .played b")) == ["Nothing was agreed."]
  expect gauges(tab) == "0 4 0"
}

const cash_warning = "Not enough cash as things stand"

const dear_plans: List<Text> = [
  "Roll up the walls and let them all see",
  "Have the elephant give the children rides",
]

// The plans that have the warning, in the copy of the programme that's in this part of the page.
fn warned_of(tab: BrowserTab, part: Str) -> List<Text> {
  cards = tab.texts(css("{part} .listing"))
  labels = tab.texts(css("{part} .listing h4"))
  expect labels.size == 12
  labels.filter(label => cards.any(card => card.starts_with(label) and card.contains(cash_warning)))
}

test "at the last word, both programmes mark the plans that can't be paid for, and keep their forecasts" {
  tab = open_saved(golden(:penniless))
  expect gauges(tab) == "0 6 1"
  tab.click("Programme")
  pick_last_word(tab, :tradition)
  expect warned_of(tab, ".story") == dear_plans and warned_of(tab, ".notes") == dear_plans
  expect forecasts_of(tab, :one, :first).sorted()
    == ["Kit is for it", "Pim is for it", "Zofia is for it"]
  expect not tab.has_text(css(".preview"), cash_warning)

  tab.click("Say it, and take your seat")
  expect tab.texts(css(".played b")) == ["Carried: Close the doors at nine hundred."]
  expect gauges(tab) == "1 5 1" and warned_of(tab, ".notes").is_empty()
}

test "the programme marks a plan once the night's accounts have taken the last coin" {
  tab = open_saved(first_moves(golden(:penniless), 21))
  tab.click("Programme")
  expect cash_shown(tab) == 1 and warned_of(tab, ".notes").is_empty()
  tab.click("Carry on")
  expect cash_shown(tab) == 0 and warned_of(tab, ".notes") == dear_plans
}

// The coming plans whose cards show a cost that's more than the cash gauge shows.
fn dearer_than_the_gauge(tab: BrowserTab) -> List<Text> {
  cash = cash_shown(tab)
  var labels = List<Text>()
  for act in Act.all {
    if tab.count(css(".notes [data-act={act.name}] .played")) > 0 { continue }
    for choice in Choice.all {
      card = ".notes [data-act={act.name}] [data-plan={choice.name}]"
      effects = tab.texts(css("{card} .effect"))
      cost = effects.filter_map(effect => effect.strip_prefix("−")?.strip_suffix(" Cash")?.to_int())
      if cost.any(coins => coins > cash) { labels.append(tab.texts(css("{card} h4"))) }
    }
  }

  labels
}

test "through whole seasons of each edition, the programme marks just the coming plans that cost more than the gauge shows" {
  set_time_limit(120s)
  whole = play_through(each(6, 7), :careless, edition: each(Edition.all))
  tab = open_start_of(whole)
  tab.click("Programme")
  var warnings = 0
  for step in steps_of(whole) {
    click_through(tab, step)
    dear = dearer_than_the_gauge(tab)
    expect warned_of(tab, ".notes") == dear
    if step.after.phase == :farewell { expect warned_of(tab, ".story") == dear }
    warnings += dear.size
  }

  expect warnings > 0
}

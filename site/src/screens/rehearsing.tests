import test_tabs { BrowserTab, css }
import ../driving {
  forecasts_of, gauges, give, idle_tour, open_saved, reach_first_evening, reach_second_evening,
}
import ../rules/cast { Performer, Power }
import ../rules/edition { Edition }
import ../rules/season { Evening }
import ../story/journal { Journal }
import ../story/saves { at_latest_evening }

with test_tabs

const walls = "Roll up the walls and let them all see"
const top_hat = "Send your top hat up, for whoever catches it"

fn open_plans(tab: BrowserTab) -> List<Text> {
  tab.texts(css(".rehearsable button:not([disabled]) b"))
}

fn prospects(tab: BrowserTab, act: Act) -> List<Text> {
  tab.texts(css(".rehearsable[data-act={act.name}] button small"))
}

// Odile has the purse, and one heart.
fn reach_first_rehearsal() -> BrowserTab {
  tab = reach_second_evening(:purse, :odile)
  tab.click("Rehearsal")
  tab
}

test "on the first evening nothing can be rehearsed, and the page says why" {
  tab = reach_first_evening()
  expect tab.texts(css(".no-rehearsal")) == [
    "Nothing can be rehearsed tonight, since every power is still yours, and only a performer can promise.",
  ]
  tab.click("Rehearsal")
  expect tab.texts(css(".rehearsable [disabled] small"))
    == List.filled(12, Text("No performer has a say in it yet."))
  expect tab.is_disabled("Choose a plan")
}

test "on a later evening when no holder has a heart, the page says that nothing can be rehearsed" {
  tab = reach_second_evening(:bill, :pim)
  expect gauges(tab) == "4 9 9"
  expect tab.texts(css(".no-rehearsal")) == [
    "Nothing can be rehearsed tonight, since no plan that's still open has a holder with a heart to spend on a new promise.",
  ]
}

test "a rehearsal previews the heart that goes and the forecast that changes, and moves no gauge" {
  tab = reach_first_rehearsal()
  expect tab.count(css(".no-rehearsal")) == 0
  expect open_plans(tab) == [
    walls,
    top_hat,
    "Auction it, in aid of next season",
    "Have the elephant give the children rides",
  ]
  tab.click(top_hat)
  expect tab.texts(css(".changes li")) == ["Odile's hearts −1"]
  expect tab.texts(css(".foreseen p"))
    == ["Act four {top_hat} Odile is for it (was: will if your last word suits)"]

  tab.click("Rehearse act four")
  expect tab.texts(css("h2")) == ["Rehearsing act four", "Let one go"]
  expect tab.has_text(css(".story .prose"), "A plank and a barrel")
  expect tab.count(css("[data-who=odile] .heart")) == 0
  expect tab.count(css("[data-who=odile] .trust .full")) == 2
  expect gauges(tab) == "4 9 9"

  tab.reload()
  tab.click("Programme")
  expect tab.count(css(".promised")) == 1
  expect tab.texts(css("[data-act=four] [data-plan=first] .promised"))
    == ["Rehearsed, and promised by Odile."]
  tab.click("Logbook")
  expect tab.texts(css(".logbook li"))[2] == "You rehearsed act four. Odile promised “{top_hat}”."
}

test "a later heir hasn't promised, and can do so at another rehearsal of the same plan" {
  tab = reach_first_rehearsal()
  for target in [top_hat, "Rehearse act four", "Programme"] { tab.click(target) }
  give(tab, :route, :bruno)
  expect forecasts_of(tab, :four, :first) == ["yours", "Bruno won't agree", "Odile is for it"]

  for target in ["Leave it to them", "Carry on", "Leave it to them", "Carry on", "Rehearsal"] {
    tab.click(target)
  }

  expect open_plans(tab) == ["Bring the parade in through the town gates", top_hat]
  expect prospects(tab, :one)[0] == "Odile has no heart to spend."
  expect prospects(tab, :four)
    == ["Bruno would promise.", "Act four already has its plan.", "Act four already has its plan."]
  tab.click(top_hat)
  expect tab.texts(css(".changes li")) == ["Bruno's hearts −1"]
  tab.click("Rehearse act four")
  expect forecasts_of(tab, :four, :first)
    == ["yours", "Bruno will if your last word suits", "Odile is for it"]
  expect tab.texts(css(".promised")) == ["Rehearsed, and promised by Bruno and Odile."]
  tab.click("Logbook")
  expect tab.texts(css(".logbook li")).filter(entry => entry.contains("promised"))
    == ["Bruno", "Odile"].map(name => "You rehearsed act four. {name} promised “{top_hat}”.")
}

const rehearsed_tour: List<(Evening, Power, Performer)> = [
  (:visit(:zofia), :safety, :kit),
  (:visit(:kit), :purse, :odile),
  (:visit(:kit), :megaphone, :zofia),
  (:rehearsal(:three, :second), :bill, :bruno),
  (:rehearsal(:four, :third), :hiring, :zofia),
  (:rehearsal(:two, :third), :route, :kit),
  (:visit(:odile), :animals, :zofia),
  (:rehearsal(:one, :first), :tent, :zofia),
]

test "hearts to spare don't open an act that has its plan, or buy a second promise" {
  tab = open_saved(at_latest_evening(idle_tour(rehearsed_tour)))
  tab.click("Rehearsal")
  expect open_plans(tab) == [walls, "Close the doors at nine hundred"]
  expect tab.count(css("[data-who=kit] .heart")) == 2
  expect prospects(tab, :four)[0] == "Act four already has its plan."
  expect prospects(tab, :three)[1] == "Zofia has no heart to spend. Kit has already promised."
}

test "a promise and a last word add up in the forecast" {
  tab = open_saved(idle_tour(rehearsed_tour))
  tab.click("Programme")
  expect forecasts_of(tab, :four, :third)[1] == "Odile will if your last word suits"
  for (word, forecast) in [
    ("Novelty: Do nothing my way.", "Odile is for it"),
    ("Thrift: Keep something for winter.", "Odile won't agree"),
  ] {
    tab.click(word)
    expect forecasts_of(tab, :four, :third)[1] == forecast
    expect tab.texts(css(".foreseen p:last-child > *")) == [
      "Act four Have the elephant give the children rides",
      "{forecast} (was: will if your last word suits)",
    ]
  }
}

test "in the show a rehearsed plan is heard first if it can be paid for, and each promise adds 3" {
  tab = open_saved(idle_tour(rehearsed_tour))
  expect gauges(tab) == "0 0 0"
  for target in ["Novelty: Do nothing my way.", "Say it, and take your seat"] { tab.click(target) }
  expect tab.texts(css(".unpaid")) == ["“{walls}” can't be paid for, so it's left out."]
  expect tab.is_visible("Nothing is agreed")

  tab.click("Applaud")
  expect tab.texts(css(".motion h3")) == [
    "Zofia's call, as rehearsed Have everyone simply walk on together",
    "Zofia's call Let the goose lead, in a small top hat",
  ]
  expect tab.texts(css(".stamp")) == ["Refused", "Carried"]
  expect tab.texts(css(".voter b"))[0] == "Zofia: no"
  expect tab.texts(css(".sum"))[0] == "aims −4, promise +3"

  tab.click("Applaud")
  expect tab.texts(css(".motion h3"))
    == ["Zofia's call, as rehearsed Put every hand on the rope, and fly"]
  expect tab.texts(css(".voter b")) == ["Zofia: yes", "Kit: yes"]
  expect tab.texts(css(".sum")) == ["aims +3, bonds +1", "bonds +1, promise +3"]

  tab.click("Applaud")
  expect tab.has_text(css("[data-stamp=carried] h3"), "the children rides")
  expect tab.texts(css(".voter b"))[1] == "Odile: yes"
  expect tab.texts(css(".sum"))[1] == "aims −4, trust +3, promise +3"
  expect tab.is_visible("A promise is a debt, and I pay mine.")
  expect gauges(tab) == "0 3 1"
  expect tab.count(css("[data-who=kit] .heart")) == 2
}

test "an older season's evening has previews, and no rehearsal" {
  third_evening = at_latest_evening(idle_tour(rehearsed_tour[..3]))
  tab = open_saved(Journal { ..third_evening, edition: each(Edition.first, Edition.second) })
  tab.click("Kit")
  expect tab.count(css(".foreseen")) == 1 and not tab.screen().lower_ascii().contains("rehears")
}

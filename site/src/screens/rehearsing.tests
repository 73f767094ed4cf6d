import test_tabs { BrowserTab, css }
import ../driving { give, holders_of, reach_first_evening, reach_flood }

with test_tabs

const walls = "Roll up the walls and let them all see"
const top_hat = "Send your top hat up, for whoever catches it"

fn open_plans(tab: BrowserTab) -> List<Text> {
  tab.texts(css(".rehearsable button:not([disabled]) b"))
}

fn prospects(tab: BrowserTab, act: Act) -> List<Text> {
  tab.texts(css(".rehearsable[data-act={act.name}] button small"))
}

// Odile has the purse, and one heart.
fn reach_second_evening() -> BrowserTab {
  tab = reach_flood(:purse, :odile)
  for target in ["Order: Lash the tent poles into a toll raft", "Carry on", "Rehearsal"] {
    tab.click(target)
  }

  tab
}

test "on the first evening nothing can be rehearsed, and the page says why" {
  tab = reach_first_evening()
  expect tab.texts(css(".no-rehearsal")) == [
    "Nothing can be rehearsed tonight, since every power is still yours, and only a performer can promise.",
  ]
  tab.click("Rehearsal")
  expect tab.texts(css(".rehearsable [disabled] small"))
    == List.filled(12, Text("No performer has a say in it yet."))
  expect tab.is_disabled("Choose a plan")
}

test "a rehearsal previews the heart that goes and the forecast that changes, and moves no gauge" {
  tab = reach_second_evening()
  expect tab.count(css(".no-rehearsal")) == 0
  expect open_plans(tab) == [
    walls,
    top_hat,
    "Auction it, in aid of next season",
    "Have the elephant give the children rides",
  ]
  tab.click(top_hat)
  expect tab.texts(css(".changes li")) == ["Odile's hearts −1"]
  expect tab.texts(css(".foreseen p"))
    == ["Act four {top_hat} Odile is for it (was: will if your last word suits)"]

  tab.click("Rehearse act four")
  expect tab.texts(css("h2")) == ["Rehearsing act four", "Let one go"]
  expect tab.has_text(css(".story .prose"), "A plank and a barrel")
  expect tab.count(css("[data-who=odile] .heart")) == 0
  expect tab.count(css("[data-who=odile] .trust .full")) == 2
  expect tab.texts(css(".level")) == ["4", "9", "9"]
}

test "a later heir hasn't promised, and can do so at another rehearsal of the same plan" {
  tab = reach_second_evening()
  for target in [top_hat, "Rehearse act four", "Programme"] { tab.click(target) }
  give(tab, :route, :bruno)
  expect holders_of(tab, :four, :first) == ["yours", "Bruno won't agree", "Odile is for it"]

  for target in ["Leave it to them", "Carry on", "Leave it to them", "Carry on", "Rehearsal"] {
    tab.click(target)
  }

  expect open_plans(tab) == ["Bring the parade in through the town gates", top_hat]
  expect prospects(tab, :one)[0] == "Odile has no heart to spend."
  expect prospects(tab, :four)
    == ["Bruno would promise.", "Act four already has its plan.", "Act four already has its plan."]
  tab.click(top_hat)
  expect tab.texts(css(".changes li")) == ["Bruno's hearts −1"]
  tab.click("Rehearse act four")
  expect holders_of(tab, :four, :first)
    == ["yours", "Bruno will if your last word suits", "Odile is for it"]
}

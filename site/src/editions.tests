// Each edition of the rules, as a player meets it.
import test_tabs { BrowserTab, css }
import ./driving {
  at_the_bridge, click_through, gauges, give, old_save_of, open_old_save, open_saved,
  reach_first_handover, reach_flood, saved_journal,
}
import ./story/journal { read_journal }
import ./story/saves { first_moves, golden, steps_of }

with test_tabs

const ferry = "Let the elephant ferry the whole town over"

fn needs_of(tab: BrowserTab, plan: Str) -> List<Text> {
  at = tab.texts(css(".plan h4")).find(plan) else panic("there's no such plan")
  in_menu = tab.count(css(".menu .plan"))
  (section, place) = if at < in_menu { ("menu", at) } else { ("others", at - in_menu) }
  tab.texts(css(".{section} .plan:nth-of-type({place + 1}) .needs b"))
}

test "a plan that costs cash lists the purse last, with its forecast" {
  tab = reach_flood(:purse, :odile)
  expect gauges(tab) == "4 9 10"
  expect needs_of(tab, ferry) == ["Animals", "Safety", "Route", "Purse"]
  expect tab.texts(css(".plan:first-of-type .needs small"))
    == ["yours", "yours", "yours", "Odile won't agree"]
}

test "you're asked about a performer's plan that would spend from your purse" {
  (answer, expected) = each(("Consent", "3 9 10"), ("Refuse", "2 8 9"))
  tab = reach_first_handover()
  give(tab, :route, :bruno)
  for target in ["Leave it to them", "Carry on", "Leave it to them"] { tab.click(target) }
  expect tab.texts(css("[data-stamp=waiting] h3"))
    == ["Bruno's call Go forty miles round by the old road"]
  expect tab.is_visible("Everyone turns to you. It can't be done without the purse.")
  tab.click(answer)
  expect gauges(tab) == expected and tab.is_visible("Nothing is agreed") == (answer == "Refuse")
}

test "a plan that earns cash doesn't ask the purse" {
  raft = "Lash the tent poles into a toll raft"
  tab = reach_flood(:purse, :odile)
  expect needs_of(tab, raft) == ["Tent", "Route"]
  tab.click("Order: {raft}")
  expect tab.texts(css(".voter b")) == ["You: yes"] and gauges(tab) == "6 9 9"
}

test "the purse's holder hears a plea for a plan that costs cash, and spends a heart on it" {
  tab = reach_flood(:purse, :odile)
  tab.click("Plead: {ferry}")
  expect tab.texts(css(".sum")) == ["aims −4, trust +1, favour +3"]
  expect tab.texts(css(".changes li")) == ["Odile's hearts −1"]
}

test "a season from before there were editions goes on without asking the purse" {
  tab = open_old_save(at_the_bridge)
  expect needs_of(tab, ferry) == ["Animals", "Safety", "Route"]
  tab.click("Order: {ferry}")
  expect tab.texts(css(".voter b")) == ["You: yes"] and gauges(tab) == "3 12 11"
  tab.reload()
  expect gauges(tab) == "3 12 11"

  for heir in ["Zofia", "Kit"] {
    while not tab.is_visible("After the show") { tab.click(css(".actions button:last-child")) }
    for target in ["Pim", "Spend the evening with Pim", css(".powers button:last-child"), heir] {
      tab.click(target)
    }

    tab.click(css(".actions button"))
  }

  while not tab.is_visible("A gale is coming") { tab.click(css(".actions button:last-child")) }
  expect needs_of(tab, "Pay the lifeboat crew to man the ropes") == ["Hiring", "Tent"]
}

test "the road ahead of a first-edition season doesn't list the purse" {
  journal = read_journal(at_the_bridge) else panic("the save can't be read")
  tab = open_saved(first_moves(journal, 5))
  expect tab.texts(css(".ahead .tokens > span")) == ["Animals", "Safety", "Route"]
}

test "starting over from an old season brings the new rules, and a reload keeps them" {
  tab = open_old_save(at_the_bridge)
  for target in ["Start over", "Abandon it", "Do nothing", "Carry on"] { tab.click(target) }
  for _ in 0..2 {
    expect needs_of(tab, "Lock up the teeterboard and offer refunds") == ["Safety", "Purse"]
    tab.reload()
  }
}

test "an old season can be clicked through to its old ending, and the next has the new rules" {
  set_time_limit(120s)
  (whole, ending) = each((golden(:triumph), "15 17 14"), (golden(:muddle), "10 20 2"))
  tab = open_old_save(old_save_of(whole.seed, []))
  for step in steps_of(whole) { click_through(tab, step) }
  expect gauges(tab) == ending and saved_journal(tab) == whole
  for target in ["Play another season", "Begin a new season"] { tab.click(target) }
  expect saved_journal(tab).edition == :third
}

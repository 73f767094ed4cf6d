import test_tabs { css, open_tab, role }
import ./driving {
  click_through, every_kind_of_screen, gauges, open_saved, open_start_of, reach_first_evening,
  reach_first_town, saved_journal,
}
import ./rules/cast { Performer, Power }
import ./rules/samples { levels }
import ./story/matters
import ./story/players { Player, play_through }
import ./story/saves { journal_of, steps_of }
import ./story/script { script_for }
import ./story/towns { Town }

with test_tabs

test "the ringmaster starts with all eight balloons" {
  tab = reach_first_town()
  expect tab.count(css(".balloon")) == 8
  expect tab.attribute(css(".scene"), "aria-label")
    == "You hold Hiring, Route, Purse, Safety, Bill, Tent, Animals, Megaphone."
}

test "the gauges and the tour start where the season does" {
  tab = reach_first_town()
  expect tab.texts(css(".gauge dt")) == ["Cash", "Renown", "Spirits"]
  expect gauges(tab) == "8 6 7"
  expect tab.texts(css("[aria-current]")) == ["Little Tumbling"]
}

test "a double click makes one move" {
  tab = reach_first_town()
  tab.double_click("Do nothing")
  expect tab.is_visible("Nothing is agreed")
}

test "a gauge's bar is as long as its level" {
  tab = reach_first_town()
  for (gauge, width) in [("cash", 40), ("renown", 30), ("spirits", 35)] {
    expect tab.count(css(".gauge-{gauge} .fill[style*='width: {width}%']")) == 1
  }
}

// A keyboard can show only the tips of buttons, so any other has to be said somewhere else.
test "on any screen, a tip that only a mouse can show tells nothing that a keyboard can't find" {
  set_time_limit(120s)
  first = reach_first_town()
  first.press_in("How to play", "enter")
  readable = first.texts(css(".help, .profile h3")).join(" ")
  first.close()

  names = Power.all.map(power => power.label)
    + Performer.all.map(who => who.label)
    + Town.all.map(town => town.label)
    + ["The final show"]
  tips = names.filter(name => readable.contains(name)).map(name => "[data-tip='{name}']")
  expect readable.contains("12 or more on all three gauges")
  found = (tips + ["[data-tip='Aim to end the season at 12 or more']", "button"]).join(", ")
  for screen in every_kind_of_screen() {
    tab = open_saved(screen.journal)
    expect tab.count(css("[data-tip]")) > 0 and tab.count(css("[data-tip]:not({found})")) == 0
    for note in ["Bonds", "Logbook", "Programme"] {
      tab.click(note)
      expect tab.count(css("[data-tip]:not({found})")) == 0
    }

    tab.close()
  }
}

test "the first screen starts a season, and hands the focus to its first dilemma" {
  tab = open_tab("/")
  tab.click("Begin the last tour")
  expect tab.is_focused(css("h2"))
  tab.click("Do nothing")
  expect tab.is_focused(css("h2"))
}

test "the README's walk to the first gift works, whichever dilemma is drawn first" {
  set_time_limit(120s)
  for matter in matters.all {
    seed = List.filled_by(200, seed => seed).first_where(seed => script_for(seed)[0] == matter)
      else panic("no seed draws it first")
    tab = open_saved(journal_of(seed, []))
    expect gauges(tab) == "8 6 7" and tab.texts(css("h2")) == [matter.title]
    for target in ["Do nothing", "Carry on"] { tab.click(target) }
    expect tab.texts(css("h2")) == ["They want to see it again"]
    for target in [
      "Order: Fly a dummy in your coat, with fireworks",
      "Carry on",
      "Bruno",
      "Spend the evening with Bruno",
      role(:button, "Purse"),
      "Odile",
      "Give the purse to Odile",
    ] {
      tab.click(target)
    }

    expect tab.texts(css("[aria-current]")) == ["Ferrymead"]
    expect tab.texts(css(".thanks b")) == ["Odile has the purse now."]
    tab.close()
  }
}

test "whole seasons can be played by clicking, and a gift never returns to the menu" {
  set_time_limit(120s)
  whole = play_through(each(0..3), each(Player.careless, Player.thoughtful))
  tab = open_start_of(whole)
  var given = List<Power>()
  for step in steps_of(whole) {
    click_through(tab, step)
    expect saved_journal(tab) == step.save_after
    if step.move is :give(power, _) { given.push(power) }
    expect gauges(tab) == levels(step.after.fortunes)
    expect tab.count(css(".profile .token")) == given.size
    leads = tab.texts(css(".menu .needs li:first-child b"))
    expect given.all(power => not leads.has(power.label))
  }

  expect tab.is_visible("Play another season")
}

test "clicking about at random breaks nothing" {
  set_time_limit(120s)
  reach_first_evening().run_random_steps(150)
}

import test_tabs { css }
import ../driving {
  at_the_bridge, open_old_save, open_saved, reach_first_evening, reach_first_town, usual_seed,
}
import ../story/saves { journal_of }

with test_tabs

test "reading the rules leaves a half-made choice as it was" {
  tab = reach_first_evening()
  tab.click("Kit")
  tab.click("How to play")
  expect tab.is_visible("How a holder decides")
  tab.click("Back to the circus")
  expect not tab.is_visible("How a holder decides")
  expect tab.is_visible("Spend the evening with Kit")
}

test "How to play gives the numbers that the rules are proved with" {
  tab = reach_first_town()
  tab.click("How to play")
  expect tab.texts(css(".help li"))[..4] == [
    "Aims: +3 for the one they love, +1 for the one they like, and −4 for the one they hate.",
    "Bonds: from −2 to +2, with each other performer whose yes is needed.",
    "Trust: up to +5, if you back the plan.",
    "A favour: +3 if you plead, and they have a heart for you. A plea is heard first, and spends a heart with each of the plan's holders.",
  ]
  expect tab.is_visible(
    "The house pays 1 cash for every 5 renown, and wages are 3. Each power that a performer holds beyond 2 costs 1 spirits."
  )
}

test "the towns ahead can be found with only a keyboard" {
  tab = reach_first_town()
  tab.press_in("How to play", "enter")
  expect tab.is_visible(
    "The tour goes to Little Tumbling, Ferrymead, Cinderby, Saltmarket, Harrow St Anne, Castle Morrow, Owlpen and High Lantern. The final show comes after those."
  )
}

test "How to play is true of the season in hand, and says that there's no debt" {
  always_needed = "Every plan that costs cash needs the purse."
  only_if_listed = "a plan that costs cash needs the purse only if it lists it."
  no_debt = "There's no debt: what an empty cash box can't pay of wages or a deadlock is forgiven."
  tab = open_old_save(at_the_bridge)
  tab.click("How to play")
  expect tab.has_text(css(".help"), only_if_listed) and tab.is_visible(no_debt)
  expect not tab.has_text(css(".help"), always_needed)
  expect tab.texts(css(".scopes li"))[2]
    == "Purse: what is spent, and on whom, in the plans that list it"

  for target in ["Back to the circus", "Start over", "Abandon it", "How to play"] {
    tab.click(target)
  }

  expect tab.has_text(css(".help"), always_needed) and tab.is_visible(no_debt)
  expect not tab.has_text(css(".help"), only_if_listed)
  expect tab.texts(css(".scopes li"))[2] == "Purse: what is spent, and on whom"
}

test "How to play explains rehearsals and the encore just where the season has them" {
  edition = each(Edition.all)
  tab = open_saved(journal_of(1, [], edition: edition))
  tab.click("How to play")
  expect tab.has_text(css(".help"), "The programme lists its four acts")
  for words in ["rehears", "promise", "encore", "A promise: +3 in the final show"] {
    expect tab.has_text(css(".help"), words) == (edition == :third)
  }
}

test "How to play explains Undo, and where it stops in the season's edition" {
  (edition, limit) = each(
    (Edition.first, "A gift is"),
    (Edition.second, "A gift is"),
    (Edition.third, "A gift or a rehearsal is"),
  )
  tab = open_saved(journal_of(usual_seed, [], edition: edition))
  tab.click("How to play")
  expect tab.has_text(css(".help"), "Undo goes back to just before your latest choice")
  expect tab.is_visible("{limit} for good, so Undo can't go back past one.")
}

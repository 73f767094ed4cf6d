import test_tabs { BrowserTab, css, role }
import ../driving {
  click_through, idle_through, open_start_of, pick, reach_first_handover, reach_second_evening,
  saved_journal,
}
import ../rules/cast { Aim, Power }
import ../story/journal { Journal }
import ../story/saves { Golden, golden, steps_of }

with test_tabs

test "a gift shows its heir's forecasts, in the next crisis and the show, and looking gives nothing" {
  tab = reach_first_handover()
  saved = tab.stored(:unsent, "season")
  for target in [role(:button, "Purse"), "Odile"] { tab.click(target) }
  expect tab.texts(css(".in-crisis > *")) == [
    "Next crisis · The bridge is out",
    "Let the elephant ferry the whole town over Odile won't agree",
    "Go forty miles round by the old road Odile is for it",
  ]
  expect tab.texts(css(".in-show p")) == [
    "Act one Roll up the walls and let them all see Odile won't agree",
    "Act four Send your top hat up, for whoever catches it Odile will if your last word suits",
    "Act four Auction it, in aid of next season Odile is for it",
    "Act four Have the elephant give the children rides Odile won't agree",
  ]

  tab.click("Pim")
  expect tab.texts(css(".in-crisis span")) == ["Pim is for it", "Pim is for it"]
  expect tab.texts(css(".in-show span"))
    == ["Pim is for it", "Pim is for it", "Pim won't agree", "Pim is for it"]

  tab.reload()
  expect tab.is_visible(role(:button, "Purse")) and tab.stored(:unsent, "season") == saved
}

// Bruno's aims are −3, and his trust is 2 until the gift makes it 3.
test "the next crisis has the words of its cards, and says if it doesn't need the gift" {
  tab = reach_first_handover()
  for target in [role(:button, "Safety"), "Bruno"] { tab.click(target) }
  expect tab.texts(css(".in-crisis span")) == ["Bruno will if you plead"]
  tab.click(role(:button, "Tent"))
  expect tab.texts(css(".in-crisis span")) == ["Bruno will if you ask"]
  tab.click(role(:button, "Bill"))
  expect tab.texts(css(".in-crisis p")) == ["None of its plans needs the bill."]
}

// Pim wished for the purse too, and is already cool toward Odile.
test "a gift shows the forecast that it would change for someone other than its heir" {
  tab = reach_second_evening(:bill, :pim)
  for target in ["Bruno", "Spend the evening with Bruno", role(:button, "Purse"), "Odile"] {
    tab.click(target)
  }

  top_hat = "Act four Send your top hat up, for whoever catches it"
  expect tab.texts(css(".in-show p")).filter(line => line.starts_with(top_hat))
    == ["{top_hat} Odile won't agree Pim won't agree (was: is for it)"]
}

// Renata's trust is 0 after the raft, and she has no feelings about the auction.
test "an evening shows just the forecasts that it would change" {
  tab = reach_second_evening(:megaphone, :renata)
  tab.click("Kit")
  expect tab.texts(css(".foreseen p")) == ["No forecast would change."]
  for target in ["Kit", "Renata"] { tab.click(target) }
  expect tab.texts(css(".foreseen p")) == [
    "Act four Auction it, in aid of next season Renata will if your last word suits (was: won't agree)",
  ]
}

// Kit's trust of 5 outweighs even a hatred of tradition.
test "a last word settles each forecast that was waiting for it" {
  tab = idle_through(Power.all.map(power => (power, Performer.kit)))
  tab.click("Daring: Go higher than I did.")
  expect tab.texts(css(".foreseen p"))
    == [
      "Act one Cry a second house at midnight Kit won't agree",
      "Act one Close the doors at nine hundred Kit won't agree",
      "Act two Bring the parade in through the town gates Kit is for it",
      "Act two Have everyone simply walk on together Kit won't agree",
      "Act three Put every hand on the rope, and fly Kit is for it",
      "Act four Send your top hat up, for whoever catches it Kit is for it",
    ].map(line => "{line} (was: will if your last word suits)")
}

// What the page should say of a holder, found by holding the act after each last word that's left.
fn foreseen(season: Season, words: [Aim], act: Act, choice: Choice, who: Performer) -> Text? {
  if not season.act_meeting(act, :quiet).holders(choice).has(who) { return none }
  ayes =
    words.count(aim => season.act_meeting(act, :remembered(aim)).opinion(who, choice).total() > 0)
  if ayes == words.size { return "is for it" }
  if ayes == 0 { "won't agree" } else { "will if your last word suits" }
}

// The lines that a move's preview should have about the final show.
fn lines_for(before: Season, move: Move) -> List<Text> {
  var after = copy before, words: List<Aim> = Aim.all, lines = List<Text>()
  if move is :part_with(aim) { words = [aim] } else { after.play(move) }
  for act in Act.all {
    for choice in Choice.all {
      plan = before.act(act).plan(choice)
      votes = Performer.all.filter_map(who => {
        now = try foreseen(after, words, act, choice, who)
        was = foreseen(before, Aim.all, act, choice, who) else now
        if was != now { return some("{who.label} {now} (was: {was})") }
        is_heir = move is :give(power, heir) and heir == who and plan.requires(power)
        if is_heir { some("{who.label} {now}") } else { none }
      })

      if not votes.is_empty() { lines.push("Act {act.name} {plan.label} {votes.join(" ")}") }
    }
  }

  lines
}

// The forecasts that the programme should have, one for each power that a performer holds.
fn forecasts_in(season: Season) -> List<Text> {
  var words: List<Aim> = Aim.all, lines = List<Text>()
  if season.phase is :finale(aim) { words = [aim] }
  for act in Act.all[max(0, season.meetings.size - 16)..] {
    for choice in Choice.all {
      for power in season.act(act).plan(choice).needs() {
        :performer(who) = season.powers.holder(power) else continue
        lines.push("{who.label} {foreseen(season, words, act, choice, who) else "has no say"}")
      }
    }
  }

  lines
}

// Clicks through a whole save, and checks the programme after each move and the preview before it.
pub fn read_back_forecasts(tab: BrowserTab, whole: Journal, at_each_preview: fn()) {
  tab.click("Programme")
  for step in steps_of(whole) {
    if step.move is :spend(_) | :give(_, _) | :part_with(_) {
      pick(tab, step)
      expect tab.texts(css(".in-show p:not(.aside)")) == lines_for(step.before, step.move)
      expect saved_journal(tab) == step.save_before
      at_each_preview()
      tab.click(css(".actions button"))
    } else {
      click_through(tab, step)
    }

    expect tab.texts(css(".notes [data-leaning]")) == forecasts_in(step.after)
  }

  expect saved_journal(tab) == whole
}

test "through a whole season, the programme and each preview are right" {
  set_time_limit(120s)
  whole = golden(each(Golden.third_rehearsed, Golden.muddle))
  read_back_forecasts(open_start_of(whole), whole, () => {})
}

import test_tabs { BrowserTab, css }
import ../driving {
  click_through, gauges, idle_through, open_saved, open_start_of, reach_first_town, reach_flood,
}
import ../rules/cast { Performer }
import ../rules/edition { Edition }
import ../rules/season { Move }
import ../story/players { play_through }
import ../story/saves { journal_of, steps_of }

with test_tabs

test "an order is carried out, and the troupe judges you by it" {
  tab = reach_first_town()
  tab.click("Order: Give them a share of the takings")
  expect tab.texts(css(".stamp")) == ["Carried"]
  expect tab.texts(css(".result .effect")) == ["−2 Cash", "+3 Spirits"]
  expect gauges(tab) == "6 6 10"
  expect tab.texts(css(".changes li"))
    == ["Odile's trust −1", "Pim's trust +1", "Renata's trust −1", "Kit's trust +1"]
}

const ferry = "Let the elephant ferry the whole town over"

test "a holder can refuse your order, and then it doesn't happen" {
  tab = reach_flood(:safety, :bruno)
  tab.click("Order: {ferry}")
  expect tab.texts(css(".stamp")) == ["Refused"] and tab.texts(css(".voter b")) == ["Bruno: no"]
  expect tab.texts(css(".sum")) == ["aims −3, trust +3"]
  expect gauges(tab) == "2 8 9"
}

test "a plea wins that holder over, and spends a heart" {
  tab = reach_flood(:safety, :bruno)
  tab.click("Plead: {ferry}")
  expect tab.texts(css(".voter b")) == ["Bruno: yes", "You: yes"]
  expect tab.texts(css(".sum")) == ["aims −3, trust +3, favour +3"]
  expect gauges(tab) == "3 12 11"
  expect tab.count(css("[data-who=bruno] .heart")) == 1
}

test "a plea that fails still spends its heart" {
  tab = idle_through([(:safety, :pim), (:bill, :bruno)])
  expect tab.texts(css(".others .plan:first-of-type .needs small"))
    == ["Pim is for it", "Bruno won't agree"]
  expect tab.count(css("[data-who=pim] .heart")) == 2

  plea = "Plead: Fire it, with Kit inside"
  expect tab.attribute(plea, "data-tip") == "Be heard first, and spend a heart with Pim"
  tab.click(plea)
  expect tab.is_visible("Nothing is agreed")
  expect tab.texts(css(".changes li")) == ["Pim's hearts −1", "Bruno and Pim's bond −1"]
  expect tab.count(css("[data-who=pim] .heart")) == 1
}

test "a performer's plan waits for your power, even across a reload" {
  tab = reach_flood(:tent, :kit)
  tab.click("Leave it to them")
  tab.reload()
  expect tab.is_visible("Everyone turns to you. It can't be done without the route.")
  expect gauges(tab) == "4 9 10"
  expect tab.texts(css(".actions .effect")) == ["+2 Cash", "−1 Spirits"]
  expect tab.texts(css(".notice .effect")) == ["−2 Cash", "−1 Renown", "−1 Spirits"]
  tab.click("Consent")
  expect gauges(tab) == "6 9 9"
}

test "refusing a performer's plan costs their trust" {
  tab = reach_flood(:tent, :kit)
  tab.click("Leave it to them")
  tab.click("Refuse")
  expect tab.texts(css(".voter b")) == ["You: no"]
  expect tab.texts(css(".changes li")) == ["Kit's trust −1"]
  expect gauges(tab) == "2 8 9"
}

test "faces show what people make of the plan that was carried" {
  tab = reach_first_town()
  tab.click("Order: Read them their contracts")
  moods = List.filled_by(
    6,
    i => tab.attribute(css(":nth-child({i + 2} of .standing)"), "data-mood") else "",
  )
  expect moods == ["calm", "calm", "glad", "cross", "glad", "cross"]
}

test "an outcome shows what really changed, so an empty cash box loses nothing" {
  tab = idle_through([(:hiring, :pim), (:animals, :kit)])
  expect gauges(tab) == "0 2 4"
  expect tab.texts(css(".actions .effect")) == ["−1 Cash", "−1 Spirits"]
  tab.click("Do nothing")
  expect tab.texts(css(".result .effect")) == ["−1 Spirits"]
}

test "you're told when your advice was never heard, and not otherwise" {
  for (plan, count) in [
    ("Test it with turnips, and sell tickets", 1),
    ("Fire it, with Kit inside", 0),
  ] {
    tab = idle_through([(:hiring, :pim), (:safety, :zofia)])
    tab.click("Advise: {plan}")
    expect tab.count(css(".unheard")) == count
    tab.close()
  }
}

test "advice that lost to a keener plan is put down to that" {
  tab = idle_through([(:hiring, :pim), (:safety, :zofia)])
  tab.click("Advise: Test it with turnips, and sell tickets")
  expect tab.texts(css(".unheard"))
    == ["You advised “Test it with turnips, and sell tickets”, but a keener plan was heard first."]
}

// Kit's total is 3 for a share of the takings, and with your advice it's 3 for an act of their own.
test "advice that lost a tie isn't put down to a keener plan" {
  idle: List<Move> = [:keep_quiet, :carry_on, :keep_quiet, :carry_on]
  tab = open_saved(journal_of(5, idle + [:spend(:supper(:zofia, :kit)), :give(:hiring, :kit)]))
  expect tab.texts(css(".others h4"))[..2]
    == ["Give them a share of the takings", "Give them an act of their own instead"]
  tab.click("Advise: Give them an act of their own instead")
  told = "You advised “Give them an act of their own instead”, but an equally keen plan was listed above it, and so was heard first."
  expect tab.texts(css(".unheard")) == [told]
  tab.click("Consent")
  expect tab.has_text(css("[data-stamp=carried] h3"), "Give them a share of the takings")
  expect tab.texts(css(".sum")) == ["aims +3"]
  expect tab.texts(css(".unheard")) == [told]

  tab.click("How to play")
  expect tab.has_text(
    css(".help"),
    "If two are equally keen, the plan that's listed higher is heard first.",
  )
}

// The plan is daring and novel. Zofia and Kit start at +1, and each gift was the other's wish.
test "a vote shows whose call it was, and every term of its sum" {
  tab = idle_through([(:safety, :zofia), (:bill, :kit)])
  tab.click("Leave it to them")
  expect tab.texts(css(".motion h3")) == ["Zofia's call Fire it, with Kit inside"]
  expect tab.texts(css(".voter b")) == ["Zofia: yes", "Kit: yes"]
  expect tab.texts(css(".sum")) == ["aims +4, bonds −1", "aims +3, bonds −1"]
  tab.click("Logbook")
  expect tab.texts(css(".logbook li"))[0]
    == "Kit has improved the cannon · Zofia's plan: Fire it, with Kit inside."
}

// Each vote on the screen, with the powers that are drawn beside it, as in "Pim: yes, Purse".
fn votes(tab: BrowserTab) -> List<Text> {
  var shown = List<Text>()
  for motion in 1..=tab.count(css(".motion")) {
    for vote in 1..=tab.count(css(":nth-child({motion} of .motion) .vote")) {
      voter = ":nth-child({motion} of .motion) :nth-child({vote} of .vote) .voter"
      powers = List.filled_by(tab.count(css("{voter} .token")), at => {
        tab.attribute(css("{voter} :nth-child({at + 1} of .token)"), "aria-label") else ""
      })

      shown.push((tab.texts(css("{voter} b")) + powers).join(", "))
    }
  }

  shown
}

test "the purse's holder can stop a plan that costs cash" {
  tab = reach_flood(:purse, :odile)
  tab.click("Order: {ferry}")
  expect votes(tab) == ["Odile: no, Purse"]
  expect tab.texts(css(".sum")) == ["aims −4, trust +1"]
  expect tab.is_visible("Nothing is agreed") and gauges(tab) == "2 8 9"
}

test "the purse's holder can agree to one, and each vote shows its own powers" {
  tab = reach_flood(:purse, :pim)
  tab.click("Order: {ferry}")
  expect votes(tab) == ["Pim: yes, Purse", "You: yes, Animals, Safety, Route"]
  expect tab.texts(css(".sum")) == ["aims +3, trust +3"]
  expect gauges(tab) == "3 12 11"
}

// The votes that a meeting's minutes should show.
fn votes_at(meeting: Meeting) -> List<Text> {
  var heard = meeting.failures(), expected = List<Text>()
  if meeting.verdict() is :carried(choice) | :awaiting(choice) { heard.push(choice) }
  for choice in heard {
    has_failed = meeting.failures().has(choice)
    for voter in Performer.all.map(who => Holder.performer(who)) + [Holder.ringmaster] {
      held = meeting.plan(choice).needs().filter(power => meeting.powers.holder(power) == voter)
      vote = match voter {
        :performer(who) if not has_failed => "{who.label}: yes"
        :performer(who) if meeting.opinion(who, choice).total() <= 0 => "{who.label}: no"
        :ringmaster if meeting.verdict() == :carried(choice) => "You: yes"
        :ringmaster if meeting.refused.has(choice) => "You: no"
        else => continue
      }

      if not held.is_empty() {
        expected.push(([vote] + held.map(power => power.label)).join(", "))
      }
    }
  }

  expected
}

test "through a whole season, each vote shows just the powers that its voter holds on that plan" {
  set_time_limit(120s)
  whole = play_through(14, :careless, edition: each(Edition.all))
  tab = open_start_of(whole)
  for step in steps_of(whole) {
    click_through(tab, step)
    season = step.after
    match season.phase {
      :asked(meeting) => expect votes(tab) == votes_at(meeting)
      :settled | :finale(_) =>
        expect votes(tab) == votes_at(season.meetings[season.meetings.size - 1])
      else => {}
    }
  }
}

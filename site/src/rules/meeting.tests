import ./samples { flood_meeting }

test "with every power in hand, your order stands and your silence does nothing" {
  expect flood_meeting([], :backing(:second)).verdict() == :carried(:second)
  expect flood_meeting([], :quiet).verdict() == :deadlock
}

test "one holder can stop your order, and the troupe then hears its own plans" {
  meeting = flood_meeting([(:safety, :bruno), (:megaphone, :pim)], :backing(:first))
  expect meeting.objectors(:first) == [Performer.bruno]
  expect meeting.failures() == [Choice.first] and meeting.unheard_advice() is none
  expect meeting.verdict() == :carried(:third)
}

test "the keenest holder speaks first, so advice can go unheard where a plea doesn't" {
  gifts: List<(Power, Performer)> = [(:route, :odile), (:megaphone, :pim)]
  expect flood_meeting(gifts, :backing(:first)).verdict() == :carried(:third)
  expect flood_meeting(gifts, :backing(:first)).unheard_advice()
    == Unheard { advised: :first, is_tie: false }
  expect flood_meeting(gifts, :pleading(:first)).verdict() == :carried(:first)
}

// Bruno's total is 3 for the second plan, and Renata's is 3 for the third.
test "of two equally keen plans, the one that's listed first is heard first" {
  var meeting = flood_meeting([(:tent, :bruno), (:purse, :bruno), (:megaphone, :renata)], :quiet)
  expect meeting.agenda() == [Choice.second, Choice.third]

  meeting.stance = :backing(:third)
  expect meeting.agenda() == [Choice.third, Choice.second]

  meeting.troupe.shift_trust(:renata, -1)
  expect meeting.verdict() == :carried(:second)
  expect meeting.unheard_advice() == Unheard { advised: :third, is_tie: true }
}

test "a plan that needs your power waits for your answer" {
  meeting = flood_meeting([(:tent, :odile)], :quiet)
  expect meeting.verdict() == :awaiting(:second) and meeting.outcome() is none
  expect Meeting { ..meeting, granted: :second }.verdict() == :carried(:second)
  expect Meeting { ..meeting, refused: [:second] }.verdict() == :deadlock
}

test "backing one plan isn't consent to another" {
  meeting = flood_meeting([(:tent, :odile), (:safety, :bruno)], :backing(:first))
  expect meeting.verdict() == :awaiting(:second)
}

test "a plan that can't be paid for isn't heard" {
  meeting = flood_meeting([(:route, :zofia)], :quiet)
  poor = Meeting { ..meeting, fortunes: Fortunes { ..meeting.fortunes, cash: 2 } }
  expect meeting.agenda() == [Choice.first]
  expect poor.agenda().is_empty()
}

test "parting words count as advice for each plan with that aim, and aren't your consent" {
  meeting = flood_meeting([(:route, :odile), (:tent, :renata)], :remembered(:daring))
  expect meeting.opinion(:odile, :first).trust == 1
  expect meeting.opinion(:renata, :second).trust == 0
  expect meeting.verdict() == :awaiting(:first)
}

fn rehearsed(take meeting: Meeting, choice: Choice, makers: [Performer]) -> Meeting {
  var rehearsal = Rehearsal { choice }
  rehearsal.add_promises(makers, 0)
  Meeting { ..meeting, rehearsal }
}

test "a rehearsed plan is heard before a keener one, if it can be paid for" {
  plain = flood_meeting([(:route, :odile), (:megaphone, :pim)], :remembered(:thrift))
  var meeting = rehearsed(plain, :first, [:odile])
  expect plain.agenda() == [Choice.third, Choice.first]
  expect meeting.agenda() == [Choice.first, Choice.third]
  meeting.fortunes.cash = 2
  expect meeting.agenda() == [Choice.third]
}

// Renata's aims are −3, so her promise alone makes only a tie.
test "someone who promised may still say no, and then the meeting goes on" {
  gifts = [Power.route, :safety, :purse, :megaphone].map(power => (power, Performer.renata))
  meeting = rehearsed(flood_meeting(gifts, :remembered(:thrift)), :first, [:renata])
  expect meeting.failures() == [Choice.first] and meeting.verdict() == :carried(:third)
  expect Meeting { ..meeting, stance: :remembered(:daring) }.verdict() == :carried(:first)
}

import ./samples { flood_meeting }

fn trusts(troupe: Troupe) -> List<Int> { Performer.all.map(who => Int(troupe.trust(who))) }

test "a plan that you back wins the trust of those it suits, and loses that of those it offends" {
  expect trusts(after_meeting(flood_meeting([], :backing(:first)))) == [2, 0, 1, 1, 0, 2]
}

test "advice that isn't followed changes nobody's trust" {
  meeting = flood_meeting([(:route, :odile), (:megaphone, :pim)], :backing(:first))
  expect after_meeting(meeting) == Troupe()
}

test "holders who settle a thing without you grow closer, and trust you more" {
  troupe = after_meeting(flood_meeting([(:tent, :odile), (:purse, :bruno)], :quiet))
  expect trusts(troupe) == [1, 2, 2, 1, 1, 1]
  expect troupe.bond(:odile, :bruno) == 1
}

test "a holder resents whoever blocks their plan, including you" {
  blocked = flood_meeting([(:route, :zofia), (:safety, :bruno)], :quiet)
  expect after_meeting(blocked).bond(:zofia, :bruno) == 0
  refused = Meeting { ..flood_meeting([(:tent, :odile)], :quiet), refused: [:second] }
  expect trusts(after_meeting(refused)) == [1, 1, 0, 1, 1, 1]
}

test "a plea spends a heart of each holder it's made to, and of nobody else" {
  var meeting = flood_meeting([(:safety, :renata), (:tent, :kit)], :pleading(:first))
  meeting.troupe.shift_affection(:renata, 2)
  meeting.troupe.shift_affection(:kit, 2)
  troupe = after_meeting(meeting)
  expect troupe.affection(:renata) == 1 and troupe.affection(:kit) == 2
}

test "a plea spends its hearts even when the plan is turned down" {
  var meeting = flood_meeting([(:safety, :bruno), (:purse, :odile)], :pleading(:first))
  meeting.troupe.shift_affection(:bruno, 2)
  meeting.troupe.shift_affection(:odile, 1)
  expect meeting.objectors(:first) == [Performer.bruno] and meeting.verdict() == :deadlock
  troupe = after_meeting(meeting)
  expect troupe.affection(:bruno) == 1 and troupe.affection(:odile) == 0
}

test "an evening warms one performer to you, or two to each other" {
  visited = after_evening(Troupe(), :visit(:kit))
  expect visited.trust(:kit) == 2 and visited.affection(:kit) == 1
  expect after_evening(Troupe(), :supper(:renata, :zofia)).bond(:zofia, :renata) == 0
}

test "a gift that two people wished for pleases one and hurts the other" {
  troupe = after_gift(Troupe(), :purse, :pim)
  expect trusts(troupe) == [1, 1, 0, 2, 1, 1]
  expect troupe.affection(:pim) == 1 and troupe.bond(:odile, :pim) == -2
}

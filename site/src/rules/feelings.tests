import ./cast { Aim }
import ./samples { flood_meeting }

fn trusts(troupe: Troupe) -> List<Int> { Performer.all.map(who => Int(troupe.trust(who))) }

test "a plan that you back wins the trust of those it suits, and loses that of those it offends" {
  expect trusts(after_meeting(flood_meeting([], :backing(:first)))) == [2, 0, 1, 1, 0, 2]
}

test "advice that isn't followed changes nobody's trust" {
  meeting = flood_meeting([(:route, :odile), (:megaphone, :pim)], :backing(:first))
  expect after_meeting(meeting) == Troupe()
}

test "holders who settle a thing without you grow closer, and trust you more" {
  troupe = after_meeting(flood_meeting([(:tent, :odile), (:purse, :bruno)], :quiet))
  expect trusts(troupe) == [1, 2, 2, 1, 1, 1]
  expect troupe.bond(:odile, :bruno) == 1
}

test "a holder resents whoever blocks their plan, including you" {
  blocked = flood_meeting([(:route, :zofia), (:safety, :bruno)], :quiet)
  expect after_meeting(blocked).bond(:zofia, :bruno) == 0
  refused = Meeting { ..flood_meeting([(:tent, :odile)], :quiet), refused: [:second] }
  expect trusts(after_meeting(refused)) == [1, 1, 0, 1, 1, 1]
}

test "a plea spends a heart of each holder it's made to, and of nobody else" {
  var meeting = flood_meeting([(:safety, :renata), (:tent, :kit)], :pleading(:first))
  meeting.troupe.shift_hearts(:renata, 2)
  meeting.troupe.shift_hearts(:kit, 2)
  troupe = after_meeting(meeting)
  expect troupe.hearts(:renata) == 1 and troupe.hearts(:kit) == 2
}

test "a plea spends its hearts even when the plan is turned down" {
  var meeting = flood_meeting([(:safety, :bruno), (:purse, :odile)], :pleading(:first))
  meeting.troupe.shift_hearts(:bruno, 2)
  meeting.troupe.shift_hearts(:odile, 1)
  expect meeting.objectors(:first) == [Performer.bruno] and meeting.verdict() == :deadlock
  troupe = after_meeting(meeting)
  expect troupe.hearts(:bruno) == 1 and troupe.hearts(:odile) == 0
}

test "an evening warms one performer to you, or two to each other" {
  visited = after_visit(Troupe(), :kit)
  expect visited.trust(:kit) == 2 and visited.hearts(:kit) == 1
  expect after_supper(Troupe(), :renata, :zofia).bond(:zofia, :renata) == 0
}

test "a gift that two people wished for pleases one and hurts the other" {
  troupe = after_gift(Troupe(), :purse, :pim)
  expect trusts(troupe) == [1, 1, 0, 2, 1, 1]
  expect troupe.hearts(:pim) == 1 and troupe.bond(:odile, :pim) == -2
}

// A plain model of trust and bonds, from the words of "How to play". It keeps each bond in both
// directions, and calls nothing in feelings.stet.
data Model { trust: List<Int>, bond: List<List<Int>> }

fn model_of(troupe: Troupe) -> Model {
  bond = Performer.all.map(one => Performer.all.map(other => Int(troupe.bond(one, other))))
  Model { trust: trusts(troupe), bond }
}

fn Model.trust_by(edit self, who: Performer, by: Int) {
  @trust[Int(who)] = max(0, min(5, @trust[Int(who)] + by))
}

fn Model.bond_by(edit self, one: Performer, other: Performer, by: Int) {
  bond = max(-2, min(2, @bond[Int(one)][Int(other)] + by))
  @bond[Int(one)][Int(other)] = bond
  @bond[Int(other)][Int(one)] = bond
}

fn suits(who: Performer, aims: [Aim]) -> Int {
  3 * aims.count(aim => aim == who.loves)
    + aims.count(aim => aim == who.likes)
    - 4 * aims.count(aim => aim == who.hates)
}

// The votes and the verdict are the meeting's own, since those are proved.
fn model_after(meeting: Meeting) -> Model {
  var model = model_of(meeting.troupe)
  for choice in meeting.failures() {
    :performer(leader) = meeting.powers.holder(meeting.plan(choice).lead) else continue
    against = meeting.objectors(choice)
    if against.has(leader) { continue }
    for who in against { model.bond_by(leader, who, -1) }
    if meeting.refused.has(choice) { model.trust_by(leader, -1) }
  }

  :carried(choice) = meeting.verdict() else return model
  holders = meeting.holders(choice)
  match meeting.stance {
    :backing(backed) | :pleading(backed) if backed == choice => for who in Performer.all {
      feeling = suits(who, meeting.plan(choice).aims)
      if feeling.abs() >= 2 { model.trust_by(who, feeling / feeling.abs()) }
    }
    :quiet => for at, who in holders {
      model.trust_by(who, 1)
      for other in holders[..at] { model.bond_by(who, other, 1) }
    }
    else => {}
  }

  model
}

test "trust and bonds after a meeting agree with a plain model" (meeting: Meeting) {
  expect model_of(after_meeting(meeting)) == model_after(meeting)
}

test "trust and bonds after a gift agree with a plain model" (troupe: Troupe) {
  for power in Power.all {
    for heir in Performer.all {
      var model = model_of(troupe)
      model.trust_by(heir, 1)
      for rival in Performer.all.filter(who => who.wish == power and who != heir) {
        model.trust_by(rival, -1)
        model.bond_by(rival, heir, -1)
      }

      expect model_of(after_gift(troupe, power, heir)) == model
    }
  }
}

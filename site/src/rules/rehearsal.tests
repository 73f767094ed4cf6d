import ./dilemma { Act }
import ./samples { flood }
import ./season { Move, Season }

fn after(moves: [Move]) -> Season {
  var season = Season(List.filled(20, flood()), :third)
  for move in moves { season.play(move) }
  season
}

const day: List<Move> = [:order(:third), :carry_on, :order(:third), :carry_on]

// Kit has two hearts, and both of the second plan's powers.
const third_evening: List<Move> = day
  + [:spend(:visit(:kit)), :give(:tent, :kit)]
  + day
  + [:spend(:visit(:kit)), :give(:purse, :kit)]
  + day

test "someone with two of a plan's powers promises once, for one heart, and nothing else changes" {
  before = after(third_evening)
  season = after(third_evening + [:spend(:rehearsal(:two, :second))])
  expect season.troupe.changes_since(before.troupe) is [:hearts(:kit, -1)]
  expect season.fortunes == before.fortunes and season.phase == :handover
  expect Act.all.map(act => season.has_promised(:kit, act, :second)) == [false, true, false, false]
}

test "an act keeps its plan, which can be rehearsed again only for a new promise" {
  rehearsed = third_evening + [:spend(:rehearsal(:two, :first))]
  alone = after(rehearsed + [:give(:route, :bruno)] + day)
  expect Choice.all.all(choice => not alone.allows(:spend(:rehearsal(:two, choice))))
  expect alone.allows(:spend(:rehearsal(:one, :second)))

  // Bruno wished for safety, so it wins his heart.
  var joined = after(rehearsed + [:give(:safety, :bruno)] + day)
  expect not joined.has_promised(:bruno, :two, :first)
  joined.play(:spend(:rehearsal(:two, :first)))
  expect joined.rehearsal(:two)?.towns == [none, some(3), none, none, none, some(2)]
  expect joined.troupe.hearts(:kit) == 1 and joined.troupe.hearts(:bruno) == 0
}

test "a promise counts for nothing in a town, even on the very same plan" {
  season = after(third_evening + [:spend(:rehearsal(:one, :second)), :give(:bill, :pim)])
  expect season.meeting(:quiet).opinion(:kit, :second).promise == 0
  expect season.act_meeting(:one, :remembered(:daring)).opinion(:kit, :second).promise == 3
}

import ./samples { flood, given }

test "a performer weighs what they love, like and hate" {
  expect Performer.all.map(who => appeal(who, flood().plan(:first))) == [4, -4, 0, 0, -3, 3]
}

test "a feud with a fellow holder counts against a plan, and one with a bystander doesn't" {
  plan = flood().plan(:first)
  rivals = given([(:route, :zofia), (:safety, :renata)])
  apart = given([(:route, :zofia), (:tent, :renata)])
  expect opinion_of(:zofia, plan, :silence, rivals, Troupe()).bonds == -2
  expect opinion_of(:zofia, plan, :silence, apart, Troupe()).bonds == 0
}

test "a colleague who holds two of the powers counts once" {
  powers = given([(:route, :zofia), (:safety, :kit), (:purse, :kit)])
  expect opinion_of(:zofia, flood().plan(:first), :silence, powers, Troupe()).bonds == 1
}

test "someone who doesn't care says no, until you advise it" {
  (plan, powers) = (flood().plan(:first), given([(:purse, :odile)]))
  expect not opinion_of(:odile, plan, :silence, powers, Troupe()).is_yes()
  expect opinion_of(:odile, plan, :advice, powers, Troupe()).is_yes()
}

test "a plea adds to advice only for someone who is fond of you" {
  (plan, powers) = (flood().plan(:first), given([(:purse, :renata)]))
  var troupe = Troupe()
  expect opinion_of(:renata, plan, :plea, powers, troupe).total() == -2
  troupe.shift_hearts(:renata, 2)
  expect opinion_of(:renata, plan, :advice, powers, troupe).total() == -2
  expect opinion_of(:renata, plan, :plea, powers, troupe).total() == 1
}

test "the reason given is the one that tipped the balance" {
  opinions = [
    (3, -2, 0, 0, 0), (1, 0, 5, 0, 0), (-1, 2, 5, 0, 0), (3, -3, 1, 3, 0), (-4, 0, 2, 3, 0),
    (-4, 0, 2, 0, 3), (-4, -1, 1, 0, 0), (1, -2, 1, 0, 0), (0, 0, 0, 0, 0),
  ]
  reasons = opinions.map(
    ((aims, bonds, trust, favour, promise)) => Opinion {
      aims,
      bonds,
      trust,
      favour,
      promise,
    }.reason()
  )
  expect reasons == Reason.all
}

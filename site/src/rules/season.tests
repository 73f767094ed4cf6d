import random
import ./meeting { Verdict }
import ./samples { allowed_moves, flood_season }

fn after(moves: [Move]) -> Season {
  var season = flood_season()
  for move in moves { season.play(move) }
  season
}

const first_town: List<Move> = [:order(:first), :carry_on, :order(:second), :carry_on]

test "a town's fortunes are its two outcomes, and the takings less wages" {
  season = after(first_town)
  expect season.phase == :evening
  expect season.fortunes == Fortunes { cash: 8 - 3 + 2 - 3, renown: 10, spirits: 8 }
}

test "there's no leaving town without a gift" {
  season = after(first_town + [:spend(:visit(:pim))])
  expect allowed_moves(season).all(move => move is :give(_, _))
  expect allowed_moves(season).size == 8 * 6
}

test "a power's plans leave your menu when it's given, and you can only advise them" {
  var season = after(first_town + [:spend(:visit(:pim)), :give(:tent, :odile)])
  expect season.menu() == [Choice.first, Choice.third]
  expect season.play(:order(:second)) fails NotAllowed {}
  season.play(:advise(:second))
  expect season.phase == :settled and season.fortunes.spirits == 9
}

test "nothing changes until you answer a request for your consent" {
  moves = first_town + [:spend(:visit(:pim)), :give(:tent, :odile), :keep_quiet]
  expect after(moves).phase is :asked(_) and after(moves).fortunes.spirits == 8
  expect after(moves + [:consent]).fortunes.spirits == 9
  expect after(moves + [:refuse]).fortunes.spirits == 6
}

// Zofia's plan and then Odile's each need your purse.
test "you're asked about each plan once, and a second refusal keeps the first" {
  town: List<Move> = [:keep_quiet, :carry_on, :keep_quiet, :carry_on, :spend(:visit(:pim))]
  second_town: List<Move> = [
    :order(:third), :carry_on, :order(:third), :carry_on, :spend(:visit(:pim)),
  ]
  moves = town + [:give(:route, :zofia)] + second_town + [:give(:tent, :odile), :keep_quiet]
  verdicts = [moves, moves + [:refuse]].map(made => {
    if after(made).phase is :asked(meeting) { some(meeting.verdict()) } else { none }
  })

  expect verdicts == [some(Verdict.awaiting(:first)), some(Verdict.awaiting(:second))]
  expect after(moves + [:refuse, :consent]).meetings.last()?.verdict() == :carried(:second)
  expect after(moves + [:refuse, :refuse]).meetings.last()?.verdict() == :deadlock
}

test "a plea needs a holder who is fond of you" {
  expect after(first_town + [:spend(:visit(:kit)), :give(:tent, :kit)]).allows(:plead(:second))
  expect not after(first_town + [:spend(:visit(:pim)), :give(:tent, :kit)]).allows(:plead(:second))
}

test "a third power in one pair of hands lowers spirits every night" {
  var powers = Powers()
  for power in [Power.route, :tent] { powers.give(power, :kit) }
  expect night_effect(7, powers).spirits == 0
  powers.give(:bill, :kit)
  expect night_effect(7, powers).spirits == -1 and night_effect(7, powers).cash == -2
}

test "however it's played, a season reaches its end with eight gifts" (seed: u16) {
  var season = flood_season(), rng = random.new(seed)
  for _ in 0..100 {
    move = rng.choice(allowed_moves(season)) else break
    season.play(move)
  }

  expect season.phase == :over
  expect season.gifts.size == 8 and season.meetings.size == 20
}

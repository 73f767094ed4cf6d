import ../rules/ending { ending_for }
import ./players { Player, play_through }

fn triumphs_in_40_seasons(player: Player) -> Int {
  endings = List.filled_by(40, seed => ending_for(play_through(seed, player).0.fortunes))
  endings.count(ending => ending == :triumph)
}

test "a triumph takes thought, about people as well as plans" {
  expect triumphs_in_40_seasons(:careless) <= 2
  expect 4 <= triumphs_in_40_seasons(:bossy) <= 20
  expect 24 <= triumphs_in_40_seasons(:thoughtful) <= 36
}

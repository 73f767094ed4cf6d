import ../rules/dilemma { Act }
import ../rules/edition { Edition }
import ../rules/ending { ending_for, ending_of }
import ../rules/season { Season }
import ./players { Player, play_through }
import ./saves { season_of }

fn triumphs_in_40_seasons(player: Player, edition: Edition) -> Int {
  seasons = List.filled_by(40, seed => season_of(play_through(seed, player, edition: edition)))
  seasons.count(season => ending_for(season.fortunes) == :triumph)
}

test "a triumph takes thought, about people as well as plans" {
  edition = each(Edition.all)
  expect triumphs_in_40_seasons(:careless, edition) <= 2
  expect 4 <= triumphs_in_40_seasons(:bossy, edition) <= 20
  expect 24 <= triumphs_in_40_seasons(:thoughtful, edition) <= 36
}

test "an encore is rare for anyone who isn't aiming at it" {
  set_time_limit(120s)
  player = each(Player.all)
  endings = List.filled_by(100, seed => ending_of(season_of(play_through(seed, player))))
  expect endings.count(ending => ending == :encore) <= 5
}

test "a season knows each town's crisis and the final show's acts, as its edition plays them" (
  seed: Int,
  edition: Edition,
) {
  season = Season(script_for(seed), edition)
  for town in Town.all {
    expect season.crisis(Int(town)) == edition.amend(town.crisis())
  }

  expect finale.acts.size == Act.all.size
  for act in Act.all {
    expect season.act(act) == edition.amend(finale.acts[Int(act)])
  }
}

// Imaginary players, for testing that the game is fair and for playing it through the page.
import random
import ../rules/cast { Performer }
import ../rules/edition { Edition, latest_edition }
import ../rules/fortunes { Gauge }
import ../rules/samples { allowed_moves }
import ../rules/season { Move, Season }
import ../rules/troupe { pairs }
import ./journal { Journal }
import ./script { script_for }

// A bossy player thinks hard about dilemmas, but not about evenings or gifts.
pub type Player = careless | bossy | thoughtful

// A thoughtful player looks after the lowest gauges first, and after the troupe's goodwill.
fn worth(season: Season) -> Int {
  shortfall = Gauge.all.sum(gauge => (20 - season.fortunes.level(gauge)).pow(2))
  trust = Performer.all.sum(who => season.troupe.trust(who) + season.troupe.hearts(who))
  bonds = pairs().sum(((one, other)) => season.troupe.bond(one, other))
  burden = Performer.all.sum(who => season.powers.held_by(:performer(who)).size.pow(2))
  6 * trust + 4 * bonds - 10 * burden - shortfall
}

// What a move is worth, if the player goes on to make the best of any question that it raises.
fn worth_of(take season: Season, move: Move) -> Int {
  season.play(move) catch _ { panic("the move isn't allowed") }
  if season.phase is not :asked(_) { return worth(season) }
  max(worth_of(season, :consent), worth_of(season, :refuse))
}

// Plays a whole season, and returns its save.
pub fn play_through(seed: Int, player: Player, edition: Edition = latest_edition) -> Journal {
  var season = Season(script_for(seed), edition), rng = random.new(seed), moves = List<Move>()
  while season.phase != :over {
    var choices = allowed_moves(season)
    rng.shuffle(edit choices)
    is_dilemma = season.phase is :deciding | :asked(_)
    if player == :thoughtful or (player == :bossy and is_dilemma) {
      choices.sort_by(move => -worth_of(season, move))
    }

    season.play(choices[0])
    moves.push(choices[0])
  }

  Journal { edition, seed, moves }
}

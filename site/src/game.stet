// The season that's being played. Other files can read it, and can change it only by making a move.
import ./rules/cast { Power }
import ./rules/season { Move, Season }
import ./story/script { script_for }

pub var season = Season(script_for(Random.below(1_000_000)))

// How many moves have been made. A screen starts afresh whenever this changes.
pub var turn = 0

// The powers whose balloons are glowing, because the player is looking at a plan that needs them.
pub var spotlight: List<Power> = []

pub fn play(move: Move) {
  @season.play(move) catch _ { return }
  @turn += 1
  @spotlight = []
}

pub fn shine_on(powers: [Power]) { @spotlight = powers }

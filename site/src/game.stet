// The season that's being played. Other files can read it, and can change it only by making a move.
import ./rules/cast { Power }
import ./rules/dilemma { Plan }
import ./rules/season { Move, Season }
import ./story/script { script_for }

pub var season = Season(script_for(Random.below(1_000_000)))

// How many moves have been made. A screen starts afresh whenever this changes.
pub var turn = 0

// What the player is looking at. Its balloons glow, and faces show what they think of a plan.
pub type Spotlight = off | on_plan(Plan) | on_power(Power)

pub var spotlight = Spotlight.off

pub fn begin() {
  @season = Season(script_for(Random.below(1_000_000)))
  @turn += 1
}

pub fn play(move: Move) {
  @season.play(move) catch _ { return }
  @turn += 1
  @spotlight = :off
}

pub fn shine(target: Spotlight) { @spotlight = target }

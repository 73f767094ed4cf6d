// A season as it's saved: its edition, its seed, and the moves that were made. Loading plays them
// again, so not even a save that was written by hand can break a rule.
import json { Json }
import ../rules/cast { Performer, Power }
import ../rules/edition { Edition, latest_edition }
import ../rules/powers { Powers }
import ../rules/season { Move, Season }
import ./script { script_for }

// A save that names no edition is from before there was a second.
pub data Journal { edition: Edition = :first, seed: Int, moves: List<Move> = [] }
pub Journal is Json

// The journal is no longer as the player saw it, since another tab has changed it.
pub data Outdated {}

// Loading a save takes no gift back, and makes none that the player didn't.
spec fn has_just_the_gifts_in(moves: [Move], powers: Powers) -> Bool {
  every power: Power {
    every heir: Performer {
      (powers.holder(power) == :performer(heir)) == moves.has(:give(power, heir))
    }
  }
}

// Returns none if a move wasn't allowed when it was made.
pub fn Journal.replay(self) -> Season? {
  claim if result is some(season) { has_just_the_gifts_in(@moves, season.powers) }
  claim if result is some(season) { season.edition == @edition }

  var season = Season(script_for(@seed), @edition)
  for made, move in @moves {
    invariant has_just_the_gifts_in(@moves[..made], season.powers)

    season.play(move) catch _ { return none }
  }

  season
}

// Adds a move that was chosen while looking at `seen`, if it's allowed.
pub fn Journal.record(edit self, seen: Journal, move: Move) {
  claim succeeds == (old self == seen)
  claim @edition == old @edition and @seed == old @seed
  claim @moves == old @moves or (old self == seen and @moves == old @moves + [move])
  claim (@moves != old @moves)
    == (old self == seen and seen.replay() is some(season) and season.allows(move))

  if self != seen { fail Outdated {} }
  if @replay() is some(season) and season.allows(move) { @moves.push(move) }
}

// Why there's no choice to undo.
pub type Obstacle = no_choice | gift | rehearsal

fn Journal.latest_choice(self) -> Int? { @moves.find_last_where(move => move != :carry_on) }

// Returns none if the latest choice can be undone. Gifts and rehearsals are for good.
pub fn Journal.obstacle_to_undo(self) -> Obstacle? {
  claim (result == :no_choice) == @moves.all(move => move == :carry_on)
  claim every at, move in @moves {
    if is_latest_choice(@moves, at) {
      (result == :gift) == (move is :give(_, _))
        and (result == :rehearsal) == (move is :spend(:rehearsal(_, _)))
    }
  }

  at = @latest_choice() else return :no_choice
  match @moves[at] {
    :give(_, _) => :gift
    :spend(:rehearsal(_, _)) => :rehearsal
    else => none
  }
}

spec fn is_latest_choice(moves: [Move], at: Int) -> Bool {
  0 <= at < moves.size
    and moves[at] != :carry_on
    and every later in at + 1..moves.size { moves[later] == :carry_on }
}

// Goes back to just before the latest choice in `seen`, if that can be undone.
pub fn Journal.undo(edit self, seen: Journal) {
  claim succeeds == (old self == seen)
  claim @edition == old @edition and @seed == old @seed
  claim if succeeds and seen.obstacle_to_undo() is none {
    is_latest_choice(seen.moves, @moves.size) and @moves == seen.moves[..@moves.size]
  } else {
    self == old self
  }

  // No gift is taken back, no act loses its rehearsed plan, and no promise is lost.
  claim every at, move in old @moves {
    if move is :give(_, _) | :spend(:rehearsal(_, _)) { @moves.get(at) == move }
  }

  if self != seen { fail Outdated {} }
  if @obstacle_to_undo() is none and @latest_choice() is some(at) { @moves.truncate(at) }
}

// A season is replayed from its journal alone, so an undo leaves nothing of the choice behind.
pub proof fn undo_restores(before: Journal, choice: Move, after: Journal) {
  require choice is not :carry_on | :give(_, _) | :spend(:rehearsal(_, _))
  require after.edition == before.edition and after.seed == before.seed
  require after.moves.starts_with(before.moves + [choice])
  require every later in before.moves.size + 1..after.moves.size { after.moves[later] == :carry_on }
  claim undone(after) == before
}

spec fn undone(journal: Journal) -> Journal? {
  var changed = copy journal
  changed.undo(journal) catch _ { return none }
  changed
}

// Forgets the season that was `seen`, and begins another.
pub fn Journal.replace(edit self, seen: Journal, seed: Int) {
  claim succeeds == (old self == seen)
  claim if fails { self == old self } else { @seed == seed and @moves.is_empty() }
  claim if succeeds { @edition == latest_edition }

  if self != seen { fail Outdated {} }
  self = Journal { edition: latest_edition, seed }
}

pub fn read_journal(text: Str) -> Journal? {
  journal = try json.try_decode<Journal>(text)
  if journal.replay() is none { none } else { journal }
}

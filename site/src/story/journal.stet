// A season as it's saved: its seed, and the moves that were made. Loading plays them again, so not
// even a save that was written by hand can break a rule.
import json { Json }
import ../rules/season { Move, Season }
import ./script { script_for }

pub data Journal { seed: Int, moves: List<Move> = [] }
pub Journal is Json

// Returns none if a move wasn't allowed when it was made.
pub fn Journal.replay(self) -> Season? {
  var season = Season(script_for(@seed))
  for move in @moves {
    season.play(move) catch _ { return none }
  }

  season
}

// Adds a move that was chosen while looking at `seen`. Another tab may have played on since then,
// and the move is dropped if so.
pub fn Journal.record(edit self, seen: Journal, move: Move) {
  claim @seed == old @seed
  claim @moves == old @moves or (old self == seen and @moves == old @moves + [move])
  claim (@moves != old @moves)
    == (old self == seen and seen.replay() is some(season) and season.allows(move))

  if self == seen and @replay() is some(season) and season.allows(move) { @moves.push(move) }
}

pub fn read_journal(text: Str) -> Journal? {
  journal = try json.try_decode<Journal>(text)
  if journal.replay() is none { none } else { journal }
}

test "a move is recorded only if it's allowed, and the journal is as the player saw it" {
  opening = Journal { seed: 1 }
  var journal = copy opening
  journal.record(opening, :carry_on)
  journal.record(opening, :keep_quiet)
  journal.record(opening, :carry_on)
  expect journal.moves == [Move.keep_quiet]
}

test "a save that breaks the rules can't be read" {
  fair = Journal { seed: 1, moves: [:keep_quiet] }
  expect read_journal(json.encode(fair)) == fair
  expect read_journal(json.encode(Journal { seed: 1, moves: [:give(:purse, :pim)] })) is none
}

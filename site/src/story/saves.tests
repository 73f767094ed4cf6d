// The saves that the tests share, and ways to get to a point in any save.
import ../rules/dilemma { Act }
import ../rules/edition { Edition, latest_edition }
import ../rules/season { Move, Season }
import ./journal { Journal, read_journal }

// Each of these is a file in golden/. The first six are whole seasons, two of each edition.
pub type Golden =
  | triumph
  | muddle
  | second_triumph
  | second_muddle
  | third_encore
  | third_rehearsed
  | penniless    // It's at the last word, with no cash.
  | unheard_of   // It's at the last word, with little renown.
  | souring      // It's at the last word, and act one can sour a bond that act two needs.
  | in_act_four  // The circus is about to fold.

const files = embed "golden/"

pub fn golden(save: Golden) -> Journal {
  (_, text) =
    files.first_where(((name, _)) => name == "{save.name}.json") else panic("there's no such file")
  read_journal(text.utf8_lossy()) else panic("the save can't be read")
}

pub fn journal_of(seed: Int, moves: [Move], edition: Edition = latest_edition) -> Journal {
  Journal { edition, seed, moves }
}

pub fn season_of(journal: Journal) -> Season { journal.replay() else panic("a move isn't allowed") }

pub fn first_moves(journal: Journal, count: Int) -> Journal {
  Journal { ..journal, moves: journal.moves[..count] }
}

pub fn followed_by(journal: Journal, moves: [Move]) -> Journal {
  Journal { ..journal, moves: journal.moves + moves }
}

// Goes back to where the last word is still to be said.
pub fn at_last_word(journal: Journal) -> Journal {
  said = journal.moves.find_where(move => move is :part_with(_)) else panic("it hasn't been said")
  first_moves(journal, said)
}

// Goes back to where this act is in the ring. The last word opens the first.
pub fn in_act(journal: Journal, act: Act) -> Journal {
  first_moves(journal, at_last_word(journal).moves.size + 1 + Int(act))
}

// Goes back to where the latest evening is still to be spent.
pub fn at_latest_evening(journal: Journal) -> Journal {
  spent = journal.moves.find_last_where(move => move is :spend(_)) else panic("there's been none")
  first_moves(journal, spent)
}

// One move, with the season and its save on each side of it.
pub data Step {
  move: Move,
  before: Season,
  after: Season,
  save_before: Journal,
  save_after: Journal,
}

pub fn steps_of(whole: Journal) -> List<Step> {
  var season = season_of(first_moves(whole, 0)), steps = List<Step>()
  for made, move in whole.moves {
    before = copy season
    season.play(move)
    (save_before, save_after) = (first_moves(whole, made), first_moves(whole, made + 1))
    steps.push(Step { move, before, after: season, save_before, save_after })
  }

  steps
}

test "a save can be wound back to its latest evening, its last word or an act" {
  whole = golden(:third_encore)
  earlier = [
    at_latest_evening(whole),
    at_last_word(whole),
    in_act(whole, :one),
    in_act(whole, :four),
  ]
  expect earlier.map(journal => whole.moves.size - journal.moves.size) == [7, 5, 4, 1]
}

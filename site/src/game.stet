// The season that's being played. Other files can read it, and can change it only by making a move,
// undoing a choice or beginning again. Each of those edits the save, and the season is replayed.
import widgets/dialog
import ./rules/cast { Aim }
import ./rules/programme { programme_of }
import ./rules/season { Move }
import ./saving { browser_save, no_save }
import ./spotlight
import ./story/journal { Journal }

live save = browser_save(on.outside_change: clear_picks())

pub live has_begun = @save.found is not none
pub live is_unreadable = @save.is_unreadable
pub live journal = @save.found else no_save
pub live season = @journal.replay() else panic("only allowed moves are recorded")
pub live obstacle_to_undo = @journal.obstacle_to_undo()

// A last word counts in the programme as soon as it's picked, and before it's said.
var picked_last_word: Aim? = none

pub live programme = programme_of(@season, @picked_last_word)

pub fn pick_last_word(aim: Aim) { @picked_last_word = aim }

pub fn play(move: Move) {
  seen = copy @journal
  @save.change(newest => newest.record(seen, move))
  turn_page()
}

pub fn undo() {
  seen = copy @journal
  @save.change(newest => newest.undo(seen))
  turn_page()
}

// Begins a season only if there's none to lose, so it needn't ask.
pub fn begin() { replace(no_save) }

pub action start_over(question: Text, accept: Text) {
  skip if running

  seen = copy @journal
  detail = "This season will be forgotten, and a new one will begin in April."
  if await dialog.confirm(question, detail: detail, accept: accept, is_destructive: true) {
    replace(seen)
  }
}

fn replace(seen: Journal) {
  drawn = Random.below(1_000_000)
  @save.change(newest => newest.replace(seen, drawn))
  turn_page()
}

fn turn_page() {
  clear_picks()
  Window.scroll("html", 0, 0)
}

fn clear_picks() {
  @picked_last_word = none
  spotlight.shine(:off)
}

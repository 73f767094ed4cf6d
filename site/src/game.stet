// The season that's being played, which is saved in the browser after every move. Other files can
// read it, and can change it only by making a move, undoing a choice or beginning again.
import json
import storage
import widgets/dialog
import ./rules/cast { Aim }
import ./rules/programme { programme_of }
import ./rules/season { Move }
import ./spotlight
import ./story/journal { Journal, Outdated, read_journal }

const save_key = "season"

// No season draws this seed, so one whose every choice has been undone isn't taken for no save.
pub const no_save = Journal { seed: -1 }

// This area outlasts a killed browser.
live saved = storage.slot(
  save_key,
  no_save,
  from_text: read_journal,
  area: :unsent,
  on.outside_change: clear_picks(),
)

// Where the page used to save. What's there counts only while the new place is empty, and it's
// moved by the player's next move. It mustn't be moved as the page opens: after a crash the new
// place looks empty for a moment, and the old copy would be saved over what's about to come back.
live old_save =
  storage.slot(save_key, no_save, from_text: read_journal, on.outside_change: clear_picks())

live has_moved = @saved.found is not none or @saved.is_unreadable
live found = if @has_moved { @saved.found } else { @old_save.found }
live journal = @found else no_save

pub live has_begun = @found is not none
pub live is_unreadable = if @has_moved { @saved.is_unreadable } else { @old_save.is_unreadable }
pub live seed = @journal.seed
pub live season = @journal.replay() else panic("only allowed moves are recorded")
pub live obstacle_to_undo = @journal.obstacle_to_undo()

// A last word counts in the programme as soon as it's picked, and before it's said.
var picked_last_word: Aim? = none

pub live programme = programme_of(@season, @picked_last_word)

// This is different after every change, so that a screen can start afresh. A count of the moves
// wouldn't do, since another tab may undo a choice and make a different one.
pub live turn = json.encode(@journal)

// Begins a season only if there's none to lose, so it needn't ask.
pub fn begin() { replace(no_save) }

pub action start_over(question: Text, accept: Text) {
  skip if running

  seen = copy @journal
  detail = "This season will be forgotten, and a new one will begin in April."
  if await dialog.confirm(question, detail: detail, accept: accept, is_destructive: true) {
    replace(seen)
  }
}

fn replace(seen: Journal) {
  drawn = Random.below(1_000_000)
  save(newest => newest.replace(seen, drawn))
  turn_page()
}

pub fn play(move: Move) {
  seen = copy @journal
  save(newest => newest.record(seen, move))
  turn_page()
}

pub fn undo() {
  seen = copy @journal
  save(newest => newest.undo(seen))
  turn_page()
}

// Changes the newest save, wherever that is. A tab that has fallen behind saves nothing, and shows
// that save.
fn save(change: pure fn(edit Journal) fails Outdated) {
  @old_save.read_again()
  stand_in = if Storage.get(:unsent, save_key) is none { copy @old_save.value } else { no_save }
  @saved.change(newest => {
    if newest == no_save { newest = copy stand_in }
    change(edit newest)
  }) catch Outdated {} {
    return
  }

  clear_old_place()
}

// Text that can't be read is kept, under the name that a slot would give it.
fn clear_old_place() {
  // If the browser wouldn't save in the new place, the old copy is all that there is.
  claim before Storage.set(_, _, _) { Storage.get(:unsent, save_key) returned some(_) }

  text = Storage.get(:local, save_key) else return
  if Storage.get(:unsent, save_key) is none { return }
  if read_journal(text) is none and not Storage.set(:local, free_unread_key(), text) { return }
  _ = Storage.set(:local, save_key, none)
}

fn free_unread_key() -> Text {
  var key = "{save_key}.unread", number = 1
  while Storage.get(:local, key) is not none {
    number += 1
    key = "{save_key}.unread.{number}"
  }

  key
}

fn turn_page() {
  clear_picks()
  Window.scroll("html", 0, 0)
}

pub fn pick_last_word(aim: Aim) { @picked_last_word = aim }

fn clear_picks() {
  @picked_last_word = none
  spotlight.shine(:off)
}

// The page used to save in `:local`, and now saves in `:unsent`. A save in the old place is taken
// over by the player's next move, undo or season. That mustn't happen as the page opens: after a
// crash the new place looks empty for a moment, and the old copy would be saved over what's about
// to come back.
import storage
import ./saving { no_save, save_key }
import ./story/journal { Journal, read_journal }

pub helper old_save(on.outside_change) {
  live slot =
    storage.slot(save_key, no_save, from_text: read_journal, on.outside_change: on.outside_change())

  pub live found = @slot.found
  pub live is_unreadable = @slot.is_unreadable

  // The old save as it is now, or `no_save` once the new place has anything in it.
  pub fn still_to_take_over() -> Journal {
    @slot.read_again()
    if Storage.get(:unsent, save_key) is none { copy @slot.value } else { no_save }
  }
}

// Text that can't be read is kept, under the name that a slot would give it.
pub fn clear_old_save() {
  // If the browser wouldn't save in the new place, the old copy is all that there is.
  claim before Storage.set(_, _, _) { Storage.get(:unsent, save_key) returned some(_) }

  text = Storage.get(:local, save_key) else return
  if Storage.get(:unsent, save_key) is none { return }
  if read_journal(text) is none and not Storage.set(:local, free_unread_key(), text) { return }
  _ = Storage.set(:local, save_key, none)
}

fn free_unread_key() -> Text {
  var key = "{save_key}.unread", number = 1
  while Storage.get(:local, key) is not none {
    number += 1
    key = "{save_key}.unread.{number}"
  }

  key
}

// The season's save in the browser, which every tab shares.
import storage
import ./old_saves { clear_old_save, old_save }
import ./story/journal { Journal, Outdated, read_journal }

pub const save_key = "season"

// No season draws this seed, so one whose every choice has been undone isn't taken for no save.
pub const no_save = Journal { seed: -1 }

pub helper browser_save(on.outside_change) {
  // This area outlasts a killed browser.
  live slot = storage.slot(
    save_key,
    no_save,
    from_text: read_journal,
    area: :unsent,
    on.outside_change: on.outside_change(),
  )

  // An old save counts only while the slot is empty.
  live older = old_save(on.outside_change: on.outside_change())
  live is_slot_empty = @slot.found is none and not @slot.is_unreadable

  pub live found = if @is_slot_empty { @older.found } else { @slot.found }
  pub live is_unreadable = if @is_slot_empty { @older.is_unreadable } else { @slot.is_unreadable }

  // Changes the newest save. A tab that has fallen behind saves nothing, and shows that save.
  pub fn change(make_change: pure fn(edit Journal) fails Outdated) {
    inherited = @older.still_to_take_over()
    @slot.change(newest => {
      if newest == no_save { newest = copy inherited }
      make_change(edit newest)
    }) catch Outdated {} {
      return
    }

    clear_old_save()
  }
}

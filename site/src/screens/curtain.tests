import test_tabs { BrowserTab, css }
import ../driving { open_saved, reach_first_town }
import ../rules/edition { Edition }
import ../story/finale
import ../story/journal { read_journal }

with test_tabs

const encore: [u8] = embed "../story/golden/third_encore.json"

// Goes back to that season's last word, says this one, and watches the show with the programme
// open.
fn watch(word: Str, edition: Edition) -> BrowserTab {
  whole = read_journal(encore.utf8_lossy()) else panic("the save can't be read")
  tab = open_saved(whole.seed, whole.moves[..whole.moves.size - 5], edition: edition)
  for target in [word, "Say it, and take your seat", "Programme"] { tab.click(target) }
  for _ in 0..4 { tab.click("Applaud") }
  tab
}

test "a triumph in which every act carried its first plan earns an encore" {
  tab = watch("Caution: Check every knot twice.", :third)
  expect tab.texts(css(".played b")) == finale.acts.map(act => "Carried: {act.plan(:first).label}.")
  expect tab.texts(css(".level")) == ["13", "20", "19"]
  expect tab.texts(css("h2")) == ["Encore! Encore!"]
  expect tab.has_text(css(".story .prose"), "The house won't go home.")
  expect tab.attribute(css(".show"), "data-sight") == "fireworks" and tab.count(css(".burst")) == 5
}

test "a triumph with a deadlock in it earns none" {
  tab = watch("Daring: Go higher than I did.", :third)
  expect tab.texts(css("[data-act=three] .played b")) == ["Nothing was agreed."]
  expect tab.texts(css(".level")) == ["13", "19", "15"]
  expect tab.texts(css("h2")) == ["The greatest show you never ran"]
  expect tab.attribute(css(".show"), "data-sight") == "elephant"
}

test "the same moves in the second edition are a plain triumph, with no word of an encore" {
  tab = watch("Caution: Check every knot twice.", :second)
  expect tab.texts(css(".level")) == ["13", "20", "19"]
  expect tab.texts(css("h2")) == ["The greatest show you never ran"]
  expect tab.count(css(".listing")) == 12 and not tab.screen().lower_ascii().contains("encore")
}

test "the programme marks the four plans of an encore, and says so" {
  tab = reach_first_town()
  tab.click("Programme")
  expect tab.count(css(".for-encore")) == 4 and tab.count(css("[data-plan=first] .for-encore")) == 4
  expect tab.is_visible(
    "A triumph earns an encore if every act carries its first plan. Those four are marked."
  )
}

// The season that's being played, which is saved in the browser after every move. Other files can
// read it, and can change it only by making a move or beginning again.
import storage
import widgets/dialog
import ./rules/cast { Power }
import ./rules/dilemma { Plan }
import ./rules/season { Move }
import ./story/journal { Journal, Outdated, read_journal }

// What the player is looking at. Its balloons glow, and faces show what they think of a plan.
pub type Spotlight = off | on_plan(Plan) | on_power(Power)

pub var spotlight = Spotlight.off

live saved = storage.slot(
  "season",
  Journal { seed: 0 },
  from_text: read_journal,
  on.outside_change: @spotlight = :off,
)

pub live has_begun = @saved.found is not none
pub live is_unreadable = @saved.is_unreadable
pub live seed = @saved.value.seed
pub live season = @saved.value.replay() else panic("only allowed moves are recorded")

// This is different after every move, so that a screen can start afresh.
pub live turn = "{@seed} {@saved.value.moves.size}"

// Begins the first season, or the one after a season that's over.
pub fn begin() {
  seen = copy @saved.value
  if seen.is_under_way() { panic("only `start_over` may abandon a season") }
  replace(seen)
}

pub action start_over() {
  skip if running

  seen = copy @saved.value
  detail = "This season will be forgotten, and a new one will begin in April."
  if await dialog.confirm(
    "Abandon this season?",
    detail: detail,
    accept: "Abandon it",
    is_destructive: true,
  ) {
    replace(seen)
  }
}

// Here and in `play`, a tab that has fallen behind saves nothing, and shows the newest save.
fn replace(seen: Journal) {
  drawn = Random.below(1_000_000)
  @saved.change(journal => journal.replace(seen, drawn)) catch Outdated {} {}
  turn_page()
}

pub fn play(move: Move) {
  seen = copy @saved.value
  @saved.change(journal => journal.record(seen, move)) catch Outdated {} {}
  turn_page()
}

fn turn_page() {
  @spotlight = :off
  Window.scroll("html", 0, 0)
}

pub fn shine(target: Spotlight) { @spotlight = target }

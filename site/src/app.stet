// The page: the circus on one side, and the story so far on the other.
import icons { Icon }
import widgets/dialog
import widgets/tooltips
import ./game
import ./saving { no_save }
import ./screens/help { Help }
import ./screens/notes { Notes }
import ./screens/route { Route }
import ./screens/stage { Stage }
import ./screens/story { Story }
import ./screens/title { Title }
import ./story/journal { Obstacle }

// Nothing writes to the save, except to add a move, to undo a choice or to begin a season.
claim never uses Storage.set except [game.play, game.undo, game.replace]

// A new season never replaces another, even a finished one, until the player has said yes.
claim before game.replace(seen) { seen == no_save or dialog.confirm returned true }

view Page() {
  <div class="page light">
    if game.has_begun { <Tour/> } else { <Title/> }
    <dialog.ConfirmDialog/>
    <tooltips.Tooltips/>
  </div>
}

table explain(obstacle: Obstacle) -> Str {
  :no_choice => "There's no choice to undo yet."
  :gift      => "A gift can never be taken back."
  :rehearsal => "A rehearsal is for good, and can't be undone."
}

view Tour() {
  var shows_help = false

  <header class="masthead">
    <h1>"The Ringmaster Steps Down"</h1>
    <Route town={game.season.town()}/>
    <div class="tools">
      <button
        class="ghost"
        disabled={game.obstacle_to_undo is not none}
        aria-describedby="why-no-undo"
        on.click={game.undo()}
      >
        <Icon name={icons.undo_2}/>"Undo"
      </button>
      <button class="ghost" on.click={@shows_help = true}>
        <Icon name={icons.book_open}/>"How to play"
      </button>
      <button class="ghost" on.click={game.start_over("Abandon this season?", "Abandon it")}>
        <Icon name={icons.rotate_ccw}/>"Start over"
      </button>
      <p id="why-no-undo">
        if game.obstacle_to_undo is some(obstacle) { {explain(obstacle)} }
      </p>
    </div>
  </header>
  if @shows_help {
    <Help edition={game.season.edition} on.close={@shows_help = false}/>
  }
  <main class="spread" class.watching={game.season.phase is :finale(_)}>
    <section class="stage sheet" aria-label="The circus"><Stage season={game.season}/></section>
    <section class="story sheet" aria-label="The story">
      // A screen starts afresh whenever the save changes, even if it has as many moves as before.
      <Story key={game.journal} season={game.season}/>
    </section>
    <section class="notes sheet" aria-label="Notes"><Notes season={game.season}/></section>
  </main>
}

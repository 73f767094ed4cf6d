// The page: the circus on one side, and the story so far on the other.
import widgets/tooltips
import ./game
import ./screens/notes { Notes }
import ./screens/route { Route }
import ./screens/stage { Stage }
import ./screens/story { Story }
import ./screens/title { Title }

view Page() {
  <div class="page light">
    if game.has_begun { <Tour/> } else { <Title/> }
    <tooltips.Tooltips/>
  </div>
}

view Tour() {
  <header class="masthead">
    <h1>"The Ringmaster Steps Down"</h1>
    <Route town={game.season.town()}/>
  </header>
  <main class="spread" class.watching={game.season.phase is :finale(_)}>
    <section class="stage sheet" aria-label="The circus"><Stage season={game.season}/></section>
    <section class="story sheet" aria-label="The story">
      <Story key={game.turn} season={game.season}/>
    </section>
    <section class="notes sheet" aria-label="Notes"><Notes season={game.season}/></section>
  </main>
}

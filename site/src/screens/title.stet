// The first screen.
import ../art/flight { Flight }
import ../game
import ../rules/fortunes { goal_level }

pub view Title() {
  <main class="title">
    <div class="sheet"><Flight/></div>
    <div class="words">
      <h1><small>"The"</small> " Ringmaster " <small>"Steps Down"</small></h1>
      <p class="prose">
        "For forty years you have decided everything. Then, on Tuesday, you paused on the low end of the teeterboard to give a note, just as Bruno jumped on the other."
      </p>
      <p class="prose">
        "Somewhere above the bandstand, you resolved to retire. You have "
        <b>"eight powers"</b>
        ", and the tour has "
        <b>"eight towns"</b>
        ". After each town you'll give one away, for good."
      </p>
      <p>
        "Leave the circus with {goal_level} or more in cash, renown and spirits. A season takes about twenty minutes."
      </p>
      if game.is_unreadable {
        <p role="alert">
          <b>"Your saved season can't be read, so the tour will have to begin again."</b>
        </p>
      }
      <button autofocus on.click={game.begin()}>"Begin the last tour"</button>
    </div>
  </main>
}

// The end of the season.
import ../art/balloons { Token }
import ../art/faces { Portrait }
import ../game
import ../rules/cast { Performer }
import ../rules/dilemma { Act }
import ../rules/ending { ending_of, fate_of }
import ../rules/fortunes { Gauge, goal_level }
import ../rules/schedule { act_count }
import ../rules/season { Season }
import ../story/endings { afterword, epilogue, headline }
import ./parts { Heading }

pub view Curtain(season: Season) {
  live ending = ending_of(season)
  live reached = Gauge.all.count(gauge => season.fortunes.level(gauge) >= goal_level)
  live agreed = Act.all.count(act => season.played(act)?.verdict() is some(:carried(_)))

  <Heading kicker="The end of the season" title={headline(@ending)}/>
  <p class="prose">{epilogue(@ending)}</p>
  <p class="notice score">
    "Without you, they agreed on {@agreed} of {act_count} acts. You left {@reached} of the 3 gauges at {goal_level} or more."
  </p>
  <ul>
    for who in Performer.all {
      fate = fate_of(who, season.powers, season.troupe)
      <li class="fate">
        <Portrait who={:performer(who)} mood={if fate == :leaves { :cross } else { :glad }}/>
        <p>{afterword(who, fate)}</p>
        <span class="held">
          for power in season.powers.held_by(:performer(who)) { <Token power={power}/> }
        </span>
      </li>
    }
  </ul>
  <footer class="actions">
    <button
      class="primary"
      on.click={game.start_over("Play another season?", "Begin a new season")}
    >
      "Play another season"
    </button>
  </footer>
}

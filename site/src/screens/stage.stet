// The picture of the circus, and the gauges under it.
import ../art/big_top { Ring, Sight }
import ../art/company { Company, Ringmaster, describe }
import ../art/faces { Mood }
import ../art/landscape { Landscape }
import ../rules/cast { Performer, Power }
import ../rules/dilemma { Act, Choice, Plan }
import ../rules/ending { ending_of }
import ../rules/opinion { appeal }
import ../rules/schedule { town_count }
import ../rules/season { Season }
import ../spotlight { Spotlight }
import ../story/towns { Town }
import ./gauges { Gauges }

pub view Stage(season: Season) {
  live moods = Performer.all.map(who => mood(season, spotlight.current, who))
  live sight = final_sight(season)
  live description = "{describe(season.powers)} {@sight?.description else ""}"

  <svg class="scene" viewBox="0 0 800 460" role="img" aria-label={@description.trim()}>
    if @sight is some(sight) {
      <Ring powers={season.powers} moods={@moods} sight={sight}/>
    } else {
      <Landscape
        town={Town.all[min(season.town(), town_count - 1)]}
        is_night={season.phase is :evening | :handover | :farewell}
      />
      <Ringmaster/>
      <Company powers={season.powers} moods={@moods} lit={lit_powers(spotlight.current)}/>
    }
  </svg>
  <Gauges fortunes={season.fortunes}/>
}

// What's in the ring, or none until the final show has begun.
fn final_sight(season: Season) -> Sight? {
  if season.phase == :over {
    return match ending_of(season) {
      :encore => :fireworks
      :triumph => :elephant
      :folds => :dark
      else => :bows
    }
  }

  act = try season.current_act()
  :carried(choice) = (try season.played(act)).verdict() else return :dark
  sight_of(act, choice)
}

// This follows the plans in ../story/finale.
table sight_of(act: Act, choice: Choice) -> Sight {
  :one   | :first            => :open_walls
  :two   | :first            => :elephant
  :two   | :second           => :goose
  :three | :first or :second => :trapeze
  :four  | :first            => :flying_hat
  :four  | :second           => :teeterboard
  :four  | :third            => :elephant
  _      | _                 => :bows
}

fn lit_powers(light: Spotlight) -> List<Power> {
  match light {
    :off => []
    :on_plan(plan) => plan.needs()
    :on_power(power) => [power]
  }
}

fn reaction(who: Performer, plan: Plan) -> Mood {
  feeling = appeal(who, plan)
  if feeling > 0 { :glad } else if feeling < 0 { :cross } else { :calm }
}

// Faces show what people make of a plan, if there's one to look at, or else their trust in you.
fn mood(season: Season, light: Spotlight, who: Performer) -> Mood {
  if light is :on_plan(plan) { return reaction(who, plan) }
  if season.phase is :settled | :finale(_) and season.meetings.last() is some(meeting) {
    :carried(choice) = meeting.verdict() else return :cross
    return reaction(who, meeting.plan(choice))
  }

  match season.troupe.trust(who) {
    0 => :cross
    1..=2 => :calm
    else => :glad
  }
}

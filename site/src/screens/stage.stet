// The picture of the circus, and the gauges under it.
import icons { Icon }
import ../art/company { Company, describe }
import ../art/faces { Mood }
import ../art/landscape { Landscape }
import ../game { Spotlight }
import ../rules/cast { Performer, Power }
import ../rules/dilemma { Plan }
import ../rules/fortunes { Effect, Gauge, goal_level, top_level }
import ../rules/opinion { appeal }
import ../rules/season { Season, town_count }
import ../story/towns { Town }

pub view Stage(season: Season) {
  <svg class="scene" viewBox="0 0 800 460" role="img" aria-label={describe(season.powers)}>
    <Landscape
      town={Town.all[min(season.town(), town_count - 1)]}
      is_night={season.phase is :evening | :handover | :farewell}
    />
    <Company
      powers={season.powers}
      moods={Performer.all.map(who => mood(season, game.spotlight, who))}
      lit={lit_powers(game.spotlight)}
    />
  </svg>
  <dl class="gauges">
    for gauge in Gauge.all {
      <Dial gauge={gauge} level={season.fortunes.level(gauge)}/>
    }
  </dl>
}

fn lit_powers(spotlight: Spotlight) -> List<Power> {
  match spotlight {
    :off => []
    :on_plan(plan) => plan.needs()
    :on_power(power) => [power]
  }
}

fn reaction(who: Performer, plan: Plan) -> Mood {
  feeling = appeal(who, plan)
  if feeling > 0 { :glad } else if feeling < 0 { :cross } else { :calm }
}

// Faces show what people make of a plan, if there's one to look at, or else their trust in you.
fn mood(season: Season, spotlight: Spotlight, who: Performer) -> Mood {
  if spotlight is :on_plan(plan) { return reaction(who, plan) }
  if season.phase == :settled and season.meetings.last() is some(meeting) {
    :carried(choice) = meeting.verdict() else return :cross
    return reaction(who, meeting.plan(choice))
  }

  match season.troupe.trust(who) {
    0 => :cross
    1..=2 => :calm
    else => :glad
  }
}

table symbol(gauge: Gauge) -> icons.Drawing {
  :cash    => icons.banknote
  :renown  => icons.star
  :spirits => icons.smile
}

view Dial(gauge: Gauge, level: Int) {
  <div class="gauge gauge-{gauge.name}">
    <dt><Icon name={symbol(gauge)}/>{gauge.label}</dt>
    <dd class="level">"{level}"</dd>
    <dd class="track" aria-hidden="true" data-tip="Aim to end the season at {goal_level} or more">
      <span class="fill" style.width="{level * 100 / top_level}%"></span>
      <span class="goal" style.left="{goal_level * 100 / top_level}%"></span>
    </dd>
  </div>
}

// Writes a number with its sign, and with a proper minus.
pub fn signed(n: Int) -> Text {
  if n < 0 { "−{-n}" } else { "+{n}" }
}

pub view Effects(effect: Effect) {
  <span class="effects">
    for gauge in Gauge.all {
      shift = effect.on(gauge)
      if shift == 0 { continue }
      <span class="effect" class.loss={shift < 0}>
        <Icon name={symbol(gauge)}/>"{signed(shift)} {gauge.label}"
      </span>
    }
    if effect == Effect {} { <span class="effect even">"No change"</span> }
  </span>
}

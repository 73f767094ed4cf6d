// The picture of the circus, and the gauges under it.
import icons { Icon }
import ../art/company { Company, describe }
import ../art/faces { Mood }
import ../art/landscape { Landscape }
import ../game
import ../rules/cast { Performer }
import ../rules/fortunes { Effect, Gauge, goal_level, top_level }
import ../rules/opinion { appeal }
import ../rules/season { Season, town_count }
import ../story/towns { Town }

pub view Stage(season: Season) {
  <svg class="scene" viewBox="0 0 800 460" role="img" aria-label={describe(season.powers)}>
    <Landscape
      town={Town.all[min(season.town(), town_count - 1)]}
      is_night={season.phase is :evening | :handover(_) | :farewell}
    />
    <Company
      powers={season.powers}
      moods={Performer.all.map(who => mood(season, who))}
      lit={game.spotlight}
    />
  </svg>
  <dl class="gauges">
    for gauge in Gauge.all {
      <Dial gauge={gauge} level={season.fortunes.level(gauge)}/>
    }
  </dl>
}

// Just after a meeting, faces show what people made of it. Otherwise they show their trust in you.
fn mood(season: Season, who: Performer) -> Mood {
  if season.phase == :settled and season.meetings.last() is some(meeting) {
    :carried(choice) = meeting.verdict() else return :cross
    feeling = appeal(who, meeting.plan(choice))
    return if feeling > 0 { :glad } else if feeling < 0 { :cross } else { :calm }
  }

  match season.troupe.trust(who) {
    0 => :cross
    1..=2 => :calm
    else => :glad
  }
}

table symbol(gauge: Gauge) -> icons.Drawing {
  :cash    => icons.banknote
  :renown  => icons.star
  :spirits => icons.smile
}

view Dial(gauge: Gauge, level: Int) {
  <div class="gauge gauge-{gauge.name}">
    <dt><Icon name={symbol(gauge)}/>{gauge.label}</dt>
    <dd class="level">"{level}"</dd>
    <dd class="track" aria-hidden="true" data-tip="Aim to end the season at {goal_level} or more">
      <span class="fill" style.width="{level * 100 / top_level}%"></span>
      <span class="goal" style.left="{goal_level * 100 / top_level}%"></span>
    </dd>
  </div>
}

// Writes a number with its sign, and with a proper minus.
pub fn signed(n: Int) -> Text {
  if n < 0 { "−{-n}" } else { "+{n}" }
}

pub view Effects(effect: Effect) {
  <span class="effects">
    for gauge in Gauge.all {
      shift = effect.on(gauge)
      if shift == 0 { continue }
      <span class="effect" class.loss={shift < 0}>
        <Icon name={symbol(gauge)}/>"{signed(shift)} {gauge.label}"
      </span>
    }
    if effect == Effect {} { <span class="effect even">"No change"</span> }
  </span>
}

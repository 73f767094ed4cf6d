// The circus's fortunes, and the changes that a plan would make to them.
import icons { Icon }
import ../rules/fortunes { Effect, Fortunes, Gauge, goal_level, top_level }

pub view Gauges(fortunes: Fortunes) {
  <dl class="gauges">
    for gauge in Gauge.all {
      <Dial gauge={gauge} level={fortunes.level(gauge)}/>
    }
  </dl>
}

table symbol(gauge: Gauge) -> icons.Drawing {
  :cash    => icons.banknote
  :renown  => icons.star
  :spirits => icons.smile
}

view Dial(gauge: Gauge, level: Int) {
  <div class="gauge gauge-{gauge.name}">
    <dt><Icon name={symbol(gauge)}/>{gauge.label}</dt>
    <dd class="level">"{level}"</dd>
    <dd class="track" aria-hidden="true" data-tip="Aim to end the season at {goal_level} or more">
      <span class="fill" style.width="{level * 100 / top_level}%"></span>
      <span class="goal" style.left="{goal_level * 100 / top_level}%"></span>
    </dd>
  </div>
}

// Writes a number with its sign, and with a proper minus.
pub fn signed(n: Int) -> Text {
  if n < 0 { "−{-n}" } else { "+{n}" }
}

pub view Effects(effect: Effect) {
  <span class="effects">
    for gauge in Gauge.all {
      shift = effect.on(gauge)
      if shift == 0 { continue }
      <span class="effect" class.loss={shift < 0}>
        <Icon name={symbol(gauge)}/>"{signed(shift)} {gauge.label}"
      </span>
    }
    if effect == Effect {} { <span class="effect even">"No change"</span> }
  </span>
}

// The powers that a plan needs, and the words for what their holders will say.
import ../art/balloons { Token }
import ../rules/cast { Performer }
import ../rules/dilemma { Plan }
import ../rules/leaning { Leaning }
import ../rules/powers { Powers }
import ../rules/programme { Forecast }

pub table leaning_words(leaning: Leaning) -> Str {
  :willing      => "is for it"
  :needs_advice => "will if you ask"
  :needs_plea   => "will if you plead"
  :unmoved      => "won't agree"
}

pub table forecast_words(forecast: Forecast) -> Str {
  :willing         => "is for it"
  :needs_last_word => "will if your last word suits"
  :unmoved         => "won't agree"
}

// `holder` says what there is to say of a performer who has one of the powers.
pub view Needs(plan: Plan, powers: Powers, holder: view(Performer)) {
  <ul class="needs" aria-label="Needs the consent of">
    for power in plan.needs() {
      <li>
        <Token power={power}/>
        <span>
          <b>"{power.label} "</b>
          match powers.holder(power) {
            :ringmaster => <small>"yours"</small>
            :performer(who) => holder(who)
          }
        </span>
      </li>
    }
  </ul>
}

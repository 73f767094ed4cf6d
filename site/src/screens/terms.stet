// A plan's aims and effects, as a town's cards and the programme both show them.
import ../rules/dilemma { Plan }
import ./gauges { Effects }

pub view Terms(plan: Plan) {
  <p class="terms">
    for aim in plan.aims { <span class="aim">{aim.label}</span> }
    <Effects effect={plan.outcome.effect}/>
  </p>
}

// Choosing a plan of the final show to rehearse.
import ../rules/cast { Performer }
import ../rules/dilemma { Act, Choice }
import ../rules/opinion { holders_of, promise_weight }
import ../rules/season { Season }
import ./foresight { Foresight }
import ./gauges { signed }
import ./parts { MoveButton, names_of }

pub view Rehearsing(season: Season) {
  var picked: (Act, Choice)? = none

  <p class="prose">
    "Rehearse one plan, and it will be heard first in the show, if it can be paid for. Each of its holders who has a heart spends one, on a promise that's worth {signed(promise_weight)}."
  </p>
  for act in Act.all {
    dilemma = season.act(act)
    <section class="rehearsable" data-act={act.name}>
      <h3 class="divider">{dilemma.title}</h3>
      <div class="picker" role="group" aria-label={dilemma.title}>
        for choice in Choice.all {
          <button
            aria-label={dilemma.plan(choice).label}
            aria-describedby="prospect-{act.name}-{choice.name}"
            aria-pressed={@picked == (act, choice)}
            disabled={not season.allows(:spend(:rehearsal(act, choice)))}
            on.click={@picked = (act, choice)}
          >
            <b>{dilemma.plan(choice).label}</b>
            <small id="prospect-{act.name}-{choice.name}">{prospect(season, act, choice)}</small>
          </button>
        }
      </div>
      <div class="preview" role="status">
        if @picked is some((picked_act, choice)) and picked_act == act {
          <Foresight season={season} move={:spend(:rehearsal(act, choice))}/>
        }
      </div>
    </section>
  }
  <footer class="actions">
    if @picked is some((act, choice)) {
      <p class="aside">
        "“{season.act(act).plan(choice).label}” will be act {act.name}'s rehearsed plan, for good."
      </p>
      <MoveButton move={:spend(:rehearsal(act, choice))} class="primary">
        "Rehearse act {act.name}"
      </MoveButton>
    } else {
      <button class="primary" disabled>"Choose a plan"</button>
    }
  </footer>
}

// Who would promise this plan, or why nobody would.
fn prospect(season: Season, act: Act, choice: Choice) -> Text {
  match season.obstacle_to_rehearsal(act, choice) {
    none => "{names_of(season.promisers(act, choice))} would promise."
    some(:another_plan) => "Act {act.name} already has its plan."
    some(:no_holders) => "No performer has a say in it yet."
    some(:no_promisers) => {
      holders = holders_of(season.act(act).plan(choice), season.powers)
      holders.map(who => excuse(who, season.has_promised(who, act, choice))).join(" ")
    }
  }
}

fn excuse(who: Performer, has_promised: Bool) -> Text {
  if has_promised {
    "{who.label} has already promised."
  } else {
    "{who.label} has no heart to spend."
  }
}

pub view NothingToRehearse(season: Season) {
  if Act.all.any(act => Choice.all.any(choice => season.allows(:spend(:rehearsal(act, choice))))) {
    return
  }

  <p class="aside no-rehearsal">
    "Nothing can be rehearsed tonight, since "
    if season.gifts.is_empty() {
      "every power is still yours, and only a performer can promise."
    } else {
      "no plan that's still open has a holder with a heart to spend on a new promise."
    }
  </p>
}

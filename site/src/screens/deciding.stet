// A dilemma, with the plans that you can order and those that you can only advise.
import icons { Icon }
import ../rules/dilemma { Choice }
import ../rules/leaning { leaning }
import ../rules/season { Season }
import ../spotlight
import ./parts { Heading, MoveButton, names_of }
import ./gauges { Effects }
import ./needs { Needs, leaning_words }
import ./terms { Terms }

pub view Deciding(season: Season, place: Str) {
  live meeting = season.meeting(:quiet)
  live yours = season.menu()
  live theirs = Choice.all.filter(choice => not @yours.has(choice))

  <Heading kicker={place} title={@meeting.dilemma.title}/>
  <p class="prose">{@meeting.dilemma.story}</p>
  if season.meetings.is_empty() {
    <p class="notice">
      "For now your word is law. But a plan that suits a performer's aims wins their trust, and one that offends them loses it. Soon, trust will be all that you have."
    </p>
  }
  <section class="menu" aria-label="Yours to order">
    <h3 class="divider">"Yours to order"</h3>
    for choice in @yours {
      <PlanCard season={season} choice={choice} is_yours={true}/>
    }
    if @yours.is_empty() {
      <p class="aside">"Nothing. You've given these choices away."</p>
    }
  </section>
  if not @theirs.is_empty() {
    <section class="others" aria-label="In other hands">
      <h3 class="divider">"In other hands"</h3>
      for choice in @theirs {
        <PlanCard season={season} choice={choice} is_yours={false}/>
      }
    </section>
  }
  <footer class="actions">
    <p class="aside">
      "If nothing is agreed: " <Effects effect={@meeting.dilemma.deadlock.effect}/>
    </p>
    <MoveButton move={:keep_quiet}>
      if @theirs.is_empty() { "Do nothing" } else { "Leave it to them" }
    </MoveButton>
  </footer>
}

view PlanCard(season: Season, choice: Choice, is_yours: Bool) {
  live meeting = season.meeting(:quiet)
  live plan = @meeting.plan(choice)

  <article
    class="plan"
    on.pointerenter={spotlight.shine(:on_plan(@plan))}
    on.pointerleave={spotlight.shine(:off)}
    on.focusin={spotlight.shine(:on_plan(@plan))}
    on.focusout={spotlight.shine(:off)}
  >
    <h4>{@plan.label}</h4>
    <Terms plan={@plan}/>
    <Needs plan={@plan} powers={season.powers}>
      view holder(who) {
        lean = leaning(@meeting, who, choice)
        <small data-leaning={lean.name}>"{who.label} {leaning_words(lean)}"</small>
      }
    </Needs>
    <div class="buttons">
      if not @meeting.is_affordable(choice) {
        <span class="aside">"Not enough cash"</span>
      } else if is_yours {
        <MoveButton move={:order(choice)} class="primary" aria-label="Order: {@plan.label}">
          "Order"
        </MoveButton>
      } else {
        <MoveButton move={:advise(choice)} aria-label="Advise: {@plan.label}">"Advise"</MoveButton>
      }
      if season.allows(:plead(choice)) {
        fond = names_of(season.fond_holders(choice))
        <MoveButton
          move={:plead(choice)}
          aria-label="Plead: {@plan.label}"
          data-tip="Be heard first, and spend a heart with {fond}"
        >
          <Icon name={icons.heart} class="heart"/>"Plead"
        </MoveButton>
      }
    </div>
  </article>
}

// The programme: the final show's plans, and what each of their holders would say.
import icons { Icon }
import ../rules/cast { Performer }
import ../rules/dilemma { Act, Choice }
import ../rules/meeting { Meeting }
import ../rules/programme { Programme }
import ./gauges { Effects }
import ./needs { Needs, forecast_words }
import ./parts { names_of }
import ./terms { Terms }

pub view Listings(programme: Programme) {
  <div class="programme">
    <p class="aside">"The final show, and how each holder would vote as things stand."</p>
    if programme.season.edition.has_an_encore() {
      <p class="aside">
        "A triumph earns an encore if every act carries its first plan. Those four are marked."
      </p>
    }
    for act in Act.all {
      <section data-act={act.name}>
        <h3 class="divider">{programme.season.act(act).title}</h3>
        if programme.season.played(act) is some(meeting) { <Played meeting={meeting}/> }
        for choice in Choice.all {
          <Listing programme={programme} act={act} choice={choice}/>
        }
      </section>
    }
  </div>
}

view Played(meeting: Meeting) {
  outcome = meeting.outcome() else return

  <div class="notice played">
    <b>
      if meeting.verdict() is :carried(choice) {
        "Carried: {meeting.plan(choice).label}."
      } else {
        "Nothing was agreed."
      }
    </b>
    <Effects effect={meeting.fortunes.change_from(outcome.effect)}/>
  </div>
}

view Listing(programme: Programme, act: Act, choice: Choice) {
  live plan = programme.season.act(act).plan(choice)
  live promised = Performer.all.filter(who => programme.season.has_promised(who, act, choice))

  <article class="listing" data-plan={choice.name}>
    <h4>{@plan.label}</h4>
    if choice == :first and programme.season.edition.has_an_encore() {
      <span class="for-encore"><Icon name={icons.sparkles}/>"For the encore"</span>
    }
    <Terms plan={@plan}/>
    if programme.is_too_dear(act, choice) {
      <p class="too-dear">"Not enough cash as things stand"</p>
    }
    <Needs plan={@plan} powers={programme.season.powers}>
      view holder(who) {
        if programme.forecast(act, choice, who) is some(forecast) {
          <small data-leaning={forecast.name}>"{who.label} {forecast_words(forecast)}"</small>
        } else {
          <small>{who.label}</small>
        }
      }
    </Needs>
    if not @promised.is_empty() {
      <p class="promised">
        <Icon name={icons.heart} class="heart"/>" Rehearsed, and promised by {names_of(@promised)}."
      </p>
    }
  </article>
}

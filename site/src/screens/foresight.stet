// The feelings and forecasts that a choice would change, shown beside it until it's confirmed.
import ../rules/cast { Performer }
import ../rules/dilemma { Act, Choice }
import ../rules/preview { Preview, preview_of }
import ../rules/season { Move, Season }
import ./changes { Changes }
import ./needs { forecast_words, leaning_words }

// `remark` is whatever else the screen has to say of the choice.
pub view Foresight(season: Season, move: Move, remark: view(Preview)) {
  preview = preview_of(season, move) else return

  <Changes changes={preview.changes()}/>
  remark(preview)
  <NextCrisis preview={preview}/>
  <Revisions preview={preview}/>
}

view NextCrisis(preview: Preview) {
  gift = preview.gift else return
  crisis = preview.after.season.crisis_meeting() else return

  <section class="foreseen in-crisis">
    <h3 class="divider">"Next crisis · {crisis.dilemma.title}"</h3>
    for choice in Choice.all {
      lean = preview.heirs_leaning(choice) else continue
      <p>
        <b>"{crisis.plan(choice).label} "</b>
        <span data-leaning={lean.name}>"{gift.heir.label} {leaning_words(lean)}"</span>
      </p>
    }
    if Choice.all.all(choice => preview.heirs_leaning(choice) is none) {
      <p class="aside">"None of its plans needs {gift.power.title}."</p>
    }
  </section>
}

view Revisions(preview: Preview) {
  live revised = Act.all
    .flat_map(act => Choice.all.map(choice => (act, choice)))
    .filter(
      ((act, choice)) => Performer.all.any(who => preview.revision(act, choice, who) is not none)
    )

  <section class="foreseen in-show">
    <h3 class="divider">"In the final show"</h3>
    for i, (act, choice) in @revised key i {
      <p>
        <b><small>"Act {act.name} "</small>{preview.after.season.act(act).plan(choice).label}</b>
        for who in Performer.all {
          revision = preview.revision(act, choice, who) else continue
          <span data-leaning={revision.now.name}>
            " {who.label} {forecast_words(revision.now)}"
            if revision.was is some(was) and was != revision.now {
              <small>" (was: {forecast_words(was)})"</small>
            }
          </span>
        }
      </p>
    }
    if @revised.is_empty() { <p class="aside">"No forecast would change."</p> }
  </section>
}

// The season so far, with the latest town first.
import ../rules/cast { Performer }
import ../rules/meeting { Meeting }
import ../rules/season { Season }
import ../story/towns { Town }
import ./parts { names_of }

pub view Logbook(season: Season) {
  <div class="logbook" tabindex="0" role="group" aria-label="Entries">
    if season.meetings.is_empty() { <p class="aside">"Nothing has been decided yet."</p> }
    for town in reverse 0..=season.town() {
      meetings = season.meetings.filter(meeting => meeting.powers.gift_count() == town)
      if meetings.is_empty() { continue }
      <h3 class="divider">{Town.all.get(town)?.label else "The final show"}</h3>
      <ul>
        for i, meeting in meetings key i {
          <li><b>{meeting.dilemma.title}</b>" · {entry(meeting)}"</li>
        }
        if rehearsal_entry(season, town) is some(words) { <li>{words}</li> }
        if season.gifts.get(town) is some(gift) {
          <li><b>"You gave {gift.power.title} to {gift.heir.label}."</b></li>
        }
      </ul>
    }
  </div>
}

fn entry(meeting: Meeting) -> Text {
  :carried(choice) = meeting.verdict() else return "Nothing was agreed."
  plan = meeting.plan(choice)
  match meeting.powers.holder(plan.lead) {
    :ringmaster => "Your plan: {plan.label}."
    :performer(who) => "{who.label}'s plan: {plan.label}."
  }
}

fn rehearsal_entry(season: Season, town: Int) -> Text? {
  :rehearsal(act, choice) = (try season.evenings.get(town)) else return none
  rehearsal = try season.rehearsal(act)
  makers = Performer.all.filter(who => rehearsal.promised_in(who) == town)
  "You rehearsed act {act.name}. {names_of(makers)} promised “{season.act(act).plan(choice).label}”."
}

// The season so far, with the latest town first.
import ../rules/meeting { Meeting }
import ../rules/season { Season }
import ../story/towns { Town }

pub view Logbook(season: Season) {
  <div class="logbook" tabindex="0" role="group" aria-label="Entries">
    if season.meetings.is_empty() { <p class="aside">"Nothing has been decided yet."</p> }
    for town in reverse 0..=season.town() {
      meetings = season.meetings.filter(meeting => meeting.powers.gift_count() == town)
      if meetings.is_empty() { continue }
      <h3 class="divider">{Town.all.get(town)?.label else "The final show"}</h3>
      <ul>
        for i, meeting in meetings key i {
          <li><b>{meeting.dilemma.title}</b>" · {entry(meeting)}"</li>
        }
        if season.gifts.get(town) is some(gift) {
          <li><b>"You gave {gift.power.title} to {gift.heir.label}."</b></li>
        }
      </ul>
    }
  </div>
}

fn entry(meeting: Meeting) -> Text {
  :carried(choice) = meeting.verdict() else return "Nothing was agreed."
  plan = meeting.plan(choice)
  match meeting.powers.holder(plan.lead) {
    :ringmaster => "Your plan: {plan.label}."
    :performer(who) => "{who.label}'s plan: {plan.label}."
  }
}

// What happened at a meeting: who agreed to what and why, and what came of it.
import ../art/balloons { Token }
import ../art/faces { Portrait }
import ../rules/dilemma { Choice }
import ../rules/feelings { after_meeting }
import ../rules/meeting { Meeting }
import ../rules/opinion { Opinion }
import ../rules/powers { Holder }
import ../story/voices { remark }
import ./changes { Changes }
import ./parts { Heading, MoveButton, in_words }
import ./gauges { Effects, signed }

table Stamp | label: Str {
  carried   | "Carried"
  refused   | "Refused"
  waiting   | "Up to you"
}

pub view Asked(meeting: Meeting, place: Str) {
  :awaiting(choice) = meeting.verdict() else return
  plan = meeting.plan(choice)
  yours = plan.needs().filter(power => meeting.powers.is_yours(power)).map(power => power.title)

  <Heading kicker={place} title={meeting.dilemma.title}/>
  <p class="prose">{meeting.dilemma.story}</p>
  <Motions meeting={meeting}/>
  <p class="prose">"Everyone turns to you. It can't be done without {in_words(yours)}."</p>
  <p class="notice">
    <span>"If you refuse, they'll try any plan that's left. If nothing is agreed:"</span>
    <Effects effect={meeting.dilemma.deadlock.effect}/>
  </p>
  <footer class="actions">
    <p class="aside">"If you consent: " <Effects effect={plan.outcome.effect}/></p>
    <MoveButton move={:refuse}>"Refuse"</MoveButton>
    <MoveButton move={:consent} class="primary">"Consent"</MoveButton>
  </footer>
}

pub view Settled(meeting: Meeting, place: Str) {
  <Heading kicker={place} title={meeting.dilemma.title}/>
  <Motions meeting={meeting}/>
  <Result meeting={meeting}/>
  <footer class="actions">
    <MoveButton move={:carry_on} class="primary">"Carry on"</MoveButton>
  </footer>
}

pub view Result(meeting: Meeting) {
  outcome = meeting.outcome() else return

  <div class="result">
    if meeting.verdict() == :deadlock { <h3>"Nothing is agreed"</h3> }
    <p class="prose">{outcome.story}</p>
    <Effects effect={meeting.fortunes.change_from(outcome.effect)}/>
    <Changes changes={after_meeting(meeting).changes_since(meeting.troupe)}/>
  </div>
}

pub view Motions(meeting: Meeting) {
  for choice in meeting.failures() {
    <Motion meeting={meeting} choice={choice} stamp={:refused}/>
  }
  match meeting.verdict() {
    :carried(choice) => <Motion meeting={meeting} choice={choice} stamp={:carried}/>
    :awaiting(choice) => <Motion meeting={meeting} choice={choice} stamp={:waiting}/>
    :deadlock => {}
  }
  if meeting.unheard_advice() is some(unheard) {
    <p class="aside unheard">
      "You advised “{meeting.plan(unheard.advised).label}”, but "
      if unheard.is_tie {
        "an equally keen plan was listed above it, and so was heard first."
      } else {
        "a keener plan was heard first."
      }
    </p>
  }
}

// A plan that failed shows only those who stopped it.
view Motion(meeting: Meeting, choice: Choice, stamp: Stamp) {
  live plan = meeting.plan(choice)
  live speakers = if stamp == :refused {
    meeting.objectors(choice)
  } else {
    meeting.holders(choice)
  }

  <article class="motion" data-stamp={stamp.name}>
    <header>
      call = if meeting.is_rehearsed(choice) { "call, as rehearsed" } else { "call" }
      <h3><small>"{whose(meeting.powers.holder(@plan.lead))} {call} "</small>{@plan.label}</h3>
      <span class="stamp">{stamp.label}</span>
    </header>
    for who in @speakers {
      opinion = meeting.opinion(who, choice)
      <Vote meeting={meeting} choice={choice} voter={:performer(who)} is_yes={opinion.is_yes()}>
        <q>{remark(who, opinion.reason())}</q>
        <small class="sum">{arithmetic(opinion)}</small>
      </Vote>
    }
    if stamp == :carried and meeting.needs_you(choice) {
      <Vote meeting={meeting} choice={choice} voter={:ringmaster} is_yes={true}>
        <q>
          if @speakers.is_empty() { "Because I say so." } else { "You have my blessing." }
        </q>
      </Vote>
    } else if meeting.refused.has(choice) {
      <Vote meeting={meeting} choice={choice} voter={:ringmaster} is_yes={false}>
        <q>"Not while I have a say."</q>
      </Vote>
    }
  </article>
}

view Vote(meeting: Meeting, choice: Choice, voter: Holder, is_yes: Bool, children: view()) {
  <div class="vote" class.no={not is_yes}>
    <Portrait who={voter} mood={if is_yes { :glad } else { :cross }}/>
    <div>
      <p class="voter">
        <b>"{name_of(voter)}: {if is_yes { "yes" } else { "no" }}"</b>
        for power in meeting.plan(choice).needs() {
          if meeting.powers.holder(power) == voter { <Token power={power}/> }
        }
      </p>
      children()
    </div>
  </div>
}

fn name_of(holder: Holder) -> Str {
  if holder is :performer(who) { who.label } else { "You" }
}

fn whose(leader: Holder) -> Text {
  if leader is :performer(who) { "{who.label}'s" } else { "Your" }
}

// Shows the sum behind a vote, leaving out any term that is zero.
fn arithmetic(opinion: Opinion) -> Text {
  parts = [
    ("aims", opinion.aims),
    ("bonds", opinion.bonds),
    ("trust", opinion.trust),
    ("favour", opinion.favour),
    ("promise", opinion.promise),
  ]
  terms = parts.filter(part => part.1 != 0).map(((name, amount)) => "{name} {signed(amount)}")
  if terms.is_empty() { "no reason to agree" } else { terms.join(", ") }
}

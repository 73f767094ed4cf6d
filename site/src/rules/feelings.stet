// How a meeting, an evening or a gift changes the way that people feel.
import ./cast { Performer, Power }
import ./dilemma { Choice }
import ./meeting { Meeting }
import ./opinion { appeal, has_a_say }
import ./troupe { Troupe, pairs }

// A plan has to appeal this strongly, one way or the other, to change anyone's trust in you.
const strong_appeal = 2

pub fn after_meeting(meeting: Meeting) -> Troupe {
  // A plea spends a heart with each of its plan's holders, whatever comes of it. Nothing else at a
  // meeting spends a heart, or wins one.
  claim every who: Performer {
    spec hearts = meeting.troupe.hearts(who)
    spec was_begged =
      meeting.stance is :pleading(choice) and has_a_say(who, meeting.plan(choice), meeting.powers)
    result.hearts(who) == if was_begged and hearts > 0 { hearts - 1 } else { hearts }
  }

  var troupe = meeting.troupe
  if meeting.stance is :pleading(choice) {
    begged = meeting.holders(choice)
    for at, who in begged {
      invariant every other: Performer {
        spec hearts = meeting.troupe.hearts(other)
        troupe.hearts(other) == if begged[..at].has(other) { max(0, hearts - 1) } else { hearts }
      }

      troupe.shift_hearts(who, -1)
    }
  }

  for choice in meeting.failures() { resent_refusal(edit troupe, meeting, choice) }
  if meeting.verdict() is :carried(choice) {
    if meeting.is_backed(choice) { judge_your_advice(edit troupe, meeting, choice) }
    if meeting.stance == :quiet { grow_together(edit troupe, meeting.holders(choice)) }
  }

  troupe
}

// A performer who wanted their plan holds it against whoever stopped it.
fn resent_refusal(edit troupe: Troupe, meeting: Meeting, choice: Choice) {
  :performer(leader) = meeting.powers.holder(meeting.plan(choice).lead) else return
  if not meeting.opinion(leader, choice).is_yes() { return }
  for objector in meeting.objectors(choice) { troupe.shift_bond(leader, objector, -1) }
  if meeting.refused.has(choice) { troupe.shift_trust(leader, -1) }
}

// Everyone judges you by the plans that you get carried, whether or not they had a say.
fn judge_your_advice(edit troupe: Troupe, meeting: Meeting, choice: Choice) {
  for who in Performer.all {
    feeling = appeal(who, meeting.plan(choice))
    if feeling >= strong_appeal { troupe.shift_trust(who, 1) }
    if feeling <= -strong_appeal { troupe.shift_trust(who, -1) }
  }
}

// Those who were left to decide, and did, think better of you and of each other.
fn grow_together(edit troupe: Troupe, holders: [Performer]) {
  for who in holders { troupe.shift_trust(who, 1) }
  for (one, other) in pairs() {
    if holders.has(one) and holders.has(other) { troupe.shift_bond(one, other, 1) }
  }
}

pub fn after_visit(take troupe: Troupe, guest: Performer) -> Troupe {
  claim every who: Performer {
    spec warmth = if who == guest { 1 } else { 0 }
    result.trust(who) == min(5, (old troupe).trust(who) + warmth)
      and result.hearts(who) == min(3, (old troupe).hearts(who) + warmth)
      and every other: Performer { result.bond(who, other) == (old troupe).bond(who, other) }
  }

  troupe.shift_trust(guest, 1)
  troupe.shift_hearts(guest, 1)
  troupe
}

pub fn after_supper(take troupe: Troupe, one: Performer, another: Performer) -> Troupe {
  claim every who: Performer {
    result.trust(who) == (old troupe).trust(who) and result.hearts(who) == (old troupe).hearts(who)
  }

  claim every who: Performer {
    every other: Performer {
      spec dined =
        who != other and ((who, other) == (one, another) or (other, who) == (one, another))
      result.bond(who, other) == min(2, (old troupe).bond(who, other) + if dined { 2 } else { 0 })
    }
  }

  troupe.shift_bond(one, another, 2)
  troupe
}

pub fn after_promises(take troupe: Troupe, makers: [Performer]) -> Troupe {
  claim every who: Performer {
    spec spent = if makers.has(who) { 1 } else { 0 }
    result.hearts(who) == max(0, (old troupe).hearts(who) - spent)
      and result.trust(who) == (old troupe).trust(who)
      and every other: Performer { result.bond(who, other) == (old troupe).bond(who, other) }
  }

  for who in Performer.all {
    if makers.has(who) { troupe.shift_hearts(who, -1) }
  }

  troupe
}

// The heir is grateful, and anyone else who had set their heart on that power is sore at you both.
pub fn after_gift(take troupe: Troupe, power: Power, heir: Performer) -> Troupe {
  claim every who: Performer {
    spec pleased = if who == heir and who.wish == power { 1 } else { 0 }
    result.hearts(who) == min(3, (old troupe).hearts(who) + pleased)
  }

  troupe.shift_trust(heir, 1)
  if heir.wish == power { troupe.shift_hearts(heir, 1) }
  for rival in Performer.all {
    if rival == heir or rival.wish != power { continue }
    troupe.shift_trust(rival, -1)
    troupe.shift_bond(rival, heir, -1)
  }

  troupe
}

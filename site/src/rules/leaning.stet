// What it would take for a holder to agree to a plan. The page shows this before you choose.
import ./cast { Performer }
import ./dilemma { Choice }
import ./meeting { Meeting, Stance }
import ./opinion { Pressure, has_a_say, opinion_of }
import ./season { Season }

pub type Leaning = willing | needs_advice | needs_plea | unmoved

fn agrees_under(pressure: Pressure, meeting: Meeting, who: Performer, choice: Choice) -> Bool {
  (plan, promised) = (meeting.plan(choice), meeting.has_promise(who, choice))
  opinion_of(who, plan, pressure, meeting.powers, meeting.troupe, has_promised: promised).is_yes()
}

pub spec fn foretells(leaning: Leaning, meeting: Meeting, who: Performer, choice: Choice) -> Bool {
  meeting.opinion(who, choice).is_yes() == match leaning {
    :willing => true
    :needs_advice => meeting.pressure(choice) != :silence
    :needs_plea => meeting.pressure(choice) == :plea
    :unmoved => false
  }
}

pub fn leaning(meeting: Meeting, who: Performer, choice: Choice) -> Leaning {
  // The forecast is never wrong, whatever stance you go on to take.
  claim every stance: Stance {
    foretells(result, Meeting { ..meeting, stance }, who, choice)
  }

  if agrees_under(:silence, meeting, who, choice) { return :willing }
  if agrees_under(:advice, meeting, who, choice) { return :needs_advice }
  if agrees_under(:plea, meeting, who, choice) { :needs_plea } else { :unmoved }
}

// The same guarantee, in terms of your moves. The plan is one that the circus can pay for.
pub proof fn a_forecast_can_be_acted_on(season: Season, who: Performer, choice: Choice) {
  require season.phase is :deciding

  spec meeting = season.meeting(:quiet)

  require meeting.is_affordable(choice) and has_a_say(who, meeting.plan(choice), season.powers)

  // "Will if you ask": you may ask, and they then say yes.
  claim if leaning(meeting, who, choice) == :needs_advice {
    (season.allows(:order(choice)) or season.allows(:advise(choice)))
      and season.meeting(:backing(choice)).opinion(who, choice).is_yes()
  }

  // "Will if you plead": you may plead, they then say yes, and the heart wasn't wasted.
  claim if leaning(meeting, who, choice) == :needs_plea {
    season.allows(:plead(choice))
      and season.meeting(:pleading(choice)).opinion(who, choice).is_yes()
      and not season.meeting(:backing(choice)).opinion(who, choice).is_yes()
  }
}

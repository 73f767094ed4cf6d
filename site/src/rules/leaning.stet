// What it would take for a holder to agree to a plan. The page shows this before you choose.
import ./cast { Performer }
import ./dilemma { Choice }
import ./meeting { Meeting, Stance }
import ./opinion { Pressure, opinion_of }

pub type Leaning = willing | needs_advice | needs_plea | unmoved

fn agrees_under(pressure: Pressure, meeting: Meeting, who: Performer, choice: Choice) -> Bool {
  opinion_of(who, meeting.plan(choice), pressure, meeting.powers, meeting.troupe).is_yes()
}

spec fn foretells(leaning: Leaning, meeting: Meeting, who: Performer, choice: Choice) -> Bool {
  meeting.opinion(who, choice).is_yes() == match leaning {
    :willing => true
    :needs_advice => meeting.pressure(choice) != :silence
    :needs_plea => meeting.pressure(choice) == :plea
    :unmoved => false
  }
}

pub fn leaning(meeting: Meeting, who: Performer, choice: Choice) -> Leaning {
  // The forecast is never wrong, whatever stance you go on to take.
  claim every stance: Stance {
    foretells(result, Meeting { ..meeting, stance }, who, choice)
  }

  if agrees_under(:silence, meeting, who, choice) { return :willing }
  if agrees_under(:advice, meeting, who, choice) { return :needs_advice }
  if agrees_under(:plea, meeting, who, choice) { :needs_plea } else { :unmoved }
}

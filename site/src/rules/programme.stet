// How each holder would vote in the final show, as things stand.
import ./cast { Aim, Performer }
import ./dilemma { Act, Choice }
import ./leaning { leaning }
import ./opinion { has_a_say }
import ./season { Season }

pub type Forecast = willing | needs_last_word | unmoved

// `last_word` is none until you've picked one.
pub data Programme { season: Season, last_word: Aim? = none }

// `picked` is a last word that you haven't said yet.
pub fn programme_of(season: Season, picked: Aim?) -> Programme {
  claim result.season == season
  claim if season.phase is :finale(said) {
    result.last_word == said
  } else {
    result.last_word == picked
  }

  Programme { season, last_word: if season.phase is :finale(said) { some(said) } else { picked } }
}

spec fn foretells(
  forecast: Forecast,
  season: Season,
  act: Act,
  choice: Choice,
  who: Performer,
  aim: Aim,
) -> Bool {
  (season.act_meeting(act, :remembered(aim)).opinion(who, choice).total() > 0) == match forecast {
    :willing => true
    :needs_last_word => season.act(act).plan(choice).aims.has(aim)
    :unmoved => false
  }
}

pub fn Programme.forecast(self, act: Act, choice: Choice, who: Performer) -> Forecast? {
  // Each of a plan's holders has one, until its act has been played.
  claim (result is not none)
    == (has_a_say(who, @season.act(act).plan(choice), @season.powers)
      and @season.played(act) is none)

  // It's how they'd vote, with the last word that you've picked, or else with any that you might.
  claim if result is some(forecast) {
    every aim: Aim {
      if @last_word is none or @last_word == aim {
        foretells(forecast, @season, act, choice, who, aim)
      }
    }
  }

  claim if @last_word is not none { result != :needs_last_word }

  meeting =
    @season.act_meeting(act, if @last_word is some(aim) { :remembered(aim) } else { :quiet })
  if @season.played(act) is not none or not meeting.holders(choice).has(who) { return none }
  if meeting.opinion(who, choice).is_yes() { return :willing }
  if @last_word is none and leaning(meeting, who, choice) == :needs_advice {
    return :needs_last_word
  }

  :unmoved
}

// Whether a plan is still to come, and today's cash can't pay for it.
pub fn Programme.is_too_dear(self, act: Act, choice: Choice) -> Bool {
  claim result
    == (@season.played(act) is none
      and -@season.act(act).plan(choice).outcome.effect.cash > @season.fortunes.cash)

  // If the act were played now, it would carry no plan that's marked, and could pay for the rest.
  claim every aim: Aim {
    spec meeting = @season.act_meeting(act, :remembered(aim))
    if result {
      meeting.verdict() != :carried(choice)
    } else {
      @season.played(act) is not none or meeting.is_affordable(choice)
    }
  }

  @season.played(act) is none
    and not @season.fortunes.can_afford(@season.act(act).plan(choice).outcome.effect)
}

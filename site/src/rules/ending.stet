// How a season is judged. A circus stands on three poles, so it's judged by its shortest.
import ./cast { Performer }
import ./dilemma { Act }
import ./fortunes { Fortunes, Gauge, goal_level }
import ./powers { Powers }
import ./season { Season }
import ./troupe { Troupe }

// A gauge that ends below this level is in trouble.
pub const sound_level = 7

// A performer who was given nothing stays on only if they trust you this much.
const loyal_trust = 3

pub type Ending = encore | triumph | goes_on | short_of(Gauge) | folds
pub type Fate = leads | stays | leaves

pub fn ending_for(fortunes: Fortunes) -> Ending {
  claim (result == :triumph)
    == (fortunes.cash >= 12 and fortunes.renown >= 12 and fortunes.spirits >= 12)
  claim result != :encore

  if Gauge.all.all(gauge => fortunes.level(gauge) >= goal_level) { return :triumph }
  match Gauge.all.filter(gauge => fortunes.level(gauge) < sound_level) {
    [] => :goes_on
    [gauge] => :short_of(gauge)
    else => :folds
  }
}

pub fn ending_of(season: Season) -> Ending {
  // This finds the four acts by its own count, so that it checks `played` too.
  claim (result == :encore)
    == (season.edition != :first
      and season.edition != :second
      and season.fortunes.cash >= 12
      and season.fortunes.renown >= 12
      and season.fortunes.spirits >= 12
      and season.meetings.size == 20
      and every at in 16..20 { season.meetings[at].verdict() == :carried(:first) })
  claim result == :encore or result == ending_for(season.fortunes)

  ending = ending_for(season.fortunes)
  is_flawless = Act.all.all(act => season.played(act)?.verdict() == :carried(:first))
  if ending == :triumph and is_flawless and season.edition.has_an_encore() {
    :encore
  } else {
    ending
  }
}

pub fn fate_of(who: Performer, powers: Powers, troupe: Troupe) -> Fate {
  if not powers.held_by(:performer(who)).is_empty() { return :leads }
  if troupe.trust(who) >= loyal_trust { :stays } else { :leaves }
}

expect ending_for(Fortunes { cash: 12, renown: 12, spirits: 12 }) == :triumph
expect ending_for(Fortunes { cash: 20, renown: 11, spirits: 7 }) == :goes_on
expect ending_for(Fortunes { cash: 20, renown: 20, spirits: 6 }) == :short_of(:spirits)
expect ending_for(Fortunes { cash: 6, renown: 0, spirits: 20 }) == :folds

test "someone with no power leaves, unless they trust you" {
  var powers = Powers(), troupe = Troupe()
  powers.give(:tent, :kit)
  troupe.shift_trust(:pim, 2)
  troupe.shift_trust(:odile, 1)
  fates = [Performer.kit, :pim, :odile].map(who => fate_of(who, powers, troupe))
  expect fates == [Fate.leads, :stays, :leaves]
}

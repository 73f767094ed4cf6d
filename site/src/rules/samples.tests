// A small dilemma for the rules' tests, so that they don't depend on the story.
import ./cast { Aim, Performer, Power }
import ./dilemma { Act, Choice, Dilemma, Outcome, Plan }
import ./edition { latest_edition }
import ./fortunes { Effect, Fortunes }
import ./meeting { Meeting, Stance }
import ./powers { Powers }
import ./season { Move, Season }
import ./troupe { Troupe }

fn plan(lead: Power, partners: List<Power>, aims: List<Aim>, effect: Effect) -> Plan {
  Plan { label: "", lead, partners, aims, outcome: Outcome { effect, story: "" } }
}

pub fn flood() -> Dilemma {
  Dilemma {
    title: "A flood",
    story: "",
    plans: [
      plan(:route, [:safety, :purse], [:daring, :novelty], Effect { cash: -3, renown: 4 }),
      plan(:tent, [:purse], [:caution, :thrift], Effect { spirits: 1 }),
      plan(:megaphone, [], [:generosity, :tradition], Effect { renown: 1 }),
    ],
    deadlock: Outcome { effect: Effect { spirits: -2 }, story: "" },
  }
}

pub fn given(gifts: [(Power, Performer)]) -> Powers {
  var powers = Powers()
  for (power, heir) in gifts { powers.give(power, heir) }
  powers
}

pub fn flood_meeting(gifts: [(Power, Performer)], stance: Stance) -> Meeting {
  fortunes = Fortunes { cash: 3, renown: 5, spirits: 5 }
  Meeting { dilemma: flood(), powers: given(gifts), troupe: Troupe(), fortunes, stance }
}

pub fn flood_season() -> Season { Season(List.filled(20, flood()), latest_edition) }

pub fn every_move() -> List<Move> {
  var moves: List<Move> = [:keep_quiet, :consent, :refuse, :carry_on]
  for choice in Choice.all {
    moves.extend([:order(choice), :advise(choice), :plead(choice)])
    for act in Act.all { moves.push(:spend(:rehearsal(act, choice))) }
  }

  for aim in Aim.all { moves.push(:part_with(aim)) }
  for who in Performer.all {
    moves.push(:spend(:visit(who)))
    for other in Performer.all { moves.push(:spend(:supper(who, other))) }
    for power in Power.all { moves.push(:give(power, who)) }
  }

  moves
}

pub fn allowed_moves(season: Season) -> List<Move> {
  every_move().filter(move => season.allows(move))
}

// Cash, renown and spirits, as in "8 6 7".
pub fn levels(fortunes: Fortunes) -> Text { "{fortunes.cash} {fortunes.renown} {fortunes.spirits}" }

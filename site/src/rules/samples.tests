// A small dilemma for the rules' tests, so that they don't depend on the story.
import ./cast { Aim, Performer, Power }
import ./dilemma { Dilemma, Outcome, Plan }
import ./fortunes { Effect, Fortunes }
import ./meeting { Meeting, Stance }
import ./powers { Powers }
import ./troupe { Troupe }

fn plan(lead: Power, partners: List<Power>, aims: List<Aim>, effect: Effect) -> Plan {
  Plan { label: "", lead, partners, aims, outcome: Outcome { effect, story: "" } }
}

pub fn flood() -> Dilemma {
  Dilemma {
    title: "A flood",
    story: "",
    plans: [
      plan(:route, [:safety, :purse], [:daring, :novelty], Effect { cash: -3, renown: 4 }),
      plan(:tent, [:purse], [:caution, :thrift], Effect { spirits: 1 }),
      plan(:megaphone, [], [:generosity, :tradition], Effect { renown: 1 }),
    ],
    deadlock: Outcome { effect: Effect { spirits: -2 }, story: "" },
  }
}

pub fn given(gifts: [(Power, Performer)]) -> Powers {
  var powers = Powers()
  for (power, heir) in gifts { powers.give(power, heir) }
  powers
}

pub fn flood_meeting(gifts: [(Power, Performer)], stance: Stance) -> Meeting {
  fortunes = Fortunes { cash: 3, renown: 5, spirits: 5 }
  Meeting { dilemma: flood(), powers: given(gifts), troupe: Troupe(), fortunes, stance }
}

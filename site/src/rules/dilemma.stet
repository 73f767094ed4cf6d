// The shape of a dilemma. The dilemmas themselves are written in ../story.
import ./cast { Aim, Power }
import ./fortunes { Effect }

// Which of a dilemma's three plans is meant.
pub type Choice = first | second | third

// Which of the final show's four dilemmas is meant.
pub type Act = one | two | three | four

pub data Outcome { effect: Effect, story: Text }

// Only the holder of `lead` can put a plan forward, and it also needs the consent of `partners`.
pub data Plan { label: Text, lead: Power, partners: List<Power>, aims: List<Aim>, outcome: Outcome }

// The deadlock is what comes of doing nothing, so it needs no power.
pub data Dilemma { title: Text, story: Text, plans: [Plan; 3], deadlock: Outcome }

pub fn Plan.requires(self, power: Power) -> Bool {
  claim result == ([@lead] + @partners).has(power)

  power == @lead or @partners.has(power)
}

pub fn Plan.needs(self) -> List<Power> {
  claim every power: Power { result.has(power) == @requires(power) }

  [@lead] + @partners
}

pub fn Dilemma.plan(self, choice: Choice) -> read Plan { @plans[Int(choice)] }

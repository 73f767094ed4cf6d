// The editions of the rules. A season is finished under the one that it began with, so none is ever
// changed, renamed or removed. "Adding an edition" in README.md says how to change a rule.
import ./dilemma { Choice, Dilemma, Plan }

pub type Edition = first | second | third

// Every new season begins with this.
pub const latest_edition = Edition.third

// Whether every plan that lowers cash needs the purse, even if it wasn't written that way.
pub table Edition.guards_the_purse(self) -> Bool {
  :first            => false
  :second or :third => true
}

// Whether an evening can be spent rehearsing the final show.
pub table Edition.has_rehearsals(self) -> Bool {
  :first or :second => false
  :third            => true
}

// Whether a triumph can earn an encore.
pub table Edition.has_an_encore(self) -> Bool {
  :first or :second => false
  :third            => true
}

// A dilemma as this edition plays it.
pub fn Edition.amend(self, written: Dilemma) -> Dilemma {
  claim if self == :first { result == written }
  claim result == Dilemma { ..written, plans: result.plans }

  // The purse comes last where it's added, and nothing else about a plan changes.
  claim every choice: Choice {
    spec plan = written.plan(choice)
    spec amended = result.plan(choice)
    amended == Plan { ..plan, partners: amended.partners }
      and if self != :first and plan.outcome.effect.cash < 0 and not plan.requires(:purse) {
        amended.partners == plan.partners + [:purse]
      } else {
        amended.partners == plan.partners
      }
  }

  if not @guards_the_purse() { return written }
  [first, second, third] = written.plans
  Dilemma { ..written, plans: [with_purse(first), with_purse(second), with_purse(third)] }
}

fn with_purse(plan: Plan) -> Plan {
  if plan.outcome.effect.cash >= 0 or plan.requires(:purse) { return plan }
  Plan { ..plan, partners: plan.partners + [:purse] }
}

// An act's one rehearsed plan, and who has promised it.
import ./cast { Performer }
import ./dilemma { Choice }

// Each performer has one slot, for the town where they promised, so nobody can promise twice.
pub data Rehearsal { choice: Choice, towns: [Int?; 6] = [none; 6] }

pub fn Rehearsal.promised_in(self, who: Performer) -> Int? { @towns[Int(who)] }

pub fn Rehearsal.has_promise(self, who: Performer, choice: Choice) -> Bool {
  @choice == choice and @promised_in(who) is not none
}

pub fn Rehearsal.add_promises(edit self, makers: [Performer], town: Int) {
  claim @choice == old @choice
  claim every who: Performer {
    @promised_in(who) == if makers.has(who) { some(town) } else { (old self).promised_in(who) }
  }

  for who in Performer.all {
    if makers.has(who) { @towns[Int(who)] = town }
  }
}

// Who holds each power. There's one slot for each, so a power can't have two holders, or none.
import ./cast { Performer, Power }

pub type Holder = ringmaster | performer(Performer)
pub data AlreadyGiven {}

pub type Powers { holders: [Holder; 8] }
  claim every method { keeps_gifts(old self, self) }

// Whatever had been given away is still with the performer who was given it.
pub spec fn keeps_gifts(before: Powers, after: Powers) -> Bool {
  every power: Power {
    before.is_yours(power) or after.holder(power) == before.holder(power)
  }
}

pub fn Powers.new() -> Powers {
  claim every power: Power { result.is_yours(power) }

  Powers { holders: [Holder.ringmaster; 8] }
}

pub fn Powers.holder(self, power: Power) -> Holder { @holders[Int(power)] }

pub fn Powers.is_yours(self, power: Power) -> Bool { @holder(power) == :ringmaster }

pub fn Powers.held_by(self, holder: Holder) -> List<Power> {
  claim every power: Power { result.has(power) == (@holder(power) == holder) }

  Power.all.filter(power => @holder(power) == holder)
}

pub fn Powers.holds_any(self, holder: Holder, wanted: [Power]) -> Bool {
  claim result == any power: Power { wanted.has(power) and @holder(power) == holder }

  wanted.any(power => @holder(power) == holder)
}

pub fn Powers.gift_count(self) -> Int { Power.all.count(power => not @is_yours(power)) }

pub fn Powers.give(edit self, power: Power, heir: Performer) {
  claim succeeds == old @is_yours(power)
  claim if fails { identical(self, old self) } else { @holder(power) == :performer(heir) }
  claim if succeeds { @gift_count() == old @gift_count() + 1 }
  claim every other: Power { other == power or @holder(other) == (old self).holder(other) }

  if not @is_yours(power) { fail AlreadyGiven {} }
  @holders[Int(power)] = :performer(heir)
}

// The page draws each person's powers from `held_by`, so this is the rule as a player sees it.
pub proof fn has_exactly_one_holder(powers: Powers, power: Power, someone: Holder) {
  claim powers.held_by(powers.holder(power)).has(power)
  claim someone == powers.holder(power) or not powers.held_by(someone).has(power)
}

// How a performer makes up their mind about a plan.
import ./cast { Aim, Performer, Power }
import ./dilemma { Plan }
import ./powers { Powers }
import ./troupe { Troupe }

pub const love_weight = 3
pub const like_weight = 1
pub const hate_weight = -4
pub const favour_weight = 3
pub const promise_weight = 3

// How hard you're pressing for a plan. A plea is advice that also calls in a favour.
pub type Pressure = silence | advice | plea

// The reasons for and against a plan. `bonds` is how they feel about those they'd be working with.
pub data Opinion { aims: Int, bonds: Int, trust: Int, favour: Int, promise: Int }

pub fn Opinion.total(self) -> Int { @aims + @bonds + @trust + @favour + @promise }

// Nobody agrees to a plan without some reason to, so a tie is a no.
pub fn Opinion.is_yes(self) -> Bool {
  claim result == (@total() >= 1)

  @total() > 0
}

// The reason that tipped an opinion. The first six are for a yes, and the rest for a no.
pub type Reason =
  | passion
  | liking
  | friendship
  | trust
  | favour
  | promise
  | distaste
  | feud
  | indifference

pub fn Opinion.reason(self) -> Reason {
  claim (result is :distaste | :feud | :indifference) == not @is_yes()

  if not @is_yes() {
    return if @aims < 0 { :distaste } else if @bonds < 0 { :feud } else { :indifference }
  }

  if @aims + @bonds + @trust + @promise <= 0 { return :favour }
  if @aims + @bonds + @trust <= 0 { return :promise }
  if @aims + @bonds <= 0 { return :trust }
  if @aims >= love_weight { :passion } else if @aims > 0 { :liking } else { :friendship }
}

pub fn weight(who: Performer, aim: Aim) -> Int {
  if aim == who.loves { return love_weight }
  if aim == who.likes { return like_weight }
  if aim == who.hates { hate_weight } else { 0 }
}

pub fn appeal(who: Performer, plan: Plan) -> Int { plan.aims.sum(aim => weight(who, aim)) }

pub spec fn has_a_say(who: Performer, plan: Plan, powers: Powers) -> Bool {
  any power: Power {
    plan.requires(power) and powers.holder(power) == :performer(who)
  }
}

// The performers who hold a power that the plan needs, each named once.
pub fn holders_of(plan: Plan, powers: Powers) -> List<Performer> {
  claim result == Performer.all.filter(who => has_a_say(who, plan, powers))
  claim every at, who in result { not result[..at].has(who) }

  // The first claim covers this, but `Meeting.objectors` takes a minute to prove without it.
  claim every who: Performer { result.has(who) == has_a_say(who, plan, powers) }

  Performer.all.filter(who => powers.holds_any(:performer(who), plan.needs()))
}

fn bonds_with_holders(who: Performer, plan: Plan, powers: Powers, troupe: Troupe) -> Int {
  claim result == Performer.all.sum(other => {
    if other != who and has_a_say(other, plan, powers) { troupe.bond(who, other) } else { 0 }
  })

  holders_of(plan, powers).sum(other => troupe.bond(who, other))
}

// The weight of an aim as "How to play" states it, which is kept apart from `weight` to check it.
spec fn stated_weight(who: Performer, aim: Aim) -> Int {
  if who.loves == aim {
    3
  } else if who.likes == aim {
    1
  } else if who.hates == aim {
    -4
  } else {
    0
  }
}

pub fn opinion_of(
  who: Performer,
  plan: Plan,
  pressure: Pressure,
  powers: Powers,
  troupe: Troupe,
  has_promised: Bool = false,
) -> Opinion {
  // This is the sum that "How to play" gives.
  claim result.aims == plan.aims.sum(aim => stated_weight(who, aim))
  claim result.bonds == Performer.all.sum(other => {
    if other != who and has_a_say(other, plan, powers) { troupe.bond(who, other) } else { 0 }
  })

  claim result.promise == if has_promised { 3 } else { 0 }
  claim result.total()
    == result.aims + result.bonds + result.promise + match pressure {
      :silence => 0
      :advice => troupe.trust(who)
      :plea => troupe.trust(who) + if troupe.hearts(who) > 0 { 3 } else { 0 }
    }

  Opinion {
    aims: appeal(who, plan),
    bonds: bonds_with_holders(who, plan, powers, troupe),
    trust: if pressure == :silence { 0 } else { troupe.trust(who) },
    favour: if pressure == :plea and troupe.hearts(who) > 0 { favour_weight } else { 0 },
    promise: if has_promised { promise_weight } else { 0 },
  }
}

// Advice is never a command, and it never backfires.
pub proof fn advice_weighs_what_trust_does(
  who: Performer,
  plan: Plan,
  powers: Powers,
  troupe: Troupe,
  has_promised: Bool,
) {
  spec alone = opinion_of(who, plan, :silence, powers, troupe, has_promised: has_promised)
  spec advised = opinion_of(who, plan, :advice, powers, troupe, has_promised: has_promised)
  spec begged = opinion_of(who, plan, :plea, powers, troupe, has_promised: has_promised)
  claim advised.total() == alone.total() + troupe.trust(who)
  claim if alone.is_yes() { advised.is_yes() }
  claim if advised.is_yes() { begged.is_yes() }
  claim if troupe.trust(who) == 0 and troupe.hearts(who) == 0 { begged == alone }
}

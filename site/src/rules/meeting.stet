// A meeting settles one dilemma. Plans are heard in turn, and the first to win the consent of every
// power that it needs is carried out.
import ./cast { Aim, Performer, Power }
import ./dilemma { Choice, Dilemma, Outcome, Plan }
import ./fortunes { Fortunes }
import ./opinion { Opinion, Pressure, has_a_say, holders_of, opinion_of }
import ./powers { Powers }
import ./rehearsal { Rehearsal }
import ./troupe { Troupe }

// What you said when the meeting began. In the final show you aren't there, and they have only
// the memory of your parting words.
pub type Stance = quiet | backing(Choice) | pleading(Choice) | remembered(Aim)

// A plan is awaiting when the performers have all agreed to it, and it needs your consent too.
pub type Verdict = carried(Choice) | awaiting(Choice) | deadlock

// A plan that you advised, and that was never heard. It's a tie if the plan that the meeting
// stopped at was no keener, and went first only because it's listed first.
pub data Unheard { advised: Choice, is_tie: Bool }

// All that a meeting depends on. `granted` and `refused` are your answers when you were asked.
pub data Meeting {
  dilemma: Dilemma,
  powers: Powers,
  troupe: Troupe,
  fortunes: Fortunes,
  rehearsal: Rehearsal? = none,
  stance: Stance = :quiet,
  granted: Choice? = none,
  refused: List<Choice> = [],
}

pub fn Meeting.plan(self, choice: Choice) -> read Plan { @dilemma.plan(choice) }

pub fn Meeting.pressure(self, choice: Choice) -> Pressure {
  claim (result == :plea) == (@stance == :pleading(choice))
  claim (result == :advice)
    == (@stance == :backing(choice)
      or (@stance is :remembered(aim) and @plan(choice).aims.has(aim)))

  match @stance {
    :backing(backed) if backed == choice => :advice
    :pleading(backed) if backed == choice => :plea
    :remembered(aim) if @plan(choice).aims.has(aim) => :advice
    else => :silence
  }
}

pub fn Meeting.is_backed(self, choice: Choice) -> Bool {
  claim result == (@stance is :backing(backed) | :pleading(backed) and backed == choice)

  @stance == :backing(choice) or @stance == :pleading(choice)
}

pub fn Meeting.has_promise(self, who: Performer, choice: Choice) -> Bool {
  @rehearsal is some(rehearsal) and rehearsal.has_promise(who, choice)
}

// Whether this is the final show, and this plan is the one that was rehearsed for it.
pub fn Meeting.is_rehearsed(self, choice: Choice) -> Bool {
  @stance is :remembered(_) and @rehearsal?.choice == choice
}

pub fn Meeting.opinion(self, who: Performer, choice: Choice) -> Opinion {
  has_promised = @has_promise(who, choice)
  opinion_of(who, @plan(choice), @pressure(choice), @powers, @troupe, has_promised: has_promised)
}

// A promise adds 3 to its maker's sum for its plan, whatever you've said, and nothing to any other.
pub proof fn a_promise_counts_for_its_maker_and_plan(
  meeting: Meeting,
  who: Performer,
  choice: Choice,
) {
  spec unrehearsed = Meeting { ..meeting, rehearsal: none }.opinion(who, choice).total()
  spec is_promised = meeting.rehearsal is some(rehearsal)
    and rehearsal.choice == choice
    and rehearsal.promised_in(who) is not none
  claim meeting.opinion(who, choice).total() == unrehearsed + if is_promised { 3 } else { 0 }
}

// Nobody is held to a plan that they're against, whoever has promised it.
pub proof fn a_promise_is_not_consent(meeting: Meeting, who: Performer, choice: Choice) {
  require has_a_say(who, meeting.plan(choice), meeting.powers)
  require Meeting { ..meeting, rehearsal: none }.opinion(who, choice).total() <= -3
  claim meeting.verdict() != :carried(choice)
}

// Whatever you say counts for the plans that it's about, and for no others.
pub proof fn words_count_for_their_own_plan(
  meeting: Meeting,
  who: Performer,
  choice: Choice,
  stance: Stance,
) {
  spec alone = Meeting { ..meeting, stance: :quiet }.opinion(who, choice).total()
  spec trust = meeting.troupe.trust(who)
  spec favour = if meeting.troupe.hearts(who) > 0 { 3 } else { 0 }
  claim Meeting { ..meeting, stance }.opinion(who, choice).total() == match stance {
    :backing(backed) if backed == choice => alone + trust
    :pleading(backed) if backed == choice => alone + trust + favour
    :remembered(aim) if meeting.plan(choice).aims.has(aim) => alone + trust
    else => alone
  }
}

pub fn Meeting.holders(self, choice: Choice) -> List<Performer> {
  holders_of(@plan(choice), @powers)
}

pub fn Meeting.objectors(self, choice: Choice) -> List<Performer> {
  claim every who: Performer {
    result.has(who)
      == (has_a_say(who, @plan(choice), @powers) and not @opinion(who, choice).is_yes())
  }

  @holders(choice).filter(who => not @opinion(who, choice).is_yes())
}

pub fn Meeting.needs_you(self, choice: Choice) -> Bool {
  claim result == any power: Power { @plan(choice).requires(power) and @powers.is_yours(power) }

  @powers.holds_any(:ringmaster, @plan(choice).needs())
}

pub fn Meeting.is_affordable(self, choice: Choice) -> Bool {
  claim result == (-@plan(choice).outcome.effect.cash <= @fortunes.cash)

  @fortunes.can_afford(@plan(choice).outcome.effect)
}

// A plan that only you could put forward isn't heard unless you do.
pub fn Meeting.is_on_agenda(self, choice: Choice) -> Bool {
  claim result == match @powers.holder(@plan(choice).lead) {
    :performer(_) => @is_affordable(choice)
    :ringmaster => @is_affordable(choice) and @is_backed(choice)
  }

  @is_affordable(choice) and (@is_backed(choice) or not @powers.is_yours(@plan(choice).lead))
}

// Your own order or plea is heard first, and so is a rehearsed plan. After that, whoever is keenest
// on their plan speaks next. The sort is stable, so plans that tie are heard as they're listed.
fn Meeting.place(self, choice: Choice) -> (Int, Int) {
  if @is_rehearsed(choice) { return (0, 0) }
  match @powers.holder(@plan(choice).lead) {
    :performer(leader) if @pressure(choice) != :plea => (1, -@opinion(leader, choice).total())
    else => (0, 0)
  }
}

// How much the performer who leads a plan wants it, with any advice of yours counted in.
spec fn keenness(meeting: Meeting, choice: Choice) -> Int {
  :performer(leader) = meeting.powers.holder(meeting.plan(choice).lead) else return 0
  meeting.opinion(leader, choice).total()
}

spec fn is_heard_first(meeting: Meeting, choice: Choice) -> Bool {
  meeting.stance == :pleading(choice)
    or (meeting.stance == :backing(choice) and meeting.powers.is_yours(meeting.plan(choice).lead))
    or (meeting.stance is :remembered(_)
      and meeting.rehearsal is some(rehearsal)
      and rehearsal.choice == choice)
}

// The order of hearing, as "How to play" gives it.
pub spec fn goes_before(meeting: Meeting, one: Choice, other: Choice) -> Bool {
  if is_heard_first(meeting, other) { return false }
  is_heard_first(meeting, one)
    or keenness(meeting, one) > keenness(meeting, other)
    or (keenness(meeting, one) == keenness(meeting, other) and Int(one) < Int(other))
}

pub fn Meeting.agenda(self) -> List<Choice> {
  claim every choice: Choice { result.has(choice) == @is_on_agenda(choice) }
  claim every later in 0..result.size {
    every earlier in 0..later { goes_before(self, result[earlier], result[later]) }
  }

  Choice.all.filter(choice => @is_on_agenda(choice)).sorted_by(choice => @place(choice))
}

// Whether this power's holder has agreed to the plan. You agree only by saying so.
pub spec fn consents(meeting: Meeting, power: Power, choice: Choice) -> Bool {
  match meeting.powers.holder(power) {
    :performer(who) => meeting.opinion(who, choice).total() > 0
    :ringmaster => not meeting.refused.has(choice)
      and (meeting.stance == :backing(choice)
        or meeting.stance == :pleading(choice)
        or meeting.granted == choice)
  }
}

pub spec fn has_consent(meeting: Meeting, choice: Choice) -> Bool {
  spec plan = meeting.plan(choice)
  every power: Power {
    if power == plan.lead or plan.partners.has(power) { consents(meeting, power, choice) }
  }
}

// Someone whose power the plan needs has said no to it.
pub spec fn is_stopped(meeting: Meeting, choice: Choice) -> Bool {
  meeting.refused.has(choice) or any who: Performer {
    has_a_say(who, meeting.plan(choice), meeting.powers)
      and meeting.opinion(who, choice).total() <= 0
  }
}

fn Meeting.is_blocked(self, choice: Choice) -> Bool {
  claim result == is_stopped(self, choice)

  @refused.has(choice) or not @objectors(choice).is_empty()
}

pub fn Meeting.verdict(self) -> Verdict {
  // This is the harm that must never happen, so it's said apart from the order of hearing.
  claim if result is :carried(choice) { has_consent(self, choice) and @is_affordable(choice) }

  // You're asked only about a plan that needs you, and that you haven't already said yes to.
  claim if result is :awaiting(choice) {
    @needs_you(choice) and not @is_backed(choice) and @granted != choice
  }

  // The meeting stops at the first plan that nobody says no to, and is deadlocked if there's none.
  claim match result {
    :carried(choice) | :awaiting(choice) => @is_on_agenda(choice)
      and not is_stopped(self, choice)
      and every other: Choice {
        if @is_on_agenda(other) and goes_before(self, other, choice) { is_stopped(self, other) }
      }
    :deadlock => every choice: Choice {
      if @is_on_agenda(choice) { is_stopped(self, choice) }
    }
  }

  choice = @agenda().first_where(choice => not @is_blocked(choice)) else return :deadlock
  has_your_word = @is_backed(choice) or @granted == choice
  if @needs_you(choice) and not has_your_word { :awaiting(choice) } else { :carried(choice) }
}

// The plans that were heard and turned down before the meeting reached its verdict.
pub fn Meeting.failures(self) -> List<Choice> {
  claim every choice: Choice {
    result.has(choice)
      == (@is_on_agenda(choice) and match @verdict() {
        :carried(reached) | :awaiting(reached) => goes_before(self, choice, reached)
        :deadlock => true
      })
  }

  agenda = @agenda()
  heard = agenda.find_where(choice => not @is_blocked(choice)) else agenda.size
  prove (heard == agenda.size) == (@verdict() == :deadlock)
  prove if @verdict() is :carried(reached) | :awaiting(reached) { agenda[heard] == reached }
  agenda[..heard]
}

// The plan that you advised, if the meeting never got as far as hearing it.
pub fn Meeting.unheard_advice(self) -> Unheard? {
  // The reason that the page gives is true.
  claim if result is some(unheard) {
    @stance == :backing(unheard.advised)
      and @verdict() is :carried(reached) | :awaiting(reached)
      and if unheard.is_tie {
        keenness(self, reached) == keenness(self, unheard.advised)
          and Int(reached) < Int(unheard.advised)
      } else {
        keenness(self, reached) > keenness(self, unheard.advised)
      }
  }

  // You're always told.
  claim if @stance is :backing(advised) and @verdict() is :carried(reached) | :awaiting(reached) {
    (result is not none) == (@is_on_agenda(advised) and goes_before(self, reached, advised))
  }

  :backing(advised) = @stance else return none
  (:carried(reached) | :awaiting(reached)) = @verdict() else return none
  if advised == reached or @failures().has(advised) or not @is_on_agenda(advised) { return none }
  Unheard { advised, is_tie: @place(advised) == @place(reached) }
}

// What came of the meeting, or none if it's still waiting for you.
pub fn Meeting.outcome(self) -> Outcome? {
  match @verdict() {
    :carried(choice) => @plan(choice).outcome
    :deadlock => @dilemma.deadlock
    :awaiting(_) => none
  }
}

pub fn Meeting.fortunes_after(self) -> Fortunes {
  outcome = @outcome() else return @fortunes
  @fortunes.after(outcome.effect)
}

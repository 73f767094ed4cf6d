// A meeting settles one dilemma. Plans are heard in turn, and the first to win the consent of every
// power that it needs is carried out.
import ./cast { Aim, Performer, Power }
import ./dilemma { Choice, Dilemma, Outcome, Plan }
import ./fortunes { Fortunes }
import ./opinion { Opinion, Pressure, deciders, opinion_of }
import ./powers { Powers }
import ./troupe { Troupe }

// What you said when the meeting began. In the final show you aren't there, and they have only
// the memory of your parting words.
pub type Stance = quiet | backing(Choice) | pleading(Choice) | remembered(Aim)

// A plan is awaiting when the performers have all agreed to it, and it needs your consent too.
pub type Verdict = carried(Choice) | awaiting(Choice) | deadlock

// A plan that you advised, and that was never heard. It's a tie if the plan that the meeting
// stopped at was no keener, and went first only because it's listed first.
pub data Unheard { advised: Choice, is_tie: Bool }

// All that a meeting depends on. `granted` and `refused` are your answers when you were asked.
pub data Meeting {
  dilemma: Dilemma,
  powers: Powers,
  troupe: Troupe,
  fortunes: Fortunes,
  stance: Stance = :quiet,
  granted: Choice? = none,
  refused: List<Choice> = [],
}

pub fn Meeting.plan(self, choice: Choice) -> read Plan { @dilemma.plan(choice) }

pub fn Meeting.pressure(self, choice: Choice) -> Pressure {
  match @stance {
    :backing(backed) if backed == choice => :advice
    :pleading(backed) if backed == choice => :plea
    :remembered(aim) if @plan(choice).aims.has(aim) => :advice
    else => :silence
  }
}

pub fn Meeting.is_backed(self, choice: Choice) -> Bool {
  @stance == :backing(choice) or @stance == :pleading(choice)
}

pub fn Meeting.opinion(self, who: Performer, choice: Choice) -> Opinion {
  opinion_of(who, @plan(choice), @pressure(choice), @powers, @troupe)
}

pub fn Meeting.deciders(self, choice: Choice) -> List<Performer> {
  deciders(@plan(choice), @powers)
}

pub fn Meeting.objectors(self, choice: Choice) -> List<Performer> {
  claim result.is_empty() == every who in @deciders(choice) { @opinion(who, choice).is_yes() }

  @deciders(choice).filter(who => not @opinion(who, choice).is_yes())
}

pub fn Meeting.needs_you(self, choice: Choice) -> Bool {
  @powers.holds_any(:ringmaster, @plan(choice).needs())
}

pub fn Meeting.is_affordable(self, choice: Choice) -> Bool {
  @fortunes.can_afford(@plan(choice).outcome.effect)
}

// A plan that only you could put forward isn't heard unless you do.
pub fn Meeting.is_on_agenda(self, choice: Choice) -> Bool {
  @is_affordable(choice) and (@is_backed(choice) or not @powers.is_yours(@plan(choice).lead))
}

// Your own order or plea is heard first. After that, whoever is keenest on their plan speaks next.
// The sort is stable, so plans that tie are heard as they're listed.
fn Meeting.place(self, choice: Choice) -> (Int, Int) {
  match @powers.holder(@plan(choice).lead) {
    :performer(leader) if @pressure(choice) != :plea => (1, -@opinion(leader, choice).total())
    else => (0, 0)
  }
}

// How much the performer who leads a plan wants it, with any advice of yours counted in.
spec fn keenness(meeting: Meeting, choice: Choice) -> Int {
  :performer(leader) = meeting.powers.holder(meeting.plan(choice).lead) else return 0
  meeting.opinion(leader, choice).total()
}

spec fn is_order_or_plea(meeting: Meeting, choice: Choice) -> Bool {
  meeting.stance == :pleading(choice)
    or (meeting.stance == :backing(choice) and meeting.powers.is_yours(meeting.plan(choice).lead))
}

// The order of hearing, as "How to play" gives it.
pub spec fn goes_before(meeting: Meeting, one: Choice, other: Choice) -> Bool {
  if is_order_or_plea(meeting, other) { return false }
  is_order_or_plea(meeting, one)
    or keenness(meeting, one) > keenness(meeting, other)
    or (keenness(meeting, one) == keenness(meeting, other) and Int(one) < Int(other))
}

pub fn Meeting.agenda(self) -> List<Choice> {
  claim every choice: Choice { result.has(choice) == @is_on_agenda(choice) }
  claim every later in 0..result.size {
    every earlier in 0..later { goes_before(self, result[earlier], result[later]) }
  }

  Choice.all.filter(choice => @is_on_agenda(choice)).sorted_by(choice => @place(choice))
}

// Whether this power's holder has agreed to the plan. You agree only by saying so.
pub spec fn consents(meeting: Meeting, power: Power, choice: Choice) -> Bool {
  match meeting.powers.holder(power) {
    :performer(who) => meeting.opinion(who, choice).total() > 0
    :ringmaster => not meeting.refused.has(choice)
      and (meeting.stance == :backing(choice)
        or meeting.stance == :pleading(choice)
        or meeting.granted == choice)
  }
}

pub spec fn has_consent(meeting: Meeting, choice: Choice) -> Bool {
  spec plan = meeting.plan(choice)
  every power: Power {
    if power == plan.lead or plan.partners.has(power) { consents(meeting, power, choice) }
  }
}

fn Meeting.is_blocked(self, choice: Choice) -> Bool {
  claim if has_consent(self, choice) { result == @refused.has(choice) }

  @refused.has(choice) or not @objectors(choice).is_empty()
}

pub fn Meeting.verdict(self) -> Verdict {
  claim if result is :carried(choice) { has_consent(self, choice) and @is_affordable(choice) }
  claim if result is :awaiting(choice) { @needs_you(choice) and not @refused.has(choice) }

  // Without this, a troupe that never agreed to anything would keep the rule of consent.
  claim if result == :deadlock {
    every choice: Choice {
      not (@is_on_agenda(choice) and has_consent(self, choice)) or @refused.has(choice)
    }
  }

  choice = @agenda().first_where(choice => not @is_blocked(choice)) else return :deadlock
  has_your_word = @is_backed(choice) or @granted == choice
  if @needs_you(choice) and not has_your_word { :awaiting(choice) } else { :carried(choice) }
}

// The plans that were heard and turned down before the meeting reached its verdict.
pub fn Meeting.failures(self) -> List<Choice> {
  claim every choice: Choice {
    result.has(choice)
      == (@is_on_agenda(choice) and match @verdict() {
        :carried(reached) | :awaiting(reached) => goes_before(self, choice, reached)
        :deadlock => true
      })
  }

  agenda = @agenda()
  agenda[..agenda.find_where(choice => not @is_blocked(choice)) else agenda.size]
}

// The plan that you advised, if the meeting never got as far as hearing it.
pub fn Meeting.unheard_advice(self) -> Unheard? {
  // The reason that the page gives is true.
  claim if result is some(unheard) {
    @stance == :backing(unheard.advised)
      and @verdict() is :carried(reached) | :awaiting(reached)
      and if unheard.is_tie {
        keenness(self, reached) == keenness(self, unheard.advised)
          and Int(reached) < Int(unheard.advised)
      } else {
        keenness(self, reached) > keenness(self, unheard.advised)
      }
  }

  // You're always told.
  claim if @stance is :backing(advised) and @verdict() is :carried(reached) | :awaiting(reached) {
    (result is not none) == (@is_on_agenda(advised) and goes_before(self, reached, advised))
  }

  :backing(advised) = @stance else return none
  (:carried(reached) | :awaiting(reached)) = @verdict() else return none
  if advised == reached or @failures().has(advised) or not @is_on_agenda(advised) { return none }
  Unheard { advised, is_tie: @place(advised) == @place(reached) }
}

// What came of the meeting, or none if it's still waiting for you.
pub fn Meeting.outcome(self) -> Outcome? {
  match @verdict() {
    :carried(choice) => @plan(choice).outcome
    :deadlock => @dilemma.deadlock
    :awaiting(_) => none
  }
}

pub fn Meeting.fortunes_after(self) -> Fortunes {
  outcome = @outcome() else return @fortunes
  @fortunes.after(outcome.effect)
}

// A whole game: eight towns, each with two dilemmas, an evening and a gift, and then the final
// show. This file has the season and its tour. To follow a move, start at season/play.stet.
import ./cast { Aim, Performer, Power }
import ./dilemma { Act, Choice, Dilemma }
import ./edition { Edition }
import ./feelings { after_gift, after_meeting, after_promises, after_supper, after_visit }
import ./fortunes { Fortunes }
import ./meeting { Meeting, Stance, consents, has_consent }
import ./night { night_effect }
import ./opinion { has_a_say, holders_of }
import ./powers { Powers, keeps_gifts }
import ./rehearsal { Rehearsal }
import ./schedule {
  Script, act_at, act_count, act_position, crisis_position, dilemmas_per_town, tour_length,
  town_count,
}
import ./troupe { Troupe }

part season/allowed, season/play, season/final_show

pub type Phase =
  | deciding
  | asked(Meeting)
  | settled
  | evening
  | handover
  | farewell
  | finale(Aim)
  | over

// You spend an evening with one performer, bring two together over supper, or rehearse a plan.
pub type Evening = visit(Performer) | supper(Performer, Performer) | rehearsal(Act, Choice)

pub type Move =
  | order(Choice)
  | advise(Choice)
  | plead(Choice)
  | keep_quiet
  | consent
  | refuse
  | carry_on
  | spend(Evening)
  | give(Power, Performer)
  | part_with(Aim)

pub data Gift { power: Power, heir: Performer }
pub data NotAllowed {}

pub type Season {
  script: Script,
  pub readonly edition: Edition,
  pub readonly powers: Powers,
  pub readonly troupe: Troupe,
  pub readonly fortunes: Fortunes,
  pub readonly phase: Phase = :deciding,
  pub readonly meetings: List<Meeting> = [],
  pub readonly evenings: List<Evening> = [],
  pub readonly gifts: List<Gift> = [],
  rehearsals: [Rehearsal?; act_count] = [none; act_count],
}
  claim every method { keeps_gifts(old @powers, @powers) }
  claim every method { @edition == old @edition and @script == old @script }
  claim if @edition != :first {
    every dilemma in @script { asks_the_purse(dilemma) }
  }
  claim if @edition is :first | :second {
    every act: Act { @rehearsals[Int(act)] is none }
  }
  claim is_on_schedule(@phase, @powers.gift_count(), @meetings.size)
  claim @gifts.size == @powers.gift_count()
  claim every gift in @gifts { @powers.holder(gift.power) == :performer(gift.heir) }
  claim if @phase is :asked(meeting) {
    meeting.powers == @powers
      and meeting.troupe == @troupe
      and meeting.fortunes == @fortunes
      and meeting.dilemma == @script[@meetings.size]
      and meeting.rehearsal is none
      and meeting.stance is not :remembered(_)
      and meeting.verdict() is :awaiting(_)
  }

spec fn asks_the_purse(dilemma: Dilemma) -> Bool {
  every choice: Choice {
    dilemma.plan(choice).outcome.effect.cash >= 0 or dilemma.plan(choice).requires(:purse)
  }
}

// One power goes for each town. There's no reaching the next town's dilemmas without that gift, and
// no reaching the final show with a power in hand.
spec fn is_on_schedule(phase: Phase, gifts: Int, meetings: Int) -> Bool {
  spec held_here = meetings - gifts * dilemmas_per_town
  match phase {
    :deciding | :asked(_) => gifts < town_count and 0 <= held_here < dilemmas_per_town
    :settled => gifts < town_count and 0 < held_here <= dilemmas_per_town
    :evening | :handover => gifts < town_count and held_here == dilemmas_per_town
    :farewell => gifts == town_count and held_here == 0
    :finale(_) => gifts == town_count and 0 < held_here <= act_count
    :over => gifts == town_count and held_here == act_count
  }
}

pub fn Season.new(written: Script, edition: Edition) -> Season {
  claim result.edition == edition
  claim every at, dilemma in written { result.script[at] == edition.amend(dilemma) }
  claim every power: Power { result.powers.is_yours(power) }
  claim every act: Act { result.rehearsal(act) is none }

  script = written.map(dilemma => edition.amend(dilemma))
  fortunes = Fortunes { cash: 8, renown: 6, spirits: 7 }
  Season { script, edition, powers: Powers(), troupe: Troupe(), fortunes }
}

// Towns are counted from 0, and the final show is number 8.
pub fn Season.town(self) -> Int { @powers.gift_count() }

// The last of a town's dilemmas, as this season will play it.
pub fn Season.crisis(self, town: Int) -> read Dilemma {
  require 0 <= town < town_count

  @script[crisis_position(town)]
}

// The gift that was made by the last move, if that's what it was.
pub fn Season.fresh_gift(self) -> Gift? {
  if @meetings.size == @town() * dilemmas_per_town and @phase is not :asked(_) {
    @gifts.last()
  } else {
    none
  }
}

// The meeting that the next dilemma would have, if you took this stance.
pub fn Season.meeting(self, stance: Stance) -> Meeting {
  require @meetings.size < @script.size
  claim result.dilemma == @script[@meetings.size] and opens_with(result, stance)
  claim result.powers == @powers and result.troupe == @troupe and result.fortunes == @fortunes

  @meeting_at(@meetings.size, stance)
}

spec fn opens_with(meeting: Meeting, stance: Stance) -> Bool {
  meeting.stance == stance and meeting.granted is none and meeting.refused.is_empty()
}

// The meeting that this town's crisis would have, if it came now and you said nothing.
pub fn Season.crisis_meeting(self) -> Meeting? {
  claim (result is none) == (@town() == town_count)
  claim if result is some(meeting) {
    meeting.dilemma == @crisis(@town()) and meeting.powers == @powers and meeting.troupe == @troupe
  }

  if @town() == town_count { return none }
  @meeting_at(crisis_position(@town()), :quiet)
}

fn Season.meeting_at(self, position: Int, stance: Stance) -> Meeting {
  dilemma = @script[position]
  rehearsal = if act_at(position) is some(act) { @rehearsal(act) } else { none }
  Meeting { dilemma, powers: @powers, troupe: @troupe, fortunes: @fortunes, rehearsal, stance }
}

// The plans that are still yours to order.
pub fn Season.menu(self) -> List<Choice> {
  require @meetings.size < @script.size
  claim every choice: Choice {
    result.has(choice) == @powers.is_yours(@script[@meetings.size].plan(choice).lead)
  }

  Choice.all.filter(choice => @powers.is_yours(@script[@meetings.size].plan(choice).lead))
}

// The meeting that's waiting for you, with your answer in it.
fn Season.answered(self, agrees: Bool) -> Meeting {
  proved require @phase is :asked(_)

  :asked(meeting) = @phase else panic("nobody has asked")
  :awaiting(choice) = meeting.verdict() else panic("the meeting isn't waiting")
  if agrees { return Meeting { ..meeting, granted: choice } }
  Meeting { ..meeting, granted: none, refused: meeting.refused + [choice] }
}

fn Season.hold(edit self, meeting: Meeting) {
  proved require meeting.powers == @powers and meeting.troupe == @troupe
  proved require meeting.fortunes == @fortunes
  proved require @meetings.size < @script.size and meeting.dilemma == @script[@meetings.size]
  proved require if meeting.stance is :remembered(_) {
    @phase is :farewell | :finale(_)
  } else {
    @phase is :deciding | :asked(_) and meeting.rehearsal is none
  }

  outcome = meeting.outcome() else {
    @phase = :asked(meeting)
    return
  }

  @fortunes = @fortunes.after(outcome.effect)
  @troupe = after_meeting(meeting)
  @meetings.push(meeting)
  @phase = if meeting.stance is :remembered(aim) { :finale(aim) } else { :settled }
}

fn Season.carry_on(edit self) {
  proved require @phase is :settled | :finale(_)

  if @phase is :finale(aim) {
    if @meetings.size == @script.size { @phase = :over } else { @hold(@meeting(:remembered(aim))) }
  } else if @meetings.size % dilemmas_per_town == 0 {
    @fortunes = @fortunes.after(night_effect(@fortunes.renown, @powers))
    @phase = :evening
  } else {
    @phase = :deciding
  }
}

fn Season.spend(edit self, evening: Evening) {
  proved require @phase is :evening and @can_spend(evening)

  match evening {
    :visit(who) => @troupe = after_visit(@troupe, who)
    :supper(one, other) => @troupe = after_supper(@troupe, one, other)
    :rehearsal(act, choice) => @rehearse(act, choice)
  }

  @evenings.push(evening)
  @phase = :handover
}

fn Season.give(edit self, power: Power, heir: Performer) {
  proved require @phase is :handover and @powers.is_yours(power)

  @powers.give(power, heir) catch _ { panic("the power isn't yours") }
  @troupe = after_gift(@troupe, power, heir)
  @gifts.push(Gift { power, heir })
  @phase = if @powers.gift_count() == town_count { :farewell } else { :deciding }
}

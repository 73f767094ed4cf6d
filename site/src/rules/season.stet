// A whole game: eight towns, each with two dilemmas, an evening and a gift, and then the final
// show.
import ./cast { Aim, Performer, Power }
import ./dilemma { Act, Choice, Dilemma }
import ./edition { Edition }
import ./feelings { after_gift, after_meeting, after_promises, after_supper, after_visit }
import ./fortunes { Fortunes }
import ./meeting { Meeting, Stance, consents, has_consent }
import ./night { night_effect }
import ./opinion { has_a_say, holders_of }
import ./powers { Powers, keeps_gifts }
import ./rehearsal { Rehearsal }
import ./schedule {
  Script, act_at, act_count, act_position, crisis_position, dilemmas_per_town, tour_length,
  town_count,
}
import ./troupe { Troupe }

part season/final_show

pub type Phase =
  | deciding
  | asked(Meeting)
  | settled
  | evening
  | handover
  | farewell
  | finale(Aim)
  | over

// You spend an evening with one performer, bring two together over supper, or rehearse a plan.
pub type Evening = visit(Performer) | supper(Performer, Performer) | rehearsal(Act, Choice)

pub type Move =
  | order(Choice)
  | advise(Choice)
  | plead(Choice)
  | keep_quiet
  | consent
  | refuse
  | carry_on
  | spend(Evening)
  | give(Power, Performer)
  | part_with(Aim)

pub data Gift { power: Power, heir: Performer }
pub data NotAllowed {}

pub type Season {
  script: Script,
  pub readonly edition: Edition,
  pub readonly powers: Powers,
  pub readonly troupe: Troupe,
  pub readonly fortunes: Fortunes,
  pub readonly phase: Phase = :deciding,
  pub readonly meetings: List<Meeting> = [],
  pub readonly evenings: List<Evening> = [],
  pub readonly gifts: List<Gift> = [],
  rehearsals: [Rehearsal?; act_count] = [none; act_count],
}
  claim every method { keeps_gifts(old @powers, @powers) }
  claim every method { @edition == old @edition and @script == old @script }
  claim if @edition != :first {
    every dilemma in @script { asks_the_purse(dilemma) }
  }
  claim if @edition is :first | :second {
    every act: Act { @rehearsals[Int(act)] is none }
  }
  claim is_on_schedule(@phase, @powers.gift_count(), @meetings.size)
  claim @gifts.size == @powers.gift_count()
  claim every gift in @gifts { @powers.holder(gift.power) == :performer(gift.heir) }
  claim if @phase is :asked(meeting) {
    meeting.powers == @powers
      and meeting.troupe == @troupe
      and meeting.fortunes == @fortunes
      and meeting.dilemma == @script[@meetings.size]
      and meeting.rehearsal is none
      and meeting.stance is not :remembered(_)
      and meeting.verdict() is :awaiting(_)
  }

spec fn asks_the_purse(dilemma: Dilemma) -> Bool {
  every choice: Choice {
    dilemma.plan(choice).outcome.effect.cash >= 0 or dilemma.plan(choice).requires(:purse)
  }
}

// One power goes for each town. There's no reaching the next town's dilemmas without that gift, and
// no reaching the final show with a power in hand.
spec fn is_on_schedule(phase: Phase, gifts: Int, meetings: Int) -> Bool {
  spec held_here = meetings - gifts * dilemmas_per_town
  match phase {
    :deciding | :asked(_) => gifts < town_count and 0 <= held_here < dilemmas_per_town
    :settled => gifts < town_count and 0 < held_here <= dilemmas_per_town
    :evening | :handover => gifts < town_count and held_here == dilemmas_per_town
    :farewell => gifts == town_count and held_here == 0
    :finale(_) => gifts == town_count and 0 < held_here <= act_count
    :over => gifts == town_count and held_here == act_count
  }
}

pub fn Season.new(written: Script, edition: Edition) -> Season {
  claim result.edition == edition
  claim every at, dilemma in written { result.script[at] == edition.amend(dilemma) }
  claim every power: Power { result.powers.is_yours(power) }
  claim every act: Act { result.rehearsal(act) is none }

  script = written.map(dilemma => edition.amend(dilemma))
  fortunes = Fortunes { cash: 8, renown: 6, spirits: 7 }
  Season { script, edition, powers: Powers(), troupe: Troupe(), fortunes }
}

// Towns are counted from 0, and the final show is number 8.
pub fn Season.town(self) -> Int { @powers.gift_count() }

// The last of a town's dilemmas, as this season will play it.
pub fn Season.crisis(self, town: Int) -> read Dilemma {
  require 0 <= town < town_count

  @script[crisis_position(town)]
}

// The gift that was made by the last move, if that's what it was.
pub fn Season.fresh_gift(self) -> Gift? {
  if @meetings.size == @town() * dilemmas_per_town and @phase is not :asked(_) {
    @gifts.last()
  } else {
    none
  }
}

// The meeting that the next dilemma would have, if you took this stance.
pub fn Season.meeting(self, stance: Stance) -> Meeting {
  require @meetings.size < @script.size
  claim result.dilemma == @script[@meetings.size] and opens_with(result, stance)
  claim result.powers == @powers and result.troupe == @troupe and result.fortunes == @fortunes

  @meeting_at(@meetings.size, stance)
}

// The meeting that this town's crisis would have, if it came now and you said nothing.
pub fn Season.crisis_meeting(self) -> Meeting? {
  claim (result is none) == (@town() == town_count)
  claim if result is some(meeting) {
    meeting.dilemma == @crisis(@town()) and meeting.powers == @powers and meeting.troupe == @troupe
  }

  if @town() == town_count { return none }
  @meeting_at(crisis_position(@town()), :quiet)
}

fn Season.meeting_at(self, position: Int, stance: Stance) -> Meeting {
  dilemma = @script[position]
  rehearsal = if act_at(position) is some(act) { @rehearsal(act) } else { none }
  Meeting { dilemma, powers: @powers, troupe: @troupe, fortunes: @fortunes, rehearsal, stance }
}

// The plans that are still yours to order.
pub fn Season.menu(self) -> List<Choice> {
  require @meetings.size < @script.size
  claim every choice: Choice {
    result.has(choice) == @powers.is_yours(@script[@meetings.size].plan(choice).lead)
  }

  Choice.all.filter(choice => @powers.is_yours(@script[@meetings.size].plan(choice).lead))
}

fn Season.can_back(self, choice: Choice) -> Bool {
  @phase == :deciding and @meeting(:quiet).is_affordable(choice)
}

// Those who would hear a plea for this plan, which takes a heart for you.
pub fn Season.fond_holders(self, choice: Choice) -> List<Performer> {
  @meeting(:quiet).holders(choice).filter(who => @troupe.hearts(who) > 0)
}

// What you may do about the dilemma at hand.
spec fn is_open_to_you(season: Season, move: Move) -> Bool {
  (:order(choice) | :advise(choice) | :plead(choice)) = move else return move == :keep_quiet
  spec plan = season.script[season.meetings.size].plan(choice)
  season.fortunes.cash + plan.outcome.effect.cash >= 0 and match move {
    :order(_) => season.powers.holder(plan.lead) == :ringmaster
    :advise(_) => season.powers.holder(plan.lead) is :performer(_)
    else => any who: Performer {
      has_a_say(who, plan, season.powers) and season.troupe.hearts(who) > 0
    }
  }
}

// How you may spend an evening.
spec fn is_open_tonight(season: Season, evening: Evening) -> Bool {
  match evening {
    :visit(_) => true
    :supper(one, other) => one != other
    :rehearsal(act, choice) => season.edition != :first
      and season.edition != :second
      and (season.rehearsal(act) is none or season.rehearsal(act)?.choice == choice)
      and any who: Performer { would_promise(season, who, act, choice) }
  }
}

fn Season.can_spend(self, evening: Evening) -> Bool {
  claim result == is_open_tonight(self, evening)

  match evening {
    :visit(_) => true
    :supper(one, other) => one != other
    :rehearsal(act, choice) =>
      @edition.has_rehearsals() and @obstacle_to_rehearsal(act, choice) is none
  }
}

pub fn Season.allows(self, move: Move) -> Bool {
  claim if result and move is :order(choice) {
    @powers.is_yours(@script[@meetings.size].plan(choice).lead)
  }

  claim if @phase is :handover {
    result == (move is :give(power, _) and @powers.is_yours(power))
  }

  claim if @phase is :finale(_) { result == (move == :carry_on) }
  claim if @phase is :deciding { result == is_open_to_you(self, move) }
  claim if @phase is :asked(_) { result == (move is :consent | :refuse) }
  claim if @phase is :settled { result == (move == :carry_on) }
  claim if @phase is :evening {
    result == (move is :spend(evening) and is_open_tonight(self, evening))
  }

  claim if @phase is :farewell { result == (move is :part_with(_)) }
  claim if @phase is :over { not result }

  match move {
    :order(choice) => @can_back(choice) and @menu().has(choice)
    :advise(choice) => @can_back(choice) and not @menu().has(choice)
    :plead(choice) => @can_back(choice) and not @fond_holders(choice).is_empty()
    :keep_quiet => @phase == :deciding
    :consent | :refuse => @phase is :asked(_)
    :carry_on => @phase is :settled | :finale(_)
    :spend(evening) => @phase == :evening and @can_spend(evening)
    :give(power, _) => @phase is :handover and @powers.is_yours(power)
    :part_with(_) => @phase == :farewell
  }
}

pub fn Season.play(edit self, move: Move) {
  claim never panics
  claim terminates
  claim succeeds == old @allows(move)
  claim if fails { identical(self, old self) }
  claim if succeeds and move is :give(power, heir) { @powers.holder(power) == :performer(heir) }
  claim move is :give(_, _) or @powers == old @powers
  claim every power: Power {
    (move is :give(given, _) and given == power)
      or @powers.holder(power) == (old @powers).holder(power)
  }

  // No part of a town is skipped, and no move leaves the season where it was.
  claim if succeeds {
    follows(old self, self) and progress(self) > progress(old self)
  }

  // The circus's fortunes change only by a meeting's outcome, or by the night's takings.
  claim if @meetings.size == old @meetings.size {
    if old @phase == :settled and @phase == :evening {
      @fortunes == (old @fortunes).after(night_effect(old @fortunes.renown, @powers))
    } else {
      @fortunes == old @fortunes
    }
  } else {
    @meetings.last() is some(meeting)
      and @meetings == old @meetings + [meeting]
      and is_faithful(old self, move, meeting)
      and is_carried_out(meeting, old @fortunes, @fortunes)
  }

  claim if succeeds and @phase is :asked(meeting) { is_faithful(old self, move, meeting) }

  // Feelings change only by a meeting that's over, an evening or a gift.
  claim if succeeds {
    @troupe == match move {
      :spend(:visit(who)) => after_visit(old @troupe, who)
      :spend(:supper(one, other)) => after_supper(old @troupe, one, other)
      :spend(:rehearsal(act, choice)) =>
        after_promises(old @troupe, (old self).promisers(act, choice))
      :give(power, heir) => after_gift(old @troupe, power, heir)
      else => if @meetings.size > old @meetings.size {
        after_meeting(@meetings[@meetings.size - 1])
      } else {
        old @troupe
      }
    }
  }

  // A promise comes only from a rehearsal of that plan, and is never lost.
  claim every act: Act {
    every choice: Choice {
      every who: Performer {
        @has_promised(who, act, choice)
          == ((old self).has_promised(who, act, choice)
            or (succeeds
              and move == :spend(:rehearsal(act, choice))
              and would_promise(old self, who, act, choice)))
      }
    }
  }

  // An act's rehearsed plan is set by its first rehearsal, for good.
  claim every act: Act {
    every choice: Choice {
      (@rehearsal(act)?.choice == choice)
        == ((old self).rehearsal(act)?.choice == choice
          or (succeeds and move == :spend(:rehearsal(act, choice))))
    }
  }

  // A rehearsal takes one heart for each new promise, and nothing else from anyone.
  claim if move is :spend(:rehearsal(act, choice)) {
    every who: Performer {
      spec is_new =
        @has_promised(who, act, choice) and not (old self).has_promised(who, act, choice)
      @troupe.hearts(who) == (old @troupe).hearts(who) - (if is_new { 1 } else { 0 })
        and @troupe.trust(who) == (old @troupe).trust(who)
        and every other: Performer { @troupe.bond(who, other) == (old @troupe).bond(who, other) }
    }
  }

  // Your consent carries the plan that you were asked about.
  claim if succeeds and move == :consent and old @phase is :asked(earlier) {
    earlier.verdict() is :awaiting(choice)
      and @phase == :settled
      and @meetings.last()?.verdict() == :carried(choice)
  }

  // Once you've refused a plan, that meeting neither carries it nor asks about it again.
  claim if succeeds and old @phase is :asked(earlier) {
    every choice: Choice {
      if earlier.refused.has(choice)
          or (move == :refuse and earlier.verdict() == :awaiting(choice)) {
        latest_meeting(self) is some(meeting)
          and meeting.refused.has(choice)
          and meeting.verdict() != :carried(choice)
          and meeting.verdict() != :awaiting(choice)
      }
    }
  }

  // A plan that's carried is paid for in full, from cash that the circus had.
  claim if @meetings.size > old @meetings.size
      and @meetings.last() is some(meeting)
      and meeting.verdict() is :carried(choice) {
    spec left = old @fortunes.cash + meeting.plan(choice).outcome.effect.cash
    left >= 0 and @fortunes.cash == min(left, 20)
  }

  // After the first edition, no plan takes cash from the box unless the purse's holder agrees.
  claim if @edition != :first
      and @meetings.size > old @meetings.size
      and @fortunes.cash < old @fortunes.cash {
    @meetings.last() is some(meeting)
      and (meeting.verdict() == :deadlock
        or (meeting.verdict() is :carried(choice) and consents(meeting, :purse, choice)))
  }

  // Your parting words are the same in every act.
  claim if succeeds and @phase is :finale(aim) {
    (move == :part_with(aim) or old @phase == :finale(aim))
      and @meetings.last()?.stance == :remembered(aim)
  }

  if not @allows(move) { fail NotAllowed {} }
  match move {
    :order(choice) | :advise(choice) => @hold(@meeting(:backing(choice)))
    :plead(choice) => @hold(@meeting(:pleading(choice)))
    :keep_quiet => @hold(@meeting(:quiet))
    :consent | :refuse => @hold(@answered(move == :consent))
    :carry_on => @carry_on()
    :spend(evening) => @spend(evening)
    :give(power, heir) => @give(power, heir)
    :part_with(aim) => @hold(@meeting(:remembered(aim)))
  }
}

// The parts of a season, in their order.
spec fn follows(before: Season, after: Season) -> Bool {
  spec held = after.meetings.size - before.meetings.size
  match before.phase {
    :deciding | :asked(_) =>
      (after.phase is :asked(_) and held == 0) or (after.phase is :settled and held == 1)
    :settled => held == 0
      and if before.meetings.size % 2 == 0 {
        after.phase is :evening
      } else {
        after.phase is :deciding
      }
    :evening => held == 0 and after.phase is :handover
    :handover => held == 0 and after.phase is :deciding | :farewell
    :farewell => held == 1 and after.phase is :finale(_)
    :finale(_) => (after.phase is :finale(_) and held == 1) or (after.phase is :over and held == 0)
    :over => false
  }
}

// How far a season has got. Every move raises this, and it has a limit, so a season can't go on for
// ever.
spec fn progress(season: Season) -> Int {
  8 * season.meetings.size + match season.phase {
    :settled | :finale(_) => 0
    :evening | :over => 1
    :handover => 2
    :deciding | :farewell => 3
    :asked(meeting) => 4 + Choice.all.count(choice => meeting.refused.has(choice))
  }
}

pub proof fn can_be_played_to_its_end(season: Season) {
  claim 0 <= progress(season) <= 161
  claim season.phase is :over or any move: Move { season.allows(move) }

  spec power = season.powers.held_by(:ringmaster).first() else Power.hiring
  spec move: Move = match season.phase {
    :deciding => :keep_quiet
    :asked(_) => :consent
    :evening => :spend(:visit(:pim))
    :handover => :give(power, :pim)
    :farewell => :part_with(:daring)
    else => :carry_on
  }

  prove season.phase is :over or season.allows(move)
}

// You say yes to a plan by backing it when its meeting begins, or by consenting when you're asked.
spec fn says_yes(phase: Phase, move: Move, choice: Choice) -> Bool {
  match phase {
    :asked(earlier) =>
      earlier.is_backed(choice) or (move == :consent and earlier.verdict() == :awaiting(choice))
    else => move == :order(choice) or move == :advise(choice) or move == :plead(choice)
  }
}

// The meeting that's waiting for you, or else the last one that was settled.
spec fn latest_meeting(season: Season) -> Meeting? {
  if season.phase is :asked(meeting) { some(meeting) } else { season.meetings.last() }
}

spec fn opens_with(meeting: Meeting, stance: Stance) -> Bool {
  meeting.stance == stance and meeting.granted is none and meeting.refused.is_empty()
}

// The meeting has just what you said, with your earlier answers if you've been asked.
spec fn hears(phase: Phase, move: Move, meeting: Meeting) -> Bool {
  match move {
    :order(choice) | :advise(choice) => opens_with(meeting, :backing(choice))
    :plead(choice) => opens_with(meeting, :pleading(choice))
    :keep_quiet => opens_with(meeting, :quiet)
    :part_with(aim) => opens_with(meeting, :remembered(aim))
    :carry_on => phase is :finale(aim) and opens_with(meeting, :remembered(aim))
    :consent | :refuse => phase is :asked(earlier)
      and earlier.verdict() is :awaiting(choice)
      and meeting.stance == earlier.stance
      and if move == :consent {
        meeting.granted == choice and meeting.refused == earlier.refused
      } else {
        meeting.granted is none and meeting.refused == earlier.refused + [choice]
      }
    :spend(_) | :give(_, _) => false
  }
}

// The meeting is about the dilemma at hand, is among the real holders, sees the real gauges, has
// the promises of its own act alone, and puts no words in your mouth.
spec fn is_faithful(season: Season, move: Move, meeting: Meeting) -> Bool {
  meeting.dilemma == season.script[season.meetings.size]
    and meeting.powers == season.powers
    and meeting.troupe == season.troupe
    and meeting.fortunes == season.fortunes
    and (season.meetings.size >= tour_length or meeting.rehearsal is none)
    and (every act: Act {
      season.meetings.size != act_position(act) or meeting.rehearsal == season.rehearsal(act)
    })
    and hears(season.phase, move, meeting)
    and every choice: Choice {
      if meeting.is_backed(choice) or meeting.granted == choice {
        says_yes(season.phase, move, choice)
      }
    }
}

// The outcome had the consent that it needed, and the fortunes moved by just its effect.
spec fn is_carried_out(meeting: Meeting, before: Fortunes, after: Fortunes) -> Bool {
  match meeting.verdict() {
    :carried(choice) =>
      has_consent(meeting, choice) and after == before.after(meeting.plan(choice).outcome.effect)
    :deadlock => after == before.after(meeting.dilemma.deadlock.effect)
    :awaiting(_) => false
  }
}

// The meeting that's waiting for you, with your answer in it.
fn Season.answered(self, agrees: Bool) -> Meeting {
  proved require @phase is :asked(_)

  :asked(meeting) = @phase else panic("nobody has asked")
  :awaiting(choice) = meeting.verdict() else panic("the meeting isn't waiting")
  if agrees { return Meeting { ..meeting, granted: choice } }
  Meeting { ..meeting, granted: none, refused: meeting.refused + [choice] }
}

fn Season.hold(edit self, meeting: Meeting) {
  proved require meeting.powers == @powers and meeting.troupe == @troupe
  proved require meeting.fortunes == @fortunes
  proved require @meetings.size < @script.size and meeting.dilemma == @script[@meetings.size]
  proved require if meeting.stance is :remembered(_) {
    @phase is :farewell | :finale(_)
  } else {
    @phase is :deciding | :asked(_) and meeting.rehearsal is none
  }

  outcome = meeting.outcome() else {
    @phase = :asked(meeting)
    return
  }

  @fortunes = @fortunes.after(outcome.effect)
  @troupe = after_meeting(meeting)
  @meetings.push(meeting)
  @phase = if meeting.stance is :remembered(aim) { :finale(aim) } else { :settled }
}

fn Season.carry_on(edit self) {
  proved require @phase is :settled | :finale(_)

  if @phase is :finale(aim) {
    if @meetings.size == @script.size { @phase = :over } else { @hold(@meeting(:remembered(aim))) }
  } else if @meetings.size % dilemmas_per_town == 0 {
    @fortunes = @fortunes.after(night_effect(@fortunes.renown, @powers))
    @phase = :evening
  } else {
    @phase = :deciding
  }
}

fn Season.spend(edit self, evening: Evening) {
  proved require @phase is :evening and @can_spend(evening)

  match evening {
    :visit(who) => @troupe = after_visit(@troupe, who)
    :supper(one, other) => @troupe = after_supper(@troupe, one, other)
    :rehearsal(act, choice) => @rehearse(act, choice)
  }

  @evenings.push(evening)
  @phase = :handover
}

fn Season.give(edit self, power: Power, heir: Performer) {
  proved require @phase is :handover and @powers.is_yours(power)

  @powers.give(power, heir) catch _ { panic("the power isn't yours") }
  @troupe = after_gift(@troupe, power, heir)
  @gifts.push(Gift { power, heir })
  @phase = if @powers.gift_count() == town_count { :farewell } else { :deciding }
}

// Making a move, and all that's proved of one. The spec functions come in their claims' order.
part of season

pub fn Season.play(edit self, move: Move) {
  claim never panics
  claim terminates
  claim succeeds == old @allows(move)
  claim if fails { identical(self, old self) }

  // The order of the season.
  claim if succeeds {
    follows(old self, self) and progress(self) > progress(old self)
  }

  // Powers.
  claim if succeeds { moves_just_the_gift(old @powers, move, @powers) }

  // Meetings.
  claim if succeeds { holds_a_faithful_meeting(old self, move, self) }
  claim if succeeds and old @phase is :asked(earlier) { keeps_your_answer(earlier, move, self) }
  claim if succeeds { keeps_your_last_word(old self, move, self) }

  // Gauges.
  claim if succeeds { accounts_for_the_gauges(old self, self) }
  claim if @meetings.size > old @meetings.size { pays_for_the_plan(old self, self) }

  // Feelings and promises.
  claim if succeeds { accounts_for_the_feelings(old self, move, self) }
  claim if succeeds { accounts_for_the_promises(old self, move, self) }
  claim if succeeds { keeps_each_rehearsed_plan(old self, move, self) }
  claim if move is :spend(:rehearsal(act, choice)) {
    takes_just_the_hearts(old self, act, choice, self)
  }

  if not @allows(move) { fail NotAllowed {} }
  match move {
    :order(choice) | :advise(choice) => @hold(@meeting(:backing(choice)))
    :plead(choice) => @hold(@meeting(:pleading(choice)))
    :keep_quiet => @hold(@meeting(:quiet))
    :consent | :refuse => @hold(@answered(move == :consent))
    :carry_on => @carry_on()
    :spend(evening) => @spend(evening)
    :give(power, heir) => @give(power, heir)
    :part_with(aim) => @hold(@meeting(:remembered(aim)))
  }
}

// The parts of a season in their order, so that none is skipped.
spec fn follows(before: Season, after: Season) -> Bool {
  spec held = after.meetings.size - before.meetings.size
  match before.phase {
    :deciding | :asked(_) =>
      (after.phase is :asked(_) and held == 0) or (after.phase is :settled and held == 1)
    :settled => held == 0
      and if before.meetings.size % 2 == 0 {
        after.phase is :evening
      } else {
        after.phase is :deciding
      }
    :evening => held == 0 and after.phase is :handover
    :handover => held == 0 and after.phase is :deciding | :farewell
    :farewell => held == 1 and after.phase is :finale(_)
    :finale(_) => (after.phase is :finale(_) and held == 1) or (after.phase is :over and held == 0)
    :over => false
  }
}

// How far a season has got. Every move raises this, and it has a limit, so a season can't go on for
// ever.
spec fn progress(season: Season) -> Int {
  8 * season.meetings.size + match season.phase {
    :settled | :finale(_) => 0
    :evening | :over => 1
    :handover => 2
    :deciding | :farewell => 3
    :asked(meeting) => 4 + Choice.all.count(choice => meeting.refused.has(choice))
  }
}

pub proof fn can_be_played_to_its_end(season: Season) {
  claim 0 <= progress(season) <= 161
  claim season.phase is :over or any move: Move { season.allows(move) }

  spec power = season.powers.held_by(:ringmaster).first() else Power.hiring
  spec move: Move = match season.phase {
    :deciding => :keep_quiet
    :asked(_) => :consent
    :evening => :spend(:visit(:pim))
    :handover => :give(power, :pim)
    :farewell => :part_with(:daring)
    else => :carry_on
  }

  prove season.phase is :over or season.allows(move)
}

spec fn moves_just_the_gift(before: Powers, move: Move, after: Powers) -> Bool {
  every power: Power {
    if move is :give(given, heir) and given == power {
      after.holder(power) == :performer(heir)
    } else {
      after.holder(power) == before.holder(power)
    }
  }
}

// A move settles one meeting at most. That one, or one that's left waiting for you, is faithful.
spec fn holds_a_faithful_meeting(before: Season, move: Move, after: Season) -> Bool {
  (if after.phase is :asked(meeting) { is_faithful(before, move, meeting) })
    and if after.meetings.size != before.meetings.size {
      after.meetings.last() is some(meeting)
        and after.meetings == before.meetings + [meeting]
        and is_faithful(before, move, meeting)
    }
}

// The meeting is about the dilemma at hand, is among the real holders, sees the real gauges, has
// the promises of its own act alone, and puts no words in your mouth.
spec fn is_faithful(season: Season, move: Move, meeting: Meeting) -> Bool {
  meeting.dilemma == season.script[season.meetings.size]
    and meeting.powers == season.powers
    and meeting.troupe == season.troupe
    and meeting.fortunes == season.fortunes
    and (season.meetings.size >= tour_length or meeting.rehearsal is none)
    and (every act: Act {
      season.meetings.size != act_position(act) or meeting.rehearsal == season.rehearsal(act)
    })
    and hears(season.phase, move, meeting)
    and every choice: Choice {
      if meeting.is_backed(choice) or meeting.granted == choice {
        says_yes(season.phase, move, choice)
      }
    }
}

// The meeting has just what you said, with your earlier answers if you've been asked.
spec fn hears(phase: Phase, move: Move, meeting: Meeting) -> Bool {
  match move {
    :order(choice) | :advise(choice) => opens_with(meeting, :backing(choice))
    :plead(choice) => opens_with(meeting, :pleading(choice))
    :keep_quiet => opens_with(meeting, :quiet)
    :part_with(aim) => opens_with(meeting, :remembered(aim))
    :carry_on => phase is :finale(aim) and opens_with(meeting, :remembered(aim))
    :consent | :refuse => phase is :asked(earlier)
      and earlier.verdict() is :awaiting(choice)
      and meeting.stance == earlier.stance
      and if move == :consent {
        meeting.granted == choice and meeting.refused == earlier.refused
      } else {
        meeting.granted is none and meeting.refused == earlier.refused + [choice]
      }
    :spend(_) | :give(_, _) => false
  }
}

// You say yes to a plan by backing it when its meeting begins, or by consenting when you're asked.
spec fn says_yes(phase: Phase, move: Move, choice: Choice) -> Bool {
  match phase {
    :asked(earlier) =>
      earlier.is_backed(choice) or (move == :consent and earlier.verdict() == :awaiting(choice))
    else => move == :order(choice) or move == :advise(choice) or move == :plead(choice)
  }
}

// Your consent carries the plan that you were asked about. Once you've refused a plan, that meeting
// neither carries it nor asks about it again.
spec fn keeps_your_answer(earlier: Meeting, move: Move, after: Season) -> Bool {
  (if move == :consent {
    earlier.verdict() is :awaiting(choice)
      and after.phase == :settled
      and after.meetings.last()?.verdict() == :carried(choice)
  })
    and every choice: Choice {
      if earlier.refused.has(choice)
          or (move == :refuse and earlier.verdict() == :awaiting(choice)) {
        latest_meeting(after) is some(meeting)
          and meeting.refused.has(choice)
          and meeting.verdict() != :carried(choice)
          and meeting.verdict() != :awaiting(choice)
      }
    }
}

// The meeting that's waiting for you, or else the last one that was settled.
spec fn latest_meeting(season: Season) -> Meeting? {
  if season.phase is :asked(meeting) { some(meeting) } else { season.meetings.last() }
}

// Your parting words are the same in every act.
spec fn keeps_your_last_word(before: Season, move: Move, after: Season) -> Bool {
  :finale(aim) = after.phase else return true
  (move == :part_with(aim) or before.phase == :finale(aim))
    and after.meetings.last()?.stance == :remembered(aim)
}

// The circus's fortunes change only by a meeting's outcome, or by the night's takings.
spec fn accounts_for_the_gauges(before: Season, after: Season) -> Bool {
  if after.meetings.size != before.meetings.size {
    after.meetings.last() is some(meeting)
      and is_carried_out(meeting, before.fortunes, after.fortunes)
  } else if before.phase == :settled and after.phase == :evening {
    after.fortunes == before.fortunes.after(night_effect(before.fortunes.renown, after.powers))
  } else {
    after.fortunes == before.fortunes
  }
}

// The outcome had the consent that it needed, and the fortunes moved by just its effect.
spec fn is_carried_out(meeting: Meeting, before: Fortunes, after: Fortunes) -> Bool {
  match meeting.verdict() {
    :carried(choice) =>
      has_consent(meeting, choice) and after == before.after(meeting.plan(choice).outcome.effect)
    :deadlock => after == before.after(meeting.dilemma.deadlock.effect)
    :awaiting(_) => false
  }
}

// A plan that's carried is paid for in full, from cash that the circus had. After the first
// edition, no plan takes cash from the box unless the purse's holder agrees.
spec fn pays_for_the_plan(before: Season, after: Season) -> Bool {
  meeting = after.meetings.last() else return false
  match meeting.verdict() {
    :carried(choice) => {
      spec left = before.fortunes.cash + meeting.plan(choice).outcome.effect.cash
      left >= 0
        and after.fortunes.cash == min(left, 20)
        and if after.edition != :first and after.fortunes.cash < before.fortunes.cash {
          consents(meeting, :purse, choice)
        }
    }
    :deadlock => true
    :awaiting(_) => false
  }
}

// Feelings change only by a meeting that's over, an evening or a gift.
spec fn accounts_for_the_feelings(before: Season, move: Move, after: Season) -> Bool {
  after.troupe == match move {
    :spend(:visit(who)) => after_visit(before.troupe, who)
    :spend(:supper(one, other)) => after_supper(before.troupe, one, other)
    :spend(:rehearsal(act, choice)) => after_promises(before.troupe, before.promisers(act, choice))
    :give(power, heir) => after_gift(before.troupe, power, heir)
    else => if after.meetings.size > before.meetings.size {
      after_meeting(after.meetings[after.meetings.size - 1])
    } else {
      before.troupe
    }
  }
}

// A promise comes only from a rehearsal of that plan, and is never lost.
spec fn accounts_for_the_promises(before: Season, move: Move, after: Season) -> Bool {
  every act: Act {
    every choice: Choice {
      every who: Performer {
        after.has_promised(who, act, choice)
          == (before.has_promised(who, act, choice)
            or (move == :spend(:rehearsal(act, choice))
              and would_promise(before, who, act, choice)))
      }
    }
  }
}

// An act's rehearsed plan is set by its first rehearsal, for good.
spec fn keeps_each_rehearsed_plan(before: Season, move: Move, after: Season) -> Bool {
  every act: Act {
    every choice: Choice {
      (after.rehearsal(act)?.choice == choice)
        == (before.rehearsal(act)?.choice == choice or move == :spend(:rehearsal(act, choice)))
    }
  }
}

// A rehearsal takes one heart for each new promise, and nothing else from anyone.
spec fn takes_just_the_hearts(before: Season, act: Act, choice: Choice, after: Season) -> Bool {
  every who: Performer {
    spec is_new = after.has_promised(who, act, choice) and not before.has_promised(who, act, choice)
    after.troupe.hearts(who) == before.troupe.hearts(who) - (if is_new { 1 } else { 0 })
      and after.troupe.trust(who) == before.troupe.trust(who)
      and every other: Performer {
        after.troupe.bond(who, other) == before.troupe.bond(who, other)
      }
  }
}

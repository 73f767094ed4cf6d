// Which moves are allowed in each part of a season.
part of season

pub fn Season.allows(self, move: Move) -> Bool {
  claim if @phase is :deciding { result == is_open_to_you(self, move) }
  claim if @phase is :asked(_) { result == (move is :consent | :refuse) }
  claim if @phase is :settled { result == (move == :carry_on) }
  claim if @phase is :evening {
    result == (move is :spend(evening) and is_open_tonight(self, evening))
  }

  claim if @phase is :handover {
    result == (move is :give(power, _) and @powers.is_yours(power))
  }

  claim if @phase is :farewell { result == (move is :part_with(_)) }
  claim if @phase is :finale(_) { result == (move == :carry_on) }
  claim if @phase is :over { not result }

  match move {
    :order(choice) => @can_back(choice) and @menu().has(choice)
    :advise(choice) => @can_back(choice) and not @menu().has(choice)
    :plead(choice) => @can_back(choice) and not @fond_holders(choice).is_empty()
    :keep_quiet => @phase == :deciding
    :consent | :refuse => @phase is :asked(_)
    :carry_on => @phase is :settled | :finale(_)
    :spend(evening) => @phase == :evening and @can_spend(evening)
    :give(power, _) => @phase is :handover and @powers.is_yours(power)
    :part_with(_) => @phase == :farewell
  }
}

// What you may do about the dilemma at hand.
spec fn is_open_to_you(season: Season, move: Move) -> Bool {
  (:order(choice) | :advise(choice) | :plead(choice)) = move else return move == :keep_quiet
  spec plan = season.script[season.meetings.size].plan(choice)
  season.fortunes.cash + plan.outcome.effect.cash >= 0 and match move {
    :order(_) => season.powers.holder(plan.lead) == :ringmaster
    :advise(_) => season.powers.holder(plan.lead) is :performer(_)
    else => any who: Performer {
      has_a_say(who, plan, season.powers) and season.troupe.hearts(who) > 0
    }
  }
}

fn Season.can_back(self, choice: Choice) -> Bool {
  @phase == :deciding and @meeting(:quiet).is_affordable(choice)
}

// Those who would hear a plea for this plan, which takes a heart for you.
pub fn Season.fond_holders(self, choice: Choice) -> List<Performer> {
  @meeting(:quiet).holders(choice).filter(who => @troupe.hearts(who) > 0)
}

// How you may spend an evening.
spec fn is_open_tonight(season: Season, evening: Evening) -> Bool {
  match evening {
    :visit(_) => true
    :supper(one, other) => one != other
    :rehearsal(act, choice) => season.edition != :first
      and season.edition != :second
      and (season.rehearsal(act) is none or season.rehearsal(act)?.choice == choice)
      and any who: Performer { would_promise(season, who, act, choice) }
  }
}

fn Season.can_spend(self, evening: Evening) -> Bool {
  claim result == is_open_tonight(self, evening)

  match evening {
    :visit(_) => true
    :supper(one, other) => one != other
    :rehearsal(act, choice) =>
      @edition.has_rehearsals() and @obstacle_to_rehearsal(act, choice) is none
  }
}

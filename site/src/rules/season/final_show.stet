// The final show's four acts, and the promises that are made for them on the tour.
part of season

// An act of the final show, as this season will play it.
pub fn Season.act(self, act: Act) -> read Dilemma { @script[act_position(act)] }

// An act's meeting, once it has been played.
pub fn Season.played(self, act: Act) -> read Meeting? { @meetings.get(act_position(act)) }

// The act that's in the ring, which is the latest to have been played.
pub fn Season.current_act(self) -> Act? {
  claim (result is not none) == (@phase is :finale(_))
  claim if result is some(act) { @played(act) == @meetings.last() }

  if @phase is :finale(_) { act_at(@meetings.size - 1) } else { none }
}

// The meeting that an act would have, if it were played now.
pub fn Season.act_meeting(self, act: Act, stance: Stance) -> Meeting {
  claim result.dilemma == @act(act)
    and result.rehearsal == @rehearsal(act)
    and opens_with(result, stance)
  claim result.powers == @powers and result.troupe == @troupe and result.fortunes == @fortunes
  claim if @meetings.size == act_position(act) { result == @meeting(stance) }

  @meeting_at(act_position(act), stance)
}

pub fn Season.rehearsal(self, act: Act) -> Rehearsal? { @rehearsals[Int(act)] }

pub fn Season.has_promised(self, who: Performer, act: Act, choice: Choice) -> Bool {
  @rehearsal(act) is some(rehearsal) and rehearsal.has_promise(who, choice)
}

spec fn would_promise(season: Season, who: Performer, act: Act, choice: Choice) -> Bool {
  has_a_say(who, season.act(act).plan(choice), season.powers)
    and season.troupe.hearts(who) >= 1
    and not season.has_promised(who, act, choice)
}

// Those who would promise this plan, if it were rehearsed now.
pub fn Season.promisers(self, act: Act, choice: Choice) -> List<Performer> {
  claim every who: Performer { result.has(who) == would_promise(self, who, act, choice) }

  holders = holders_of(@act(act).plan(choice), @powers)
  holders.filter(who => @troupe.hearts(who) > 0 and not @has_promised(who, act, choice))
}

// Why a plan can't be rehearsed, in an edition that has rehearsals.
pub type RehearsalObstacle = another_plan | no_holders | no_promisers

pub fn Season.obstacle_to_rehearsal(self, act: Act, choice: Choice) -> RehearsalObstacle? {
  if @rehearsal(act) is some(rehearsal) and rehearsal.choice != choice { return :another_plan }
  if not @promisers(act, choice).is_empty() { return none }
  if holders_of(@act(act).plan(choice), @powers).is_empty() { :no_holders } else { :no_promisers }
}

fn Season.rehearse(edit self, act: Act, choice: Choice) {
  proved require @phase is :evening and @can_spend(:rehearsal(act, choice))

  makers = @promisers(act, choice)
  var rehearsal = @rehearsal(act) else Rehearsal { choice }
  rehearsal.add_promises(makers, @town())
  @rehearsals[Int(act)] = rehearsal
  @troupe = after_promises(@troupe, makers)
}

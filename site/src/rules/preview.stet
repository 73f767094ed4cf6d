// What an evening, a gift or a last word would do to feelings and forecasts, before it's confirmed.
import ./cast { Performer }
import ./dilemma { Act, Choice }
import ./feelings { after_gift, after_promises, after_supper, after_visit }
import ./leaning { Leaning, foretells, leaning }
import ./meeting { Meeting, Stance }
import ./programme { Forecast, Programme }
import ./season { Gift, Move, Season }
import ./troupe { Change }

pub data Preview { before: Programme, after: Programme, gift: Gift? = none }

// `was` is none for an heir who had no say in the plan before.
pub data Revision { was: Forecast?, now: Forecast }

// An evening or a gift is really played, on a copy, so that a preview can't differ from its move.
pub fn preview_of(season: Season, move: Move) -> Preview? {
  claim (result is not none) == season.allows(move)
  claim if result is some(preview) {
    spec after = preview.after.season
    preview.before == Programme { season } and match move {
      :spend(:visit(who)) =>
        after.powers == season.powers and after.troupe == after_visit(season.troupe, who)
      :spend(:supper(one, other)) =>
        after.powers == season.powers and after.troupe == after_supper(season.troupe, one, other)
      :spend(:rehearsal(act, choice)) => after.powers == season.powers
        and after.troupe == after_promises(season.troupe, season.promisers(act, choice))
        and every who: Performer {
          if season.promisers(act, choice).has(who) { after.has_promised(who, act, choice) }
        }
      :give(power, heir) => after.troupe == after_gift(season.troupe, power, heir)
        and after.powers.holder(power) == :performer(heir)
        and preview.gift == Gift { power, heir }
      :part_with(aim) => preview.after == Programme { season, last_word: aim }
      else => true
    }
  }

  before = Programme { season }
  if not season.allows(move) { return none }
  if move is :part_with(aim) {
    return Preview { before, after: Programme { season, last_word: aim } }
  }

  var after = copy season
  after.play(move) catch _ { panic("the move is allowed") }
  gift = if move is :give(power, heir) { some(Gift { power, heir }) } else { none }
  Preview { before, after: Programme { season: after }, gift }
}

pub fn Preview.changes(self) -> List<Change> {
  @after.season.troupe.changes_since(@before.season.troupe)
}

// A forecast is shown if it would change, or if it's the heir's on a plan that needs the gift.
pub fn Preview.revision(self, act: Act, choice: Choice, who: Performer) -> Revision? {
  spec earlier = @before.forecast(act, choice, who)
  spec later = @after.forecast(act, choice, who)
  claim if result is some(revision) { revision.was == earlier and later == revision.now }
  claim (result is not none)
    == (later is not none
      and (later != earlier
        or (@gift is some(gift)
          and gift.heir == who
          and @after.season.act(act).plan(choice).requires(gift.power))))

  was = @before.forecast(act, choice, who)
  now = try @after.forecast(act, choice, who)
  plan = @after.season.act(act).plan(choice)
  is_inherited = @gift is some(gift) and gift.heir == who and plan.requires(gift.power)
  if was != now or is_inherited { Revision { was, now } } else { none }
}

// The heir's forecast on a plan of the next crisis, if that plan needs the gift.
pub fn Preview.heirs_leaning(self, choice: Choice) -> Leaning? {
  claim if @gift is some(gift)
      and @after.season.crisis_meeting() is some(crisis)
      and crisis.plan(choice).requires(gift.power) {
    result is some(lean) and every stance: Stance {
      foretells(lean, Meeting { ..crisis, stance }, gift.heir, choice)
    }
  } else {
    result is none
  }

  (gift, crisis) = (try @gift, try @after.season.crisis_meeting())
  if crisis.plan(choice).requires(gift.power) { leaning(crisis, gift.heir, choice) } else { none }
}

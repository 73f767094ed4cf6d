// The night's takings, and the choice of how to spend the evening.
import widgets/tabs
import ../art/campfire { Campfire }
import ../art/faces { Portrait }
import ../rules/cast { Performer }
import ../rules/night { night_effect, overload, takings, wages }
import ../rules/season { Evening, Season }
import ./foresight { Foresight }
import ./parts { Heading, MoveButton, names_of }
import ./gauges { Effects }
import ./rehearsing { NothingToRehearse, Rehearsing }

table Pastime | label: Str {
  hosting     | "Visit or supper"
  rehearsing  | "Rehearsal"
}

pub view Fireside(season: Season, place: Str) {
  var pastime = Pastime.hosting

  <Heading kicker={place} title="After the show"/>
  <Takings season={season}/>
  if season.edition.has_rehearsals() {
    <NothingToRehearse season={season}/>
    <tabs.Tabs
      id="evening"
      aria-label="The evening"
      items={Pastime.all}
      selected={@pastime}
      on.select={@pastime = value}
    >
      view label(item) { {item.label} }
    </tabs.Tabs>
    <tabs.Panel id="evening">
      match @pastime {
        :hosting => <Hosting season={season}/>
        :rehearsing => <Rehearsing season={season}/>
      }
    </tabs.Panel>
  } else {
    <Hosting season={season}/>
  }
}

view Hosting(season: Season) {
  var guests: List<Performer> = []

  live evening: Evening? = match @guests {
    [who] => :visit(who)
    [one, other] => :supper(one, other)
    else => none
  }

  // There are two stools, so a third guest takes the place of the first.
  fn toggle(who: Performer) {
    if @guests.has(who) { return @guests.retain(guest => guest != who) }
    @guests.push(who)
    if @guests.size > 2 { _ = @guests.remove(0) }
  }

  <p class="prose">
    "The lamps are out, and there are two spare stools by your fire. Ask one performer over, to win their trust and a heart. Or ask two, and let them get to like each other."
  </p>
  <Campfire guests={@guests}/>
  <div class="picker people" role="group" aria-label="Guests">
    for who in Performer.all {
      <button aria-pressed={@guests.has(who)} on.click={toggle(who)}>
        <Portrait who={:performer(who)} mood={if @guests.has(who) { :glad } else { :calm }}/>
        {who.label}
      </button>
    }
  </div>
  <div class="preview" role="status">
    if @evening is some(evening) {
      <Foresight season={season} move={:spend(evening)}>
        view remark(preview) {
          if preview.changes().is_empty() {
            <p class="aside">"They couldn't be any fonder than they are."</p>
          }
        }
      </Foresight>
    }
  </div>
  <footer class="actions">
    if @evening is some(evening) {
      <MoveButton move={:spend(evening)} class="primary">
        "Spend the evening with {names_of(@guests)}"
      </MoveButton>
    } else {
      <button class="primary" disabled>"Choose one or two guests"</button>
    }
  </footer>
}

view Takings(season: Season) {
  before = season.meetings.last()?.fortunes_after() else return
  overworked = Performer.all.filter(who => overload(season.powers, who) > 0)

  <div class="notice takings">
    <p>
      "With a renown of {before.renown}, the house paid {takings(before.renown)}. Wages came to {wages}."
      if not overworked.is_empty() { " Everyone feels the strain on {names_of(overworked)}." }
    </p>
    <Effects effect={before.change_from(night_effect(before.renown, season.powers))}/>
  </div>
}

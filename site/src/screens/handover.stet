// Giving a power away, which is the only way out of town.
import ../art/balloons { Token }
import ../art/faces { Portrait }
import ../rules/cast { Performer, Power }
import ../rules/night { fair_load }
import ../rules/schedule { town_count }
import ../rules/season { Gift, Season }
import ../spotlight
import ../story/evenings { tell_latest, title_of }
import ../story/towns { Town }
import ../story/voices { thanks }
import ./foresight { Foresight }
import ./parts { Heading, MoveButton, in_words }

pub view Handover(season: Season, place: Str) {
  var power: Power? = none
  var heir: Performer? = none

  if season.evenings.last() is some(evening) {
    <Heading kicker={place} title={title_of(evening)}/>
    <p class="prose">{tell_latest(season.evenings)}</p>
  }
  <h2>"Let one go"</h2>
  <RoadAhead season={season}/>
  <h3 class="divider">"Which power?"</h3>
  <div class="picker powers" role="group" aria-label="Your powers">
    for yours in season.powers.held_by(:ringmaster) {
      <button
        aria-label={yours.label}
        aria-pressed={@power == yours}
        on.click={
          @power = yours
          spotlight.shine(:on_power(yours))
        }
      >
        <Token power={yours}/>
        {yours.label}
      </button>
    }
  </div>
  <h3 class="divider">"To whom?"</h3>
  <div class="picker people" role="group" aria-label="Heirs">
    for who in Performer.all {
      <button aria-label={who.label} aria-pressed={@heir == who} on.click={@heir = who}>
        <Portrait who={:performer(who)} mood={if @heir == who { :glad } else { :calm }}/>
        {who.label}
        if season.powers.is_yours(who.wish) { <small>"wants {who.wish.label}"</small> }
      </button>
    }
  </div>
  <div class="preview" role="status">
    if @power is some(power) {
      <p class="aside">"Whoever has {power.title} decides {power.scope}."</p>
      if @heir is some(heir) {
        <Foresight season={season} move={:give(power, heir)}>
          view remark(_) { <Strain season={season} heir={heir}/> }
        </Foresight>
      }
    }
  </div>
  <footer class="actions">
    <p class="aside">"A gift can never be taken back."</p>
    if @power is some(power) and @heir is some(heir) {
      <MoveButton move={:give(power, heir)} class="primary">
        "Give {power.title} to {heir.label}"
      </MoveButton>
    } else {
      <button class="primary" disabled>"Choose a power and an heir"</button>
    }
  </footer>
}

view RoadAhead(season: Season) {
  live town = season.town() + 1

  <div class="notice ahead">
    if Town.all.get(@town) is some(next) {
      <p><b>"Next is {next.label}. "</b>"{next.rumour} The best plan needs:"</p>
      best = season.crisis(@town).plan(:first)
      <p class="tokens">
        for power in best.needs() {
          <span><Token power={power}/>" {power.label}"</span>
        }
        <small>"Its aims are {in_words(best.aims.map(aim => aim.name))}."</small>
      </p>
    } else {
      <p><b>"Next is the final show. "</b>"It will call on every power, and you'll have none."</p>
    }
  </div>
}

view Strain(season: Season, heir: Performer) {
  is_last_town = season.town() + 1 == town_count

  if season.powers.held_by(:performer(heir)).size >= fair_load and not is_last_town {
    <p class="aside strain">
      "{heir.label} has enough to carry. One more will cost 1 Spirits in each town that's left."
    </p>
  }
}

// The heir's first words, which open the next town.
pub view Thanks(gift: Gift) {
  <div class="notice thanks">
    <Portrait who={:performer(gift.heir)} mood={:glad}/>
    <p>
      <b>"{gift.heir.label} has {gift.power.title} now. "</b>
      <q>{thanks(gift.heir, gift.heir.wish == gift.power)}</q>
    </p>
  </div>
}

// What you know about the troupe and the final show, in four tabs under the stage.
import icons { Icon }
import widgets/tabs
import ../art/balloons { Token }
import ../art/faces { Portrait }
import ../game
import ../rules/cast { Performer }
import ../rules/season { Season }
import ../rules/troupe { max_trust }
import ./bonds { Bonds }
import ./listings { Listings }
import ./logbook { Logbook }

table Note  | label: Str {
  troupe    | "Troupe"
  bonds     | "Bonds"
  logbook   | "Logbook"
  programme | "Programme"
}

pub view Notes(season: Season) {
  var open = Note.troupe

  <tabs.Tabs
    id="notes"
    aria-label="Notes"
    items={Note.all}
    selected={@open}
    on.select={@open = value}
  >
    view label(note) { {note.label} }
  </tabs.Tabs>
  <tabs.Panel id="notes">
    match @open {
      :troupe => <ul class="troupe">
        for who in Performer.all { <Profile season={season} who={who}/> }
      </ul>
      :bonds => <Bonds troupe={season.troupe}/>
      :logbook => <Logbook season={season}/>
      :programme => <Listings programme={game.programme}/>
    }
  </tabs.Panel>
}

view Profile(season: Season, who: Performer) {
  live trust = season.troupe.trust(who)
  live hearts = season.troupe.hearts(who)

  <li class="profile" data-who={who.name}>
    <Portrait who={:performer(who)}/>
    <h3>{who.label} <small>{who.act}</small></h3>
    <p class="aims">
      "Loves " <b class="loves">{who.loves.name}</b> ", likes {who.likes.name}, hates "
      <b class="hates">{who.hates.name}</b>
    </p>
    <p class="standing">
      <span class="trust" role="img" aria-label="Trust {@trust} of {max_trust}">
        "Trust"
        for pip in 0..max_trust { <i class.full={pip < @trust}></i> }
      </span>
      if @hearts > 0 {
        <span class="hearts" role="img" aria-label={@hearts.with_noun("heart", "hearts")}>
          for _ in 0..@hearts { <Icon name={icons.heart} class="heart"/> }
        </span>
      }
      for power in season.powers.held_by(:performer(who)) { <Token power={power}/> }
    </p>
  </li>
}

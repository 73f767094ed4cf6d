// The screen for whichever part of the season has been reached.
import ../game
import ../rules/schedule { town_count }
import ../rules/season { Season }
import ../story/towns { Town }
import ./curtain { Curtain }
import ./deciding { Deciding }
import ./evening { Fireside }
import ./finale { Farewell, Performance }
import ./handover { Handover, Thanks }
import ./minutes { Asked, Settled }

fn place_of(season: Season) -> Text {
  town = Town.all.get(season.town()) else return "December · The final show"
  "{town.month} · {town.label} · Town {season.town() + 1} of {town_count}"
}

pub view Story(season: Season) {
  live place = place_of(season)

  <div class="screen">
    if season.fresh_gift() is some(gift) { <Thanks gift={gift}/> }
    match season.phase {
      :deciding => <Deciding season={season} place={@place}/>
      :asked(meeting) => <Asked meeting={meeting} place={@place}/>
      :settled => if season.meetings.last() is some(meeting) {
        <Settled meeting={meeting} place={@place}/>
      }
      :evening => <Fireside season={season} place={@place}/>
      :handover => <Handover season={season} place={@place}/>
      :farewell => <Farewell programme={game.programme} place={@place}/>
      :finale(parting) => if season.meetings.last() is some(meeting) {
        <Performance meeting={meeting} parting={parting}/>
      }
      :over => <Curtain season={season}/>
    }
  </div>
}

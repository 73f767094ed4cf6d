// The ringmaster and the troupe in a row, each holding the balloons of their powers.
import ../rules/cast { Performer, Power }
import ../rules/powers { Holder, Powers }
import ./balloons { Balloon, Point, Tether }
import ./faces { Mood }
import ./figures { Figure, hand_x, hand_y }

const ground = 418

// The ringmaster's balloons keep their places, so each gift leaves a gap in the bunch.
const bunch: [(Int, Int); 8] = [
  (-6, -318), (42, -322), (-34, -276), (17, -276), (68, -278), (-12, -232), (40, -232), (70, -190),
]

fn feet(who: Holder) -> Point {
  match who {
    :ringmaster => Point { x: 78, y: ground }
    :performer(performer) => Point { x: 226 + Int(performer) * 103, y: ground }
  }
}

fn hand(who: Holder) -> Point { Point { x: feet(who).x + hand_x, y: ground + hand_y } }

fn balloon_place(power: Power, powers: Powers) -> Point {
  holder = powers.holder(power)
  rank = powers.held_by(holder).find(power) else panic("every power has a holder")
  (across, up) = match holder {
    :ringmaster => bunch[Int(power)]
    :performer(_) => (if rank % 2 == 0 { 28 } else { -14 }, -196 - rank * 27)
  }

  Point { x: feet(holder).x + across, y: ground + up }
}

pub view Ringmaster() {
  <Standing who={:ringmaster} name="You" mood={:calm}/>
}

// `moods` has one for each performer, and `lit` has the powers that are being called on. Someone
// who is `away` has left their balloons tied to a peg.
pub view Company(powers: Powers, moods: [Mood], lit: [Power], away: Performer? = none) {
  for power in Power.all {
    holder = powers.holder(power)
    is_pegged = holder is :performer(who) and away == who
    <Tether
      hand={if is_pegged { feet(holder) } else { hand(holder) }}
      at={balloon_place(power, powers)}
    />
  }
  for who in Performer.all {
    if away != who {
      <Standing who={:performer(who)} name={who.label} mood={moods[Int(who)]}/>
    }
  }
  for power in Power.all {
    <Balloon power={power} at={balloon_place(power, powers)} is_lit={lit.has(power)}/>
  }
}

view Standing(who: Holder, name: Str, mood: Mood) {
  <g class="standing" data-mood={mood.name} transform="translate({feet(who).x} {ground})">
    <ellipse rx="36" ry="6" fill="#000" opacity="0.18"/>
    <g class="figure"><Figure who={who} mood={mood}/></g>
    <text class="name" y="28">{name}</text>
  </g>
}

// Says in words what the balloons show.
pub fn describe(powers: Powers) -> Text {
  holdings = Performer.all.filter_map(who => {
    held = powers.held_by(:performer(who)).map(power => power.label)
    if held.is_empty() { none } else { some("{who.label} holds {held.join(", ")}.") }
  })

  yours = powers.held_by(:ringmaster).map(power => power.label)
  (["You hold {if yours.is_empty() { "nothing" } else { yours.join(", ") }}."] + holdings).join(" ")
}

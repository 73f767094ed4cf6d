// How the performers get on with each other, as a web and as a list.
import ../art/faces { Head }
import ../rules/cast { Performer }
import ../rules/troupe { Bond, Troupe, pairs }
import ./gauges { signed }

const seats: [(Int, Int); 6] = [(90, 32), (190, 32), (246, 112), (190, 192), (90, 192), (34, 112)]

table kind_of(bond: Bond) -> Str {
  2    => "Devoted"
  1    => "Friendly"
  -1   => "Cool"
  -2   => "Feuding"
  else => "Indifferent"
}

pub view Bonds(troupe: Troupe) {
  <div class="bonds">
    <svg viewBox="0 0 280 224" aria-hidden="true">
      for i, (one, other) in pairs() key i {
        bond = troupe.bond(one, other)
        if bond == 0 { continue }
        (from, to) = (seats[Int(one)], seats[Int(other)])
        <line
          x1={from.0}
          y1={from.1}
          x2={to.0}
          y2={to.1}
          stroke-width={bond.abs() * 3 - 1}
          class.sour={bond < 0}
        />
      }
      for who in Performer.all {
        (x, y) = seats[Int(who)]
        <g transform="translate({x} {y})" data-tip={who.label}>
          <circle r="28" fill="#cfdfdc"/>
          <g transform="translate(0 4) scale(0.8)"><Head who={:performer(who)} mood={:calm}/></g>
        </g>
      }
    </svg>
    <dl>
      for bond in [2, 1, -1, -2] {
        couples = pairs().filter(((one, other)) => troupe.bond(one, other) == bond)
        if couples.is_empty() { continue }
        <dt class.sour={bond < 0}>"{kind_of(bond)} ({signed(bond)})"</dt>
        <dd>{couples.map(((one, other)) => "{one.label} and {other.label}").join(", ")}</dd>
      }
    </dl>
  </div>
}

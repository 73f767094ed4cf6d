// How the performers feel about you, and about each other.
import ./cast { Performer }

pub const max_trust = 5
pub const max_hearts = 3
pub const max_bond = 2

pub type Trust = Int where 0 <= it <= max_trust
pub type Hearts = Int where 0 <= it <= max_hearts

// A bond runs from a feud, at -2, to devotion, at 2.
pub type Bond = Int where -max_bond <= it <= max_bond

pub type Troupe {
  trusts: [Trust; 6] = [1; 6],
  hearts: [Hearts; 6] = [0; 6],
  bonds: [Bond; 36] = [0; 36],
}

const old_bonds: List<(Performer, Performer, Bond)> = [
  (:zofia, :renata, -2),
  (:zofia, :bruno, 1),
  (:zofia, :kit, 1),
  (:bruno, :pim, 2),
  (:bruno, :kit, -1),
  (:odile, :pim, -1),
  (:odile, :renata, 1),
  (:renata, :kit, -1),
]

pub fn Troupe.new() -> Troupe {
  var troupe = Troupe {}
  for (one, other, bond) in old_bonds { troupe.shift_bond(one, other, bond) }
  troupe
}

// Both orders of a pair share one slot, so a bond is always mutual.
fn bond_slot(one: Performer, other: Performer) -> Int {
  min(Int(one), Int(other)) * 6 + max(Int(one), Int(other))
}

pub fn Troupe.trust(self, who: Performer) -> Trust { @trusts[Int(who)] }

pub fn Troupe.hearts(self, who: Performer) -> Hearts { @hearts[Int(who)] }

pub fn Troupe.bond(self, one: Performer, other: Performer) -> Bond {
  if one == other { 0 } else { @bonds[bond_slot(one, other)] }
}

pub fn Troupe.shift_trust(edit self, who: Performer, by: Int) {
  @trusts[Int(who)] = (@trust(who) + by).clamp(0, max_trust)
}

pub fn Troupe.shift_hearts(edit self, who: Performer, by: Int) {
  @hearts[Int(who)] = (@hearts(who) + by).clamp(0, max_hearts)
}

pub fn Troupe.shift_bond(edit self, one: Performer, other: Performer, by: Int) {
  @bonds[bond_slot(one, other)] = (@bond(one, other) + by).clamp(-max_bond, max_bond)
}

// Every pair of performers, once each.
pub fn pairs() -> List<(Performer, Performer)> {
  Performer.all.flat_map(
    one => Performer.all.filter(other => Int(one) < Int(other)).map(other => (one, other))
  )
}

pub type Change = trust(Performer, Int) | hearts(Performer, Int) | bond(Performer, Performer, Int)

pub fn Troupe.changes_since(self, before: Troupe) -> List<Change> {
  var changes = List<Change>()
  for who in Performer.all {
    trust = @trust(who) - before.trust(who)
    if trust != 0 { changes.push(:trust(who, trust)) }
    hearts = @hearts(who) - before.hearts(who)
    if hearts != 0 { changes.push(:hearts(who, hearts)) }
  }

  for (one, other) in pairs() {
    bond = @bond(one, other) - before.bond(one, other)
    if bond != 0 { changes.push(:bond(one, other, bond)) }
  }

  changes
}

pub proof fn bonds_are_mutual(troupe: Troupe, one: Performer, other: Performer) {
  claim troupe.bond(one, other) == troupe.bond(other, one)
}

test "feelings stop at their limits, and a change to one bond leaves the others alone" {
  var troupe = Troupe()
  troupe.shift_trust(:pim, 9)
  troupe.shift_hearts(:pim, -1)
  troupe.shift_bond(:renata, :zofia, 1)
  expect troupe.trust(:pim) == 5 and troupe.hearts(:pim) == 0
  changed = pairs().filter(((one, other)) => troupe.bond(one, other) != Troupe().bond(one, other))
  expect changed == [(Performer.zofia, Performer.renata)]
  expect troupe.bond(:zofia, :renata) == -1
  expect pairs().size == 15
}

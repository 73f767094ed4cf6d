// The eight towns of the tour, in order.
import ../rules/dilemma { Dilemma }
import ./crises

pub table Town | label: Str        | month: Str  | rumour: Str {
  tumbling     | "Little Tumbling" | "April"     | "A queue is already forming."
  ferrymead    | "Ferrymead"       | "May"       | "It has rained there for nine days."
  cinderby     | "Cinderby"        | "June"      | "No smoke has been seen from its chimneys."
  saltmarket   | "Saltmarket"      | "July"      | "The gulls are all flying inland."
  harrow       | "Harrow St Anne"  | "August"    | "Somebody else's wagon tracks lead there."
  morrow       | "Castle Morrow"   | "September" | "The Duchess is said to collect things."
  owlpen       | "Owlpen"          | "October"   | "The woods are as dry as tinder."
  lantern      | "High Lantern"    | "November"  | "The mountain has put its hat on."
}

pub fn Town.crisis(self) -> Dilemma {
  match self {
    :tumbling => crises.queue
    :ferrymead => crises.flood
    :cinderby => crises.strike
    :saltmarket => crises.gale
    :harrow => crises.rival
    :morrow => crises.duchess
    :owlpen => crises.fire
    :lantern => crises.pass
  }
}

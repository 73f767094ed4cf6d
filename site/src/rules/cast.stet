// The six performers, what they care about, and the eight powers that they may come to hold.

pub table Aim | label: Str {
  daring      | "Daring"
  caution     | "Caution"
  thrift      | "Thrift"
  generosity  | "Generosity"
  tradition   | "Tradition"
  novelty     | "Novelty"
}

pub table Power | label: Str  | title: Str                | scope: Str {
  hiring        | "Hiring"    | "the hiring"              | "who joins, and who goes"
  route         | "Route"     | "the route"               | "where the wagons go next"
  purse         | "Purse"     | "the purse"               | "what is spent, and on whom"
  safety        | "Safety"    | "the last word on safety" | "what is too dangerous"
  bill          | "Bill"      | "the bill"                | "who performs what, and when"
  tent          | "Tent"      | "the tent"                | "the canvas, poles and rigging"
  animals       | "Animals"   | "the animals"             | "the horses, the goose and the elephant"
  megaphone     | "Megaphone" | "the megaphone"           | "what the circus tells the world"
}

// Each wish is shared by two performers, so granting one always disappoints somebody.
pub table Performer | label: Str | act: Str           | loves: Aim  | likes: Aim  | hates: Aim  | wish: Power {
  zofia             | "Zofia"    | "trapeze flyer"    | :daring     | :novelty    | :caution    | :bill
  bruno             | "Bruno"    | "strongman"        | :caution    | :generosity | :daring     | :safety
  odile             | "Odile"    | "fortune teller"   | :thrift     | :caution    | :generosity | :purse
  pim               | "Pim"      | "clown"            | :generosity | :tradition  | :thrift     | :purse
  renata            | "Renata"   | "bareback rider"   | :tradition  | :daring     | :novelty    | :bill
  kit               | "Kit"      | "human cannonball" | :novelty    | :thrift     | :tradition  | :safety
}

// Where each dilemma comes in a season. A position is a place in its script, or in its meetings.
import ./dilemma { Act, Dilemma }

pub const town_count = 8
pub const dilemmas_per_town = 2
pub const tour_length = town_count * dilemmas_per_town
pub const act_count = 4

// The tour's dilemmas in order, and then the acts of the final show.
pub type Script = List<Dilemma> where it.size == tour_length + act_count

// A town's crisis is the last of its dilemmas. Towns are counted from 0.
pub fn crisis_position(town: Int) -> Int { (town + 1) * dilemmas_per_town - 1 }

pub fn act_position(act: Act) -> Int {
  claim result == 16 + Int(act)

  tour_length + Int(act)
}

// Returns none for a position on the tour.
pub fn act_at(position: Int) -> Act? {
  claim every act: Act { (result == act) == (position == act_position(act)) }

  Act.all.get(position - tour_length)
}

expect crisis_position(0) == 1 and crisis_position(7) == 15

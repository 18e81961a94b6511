// A plumber's call at the counter.
import ../catalogue { Fitting }

pub type Quantity = Int where it >= 1

// How the picker will handle one line of a list.
pub type Pick = right | wrong_bin | one_too_many

pub type Need {
  pub quantity: Quantity,
  pub is_essential: Bool = true,
  internal pick: Pick = :right,
}

pub fn Need.new(quantity: Quantity, is_essential: Bool = true) -> Need {
  Need { quantity, is_essential }
}

pub data Visit { plumber: Text, job: Text, list: Map<Fitting, Need> }

// `missing` is what the shelves couldn't supply: the extras that a buyer did without, or the
// essentials that a plumber walked away for.
pub type Outcome { pub is_sold: Bool, pub pence: Int, internal missing: List<Fitting> }

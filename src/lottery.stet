// The one draw that breaks every club's ties. Anyone who has the seed can repeat it.
import sha256
import ./names

pub type Lottery {
  pub readonly seed: Text,
  pub readonly order: List<Size>,      // the applicants, as they were drawn
  pub readonly positions: List<Size>,  // where each applicant is in that order
}
  // Everyone is drawn, and just once.
  claim @positions.size == @order.size
  claim every applicant, position in @positions { @order.get(position) == applicant }
  claim every position, applicant in @order { @positions.get(applicant) == position }

// A child's ticket, and then their name, so that not even two equal tickets would leave anything to
// the order of the file.
pub fn lot(seed: Str, name: Str) -> ([u8; 32], Text) {
  key = names.key(name)
  (sha256.sha256("{seed}:{key}"), key)
}

pub fn draw(seed: Str, entrants: [Text]) -> Lottery {
  claim result.seed == seed and result.positions.size == entrants.size

  // Which of two children is drawn first depends on nothing but the seed and their own names.
  claim every one in 0..entrants.size {
    every other in 0..entrants.size {
      if lot(seed, entrants[one]) < lot(seed, entrants[other]) {
        result.positions[one] < result.positions[other]
      }
    }
  }

  lots = entrants.map(name => lot(seed, name))
  var order: List<Size> = List.filled_by(lots.size, applicant => applicant)
  order.sort_by(applicant => lots[applicant])
  var positions: List<Size> = List.filled(order.size, 0)
  for position, applicant in order { positions[applicant] = position }

  // Each child's position leads back to them in the sorted order, so a lower lot comes earlier.
  prove every applicant, position in positions { order.get(position) == applicant }
  prove every one in 0..lots.size {
    every other in 0..lots.size {
      if lots[one] < lots[other] { positions[one] < positions[other] }
    }
  }

  Lottery { seed, order, positions }
}

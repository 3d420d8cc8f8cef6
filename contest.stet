// Chooses among the repairs that the hints led to.
import ./repair { Repair }

must not panic

// How much confidence a repair overrules: the total for the bytes that it changes.
pub fn overruled(repair: Repair, confidence: [u8; 256]) -> Int {
  repair.positions().sum(position => Int(confidence[position]))
}

// The first of the cheapest repairs so far, and whether a different one cost the same.
pub type Contest {
  pub readonly leader: Repair?,
  pub readonly cost: Int,
  pub readonly is_tied: Bool,
}

pub fn Contest.new() -> Contest { Contest { leader: none, cost: 0, is_tied: false } }

pub fn Contest.enter(edit self, repair: Repair, confidence: [u8; 256]) {
  cost = overruled(repair, confidence)
  if @leader is none or cost < @cost {
    self = Contest { leader: repair, cost, is_tied: false }
  } else if cost == @cost and @leader != some(repair) {
    @is_tied = true
  }
}

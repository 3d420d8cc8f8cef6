// Chooses among the repairs that the hints led to.
import ./repair { Repair }

must not panic

// How much confidence a repair overrules: the total for the bytes that it changes.
pub fn overruled(repair: Repair, confidence: [u8; 256]) -> Int {
  repair.positions().sum(position => Int(confidence[position]))
}

// The first of the cheapest repairs so far, and whether a different one cost the same.
pub type Contest {
  pub readonly leader: Repair?,
  pub readonly cost: Int,
  pub readonly is_tied: Bool,
}

pub fn Contest.new() -> Contest { Contest { leader: none, cost: 0, is_tied: false } }

// It's what `before` becomes, once a repair of this cost has been entered.
pub spec fn Contest.follows(self, before: Contest, repair: Repair, cost: Int) -> Bool {
  if before.leader is none or cost < before.cost {
    return @leader == some(repair) and @cost == cost and not @is_tied
  }

  @leader == before.leader
    and @cost == before.cost
    and @is_tied == (before.is_tied or (cost == before.cost and before.leader != some(repair)))
}

pub fn Contest.enter(edit self, repair: Repair, confidence: [u8; 256]) {
  claim @follows(old self, repair, overruled(repair, confidence))

  cost = overruled(repair, confidence)
  if @leader is none or cost < @cost {
    self = Contest { leader: repair, cost, is_tied: false }
  } else if cost == @cost and @leader != some(repair) {
    @is_tied = true
  }
}

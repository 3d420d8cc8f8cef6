// A repair lists its changes, where the model compares two blocks position by position.
import ../model { Received }
import ../repair { Repair }
import ./distance { errors_before }

// The repair's first `count` changes are just those before the position `end`.
spec fn splits_at(repair: Repair, count: Int, end: Int) -> Bool {
  0 <= count <= repair.positions().size
    and every i, position in repair.positions() { (i < count) == (position < end) }
}

pub spec fn errors_among(positions: [u8], received: Received) -> Int {
  positions.count(position => not (received.is_blank.get(position) else false))
}

pub proof fn counts_errors(repair: Repair, received: Received, count: Int, end: Int) {
  require splits_at(repair, count, end), 0 <= end <= received.bytes.size
  decreases end
  claim errors_among(repair.positions()[..count], received)
    == errors_before(received, repair.applied_to(received.bytes), end)

  if end > 0 {
    is_changed = count > 0 and repair.positions()[count - 1] == end - 1
    counts_errors(repair, received, count - Int(is_changed), end - 1)
    prove is_changed == (repair.flips_at(end - 1) != 0)
  }
}

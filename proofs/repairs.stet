// A repair lists its changes, where the model compares two blocks position by position.
import ../contest { overruled }
import ../model { Hinted, Received, term }
import ../repair { Repair }
import ./distance { errors_before }

// The repair's first `count` changes are just those before the position `end`.
spec fn splits_at(repair: Repair, count: Int, end: Int) -> Bool {
  0 <= count <= repair.positions().size
    and every i, position in repair.positions() { (i < count) == (position < end) }
}

proof fn change_is_error(repair: Repair, received: Received, count: Int, end: Int) {
  require splits_at(repair, count, end), 0 < end <= received.bytes.size

  spec is_changed = count > 0 and repair.positions()[count - 1] == end - 1
  claim received.is_error(repair.applied_to(received.bytes), end - 1)
    == (is_changed and not received.is_blank[end - 1])

  prove is_changed == (repair.flips_at(end - 1) != 0)
}

pub spec fn errors_among(positions: [u8], received: Received) -> Int {
  positions.count(position => not (received.is_blank.get(position) else false))
}

pub proof fn counts_errors(repair: Repair, received: Received, count: Int, end: Int) {
  require splits_at(repair, count, end), 0 <= end <= received.bytes.size
  decreases end
  claim errors_among(repair.positions()[..count], received)
    == errors_before(received, repair.applied_to(received.bytes), end)

  if end > 0 {
    is_changed = count > 0 and repair.positions()[count - 1] == end - 1
    counts_errors(repair, received, count - Int(is_changed), end - 1)
    change_is_error(repair, received, count, end)
  }
}

// The stakes are the confidences, but for nothing at a declared blank.
pub spec fn are_stakes(stakes: [u8; 256], hinted: Hinted, end: Int) -> Bool {
  every at in 0..min(end, hinted.confidence.size) {
    stakes[at] == if hinted.received.is_blank[at] { 0 } else { hinted.confidence[at] }
  }
}

pub spec fn overruled_before(hinted: Hinted, block: [u8], end: Int) -> Int {
  claim result == range_list(0, end).sum(at => if hinted.received.is_error(block, at) {
    Int(term(hinted.confidence, at))
  } else {
    0
  })

  if end <= 0 { return 0 }
  overruled_before(hinted, block, end - 1)
    + if hinted.received.is_error(block, end - 1) {
      Int(term(hinted.confidence, end - 1))
    } else {
      0
    }
}

proof fn adds_stakes(repair: Repair, hinted: Hinted, stakes: [u8; 256], count: Int, end: Int) {
  require splits_at(repair, count, end),
    0 <= end <= hinted.confidence.size,
    are_stakes(stakes, hinted, 255)
  decreases end
  claim repair.positions()[..count].sum(position => Int(stakes[position]))
    == overruled_before(hinted, repair.applied_to(hinted.received.bytes), end)

  if end > 0 {
    is_changed = count > 0 and repair.positions()[count - 1] == end - 1
    adds_stakes(repair, hinted, stakes, count - Int(is_changed), end - 1)
    change_is_error(repair, hinted.received, count, end)
  }
}

pub proof fn score_is_right(repair: Repair, hinted: Hinted, stakes: [u8; 256]) {
  require repair.fits(hinted.confidence.size), are_stakes(stakes, hinted, 255)
  claim overruled(repair, stakes) == hinted.overruled_by(repair.applied_to(hinted.received.bytes))

  adds_stakes(repair, hinted, stakes, repair.positions().size, hinted.confidence.size)
}

// A run of damage is shared evenly among a frame's blocks.
import ../model { Framed, block_of, is_declared }
import ./distance { blanks_before, errors_before }
import ./layout { place, share_size }

// Every byte outside the run arrived as it was sent.
pub spec fn is_only_damage(sent: [u8], arrived: [u8], start: Int, end: Int) -> Bool {
  sent.size == arrived.size
    and every at in 0..sent.size { start <= at < end or sent[at] == arrived[at] }
}

// The blanks are the whole run, and nothing else.
pub spec fn are_just(blanks: [u16], start: Int, end: Int) -> Bool {
  (every blank in blanks { start <= blank < end }) and every at in start..end {
    any blank in blanks { blank == at }
  }
}

proof fn damage_is_confined(received: model.Received, block: [u8], from: Int, to: Int, end: Int) {
  require 0 <= from <= to, 0 <= end <= received.bytes.size
  require every at in 0..end {
    from <= at < to or not (received.is_blank[at] or received.is_error(block, at))
  }

  decreases end
  claim errors_before(received, block, end) + blanks_before(received, end)
    <= max(0, min(end, to) - from)

  if end > 0 { damage_is_confined(received, block, from, to, end - 1) }
}

// A run of `rounds` times the depth has no more than `rounds` bytes of any one block.
proof fn block_is_in_reach(
  framed: Framed,
  sent: [u8],
  start: Int,
  end: Int,
  rounds: Int,
  index: Int,
) {
  require framed.is_well_formed(), 0 <= index < framed.depth, rounds >= 0
  require 0 <= start <= end <= start + framed.depth * rounds,
    is_only_damage(sent, framed.bytes, start, end)
  require (framed.blanks == [] and 2 * rounds <= framed.check_size)
    or (are_just(framed.blanks, start, end) and rounds <= framed.check_size)
  require model.is_valid_frame(sent, framed.depth, framed.check_size)
  claim framed.received(index).reaches(block_of(sent, framed.depth, index), 0)

  depth = framed.depth
  received = framed.received(index)
  block = block_of(sent, depth, index)
  from = share_size(start, depth, index)
  layout.block_is_strided(sent, depth, index)
  layout.block_is_strided(framed.bytes, depth, index)
  layout.whole_rounds(start, depth, index, rounds)
  prove every at in 0..block.size {
    (from <= at < from + rounds or not (received.is_blank[at] or received.is_error(block, at)))
      and (framed.blanks == [] or not received.is_error(block, at))
  } by {
    layout.place_is_inside(start, depth, index, at)
    layout.place_is_inside(start + depth * rounds, depth, index, at)
    prove is_declared(framed.blanks, depth, index, at)
      == any blank in framed.blanks { blank == place(depth, index, at) }
  }

  damage_is_confined(received, block, from, from + rounds, block.size)
  prove if framed.blanks == [] {
    received.blank_count() == 0
  } else {
    received.error_count(block) == 0
  }
}

pub proof fn run_is_in_reach(framed: Framed, sent: [u8], start: Int, end: Int) {
  require framed.is_well_formed(), model.is_valid_frame(sent, framed.depth, framed.check_size)
  require 0 <= start <= end, is_only_damage(sent, framed.bytes, start, end)
  require (framed.blanks == [] and end - start <= framed.depth * (framed.check_size / 2))
    or (are_just(framed.blanks, start, end) and end - start <= framed.depth * framed.check_size)
  claim every index in 0..framed.depth {
    framed.received(index).reaches(block_of(sent, framed.depth, index), 0)
  } by {
    rounds = if are_just(framed.blanks, start, end)
        and end - start <= framed.depth * framed.check_size {
      framed.check_size
    } else {
      framed.check_size / 2
    }

    block_is_in_reach(framed, sent, start, end, rounds, index)
  }
}

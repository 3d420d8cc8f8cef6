// A slow, obvious version of the code, for the tests to compare with. It calls nothing of the
// package's, so that the two can't share a mistake.

// Multiplies two polynomials over bits, and takes the remainder by x^8 + x^4 + x^3 + x^2 + 1.
pub fn multiply(a: u8, b: u8) -> u8 {
  var product = 0
  for bit in 0..8 {
    if (b >> bit) & 1 == 1 { product ^= Int(a) << bit }
  }

  for bit in reverse 8..15 {
    if (product >> bit) & 1 == 1 { product ^= 0x11d << (bit - 8) }
  }

  u8(product)
}

// Whether the block, as a polynomial, is zero at each of the first `check_size` powers of 2.
pub fn is_valid(block: [u8], check_size: Int) -> Bool {
  var root: u8 = 1
  for _ in 0..check_size {
    var value: u8 = 0
    for byte in block { value = multiply(value, root) ^ byte }
    if value != 0 { return false }
    root = multiply(root, 2)
  }

  true
}

pub fn differences(a: [u8], b: [u8]) -> List<u16> {
  var positions = List<u16>()
  for at, byte in a {
    if byte != b[at] { positions.push(u16(at)) }
  }

  positions
}

// The check bytes, less twice the errors and the blanks.
pub fn margin(check_size: Int, changed: [u16], blanks: [u16]) -> Int {
  check_size - 2 * changed.count(position => not blanks.has(position)) - blanks.size
}

// Every valid block whose message is one byte. They're the multiples of the polynomial that has
// just the code's roots.
pub fn shortest_blocks(check_size: Int) -> List<List<u8>> {
  var product: List<u8> = [1], root: u8 = 1
  for _ in 0..check_size {
    times_x = concat([product, [0]])
    times_root = concat([[0], product.map(term => multiply(term, root))])
    product = List.filled_by(times_x.size, at => times_x[at] ^ times_root[at])
    root = multiply(root, 2)
  }

  List.filled_by(256, factor => product.map(term => multiply(term, u8(factor))))
}

pub data Case {
  check_size: Int,
  received: List<u8>,
  blanks: List<u16>,
  confidence: List<u8>,
  min_margin: Size,
}

pub data Repaired { block: List<u8>, changed: List<u16>, margin: Int, guesses: Int }
pub type Answer = repaired(Repaired) | tie | too_damaged

// The declared blanks, and then the other positions from the least trusted up.
pub fn Case.blanking_order(self) -> List<u16> {
  others = List.filled_by(@received.size, at => u16(at)).filter(at => not @blanks.has(at))
  @blanks + others.sorted_by(at => @confidence[at])
}

// A byte at confidence 0 joins the blanks. But a block that's within the limit without them stands,
// with whatever margin they leave it, unless they reach no block and guessing then finds that one.
pub fn Case.answer(self, valid_blocks: [List<u8>]) -> Answer {
  lost = List
    .filled_by(@received.size, at => u16(at))
    .filter(at => @confidence[at] == 0 and not @blanks.has(at))
  with_lost = Case { ..self, blanks: @blanks + lost }
  answer = with_lost.answer_by_guessing(valid_blocks)
  block = @block_in_reach(valid_blocks) else return answer
  if with_lost.block_in_reach(valid_blocks) is none
      and answer is :repaired(repaired)
      and repaired.block == block {
    return answer
  }

  changed = differences(@received, block)
  left = margin(@check_size, changed, with_lost.blanks)
  :repaired(Repaired { block, changed, margin: left, guesses: 0 })
}

fn Case.block_in_reach(self, valid_blocks: [List<u8>]) -> List<u8>? {
  valid_blocks.first_where(
    block => margin(@check_size, differences(@received, block), @blanks) >= 0
  )
}

// Decodes as SPEC.md words it, by trying each of the valid blocks. It guesses one blank at a time.
fn Case.answer_by_guessing(self, valid_blocks: [List<u8>]) -> Answer {
  order = @blanking_order()
  var candidates = List<Repaired>()
  for block in valid_blocks {
    changed = differences(@received, block)
    margins = List.filled_by(order.size - @blanks.size + 1, guesses => {
      margin(@check_size, changed, order[..@blanks.size + guesses])
    })

    if margins[0] >= 0 {
      unguessed = Repaired { block, changed, margin: margins[0], guesses: 0 }
      if unguessed.margin >= @min_margin { return :repaired(unguessed) }
      candidates.push(unguessed)
      continue
    }

    guesses = margins.find_max_by(each => each) else panic("there's a margin with no guesses")
    if margins[guesses] >= @min_margin {
      candidates.push(Repaired { block, changed, margin: margins[guesses], guesses })
    }
  }

  costs = candidates.map(candidate => {
    candidate.changed.filter(at => not @blanks.has(at)).sum(at => Int(@confidence[at]))
  })

  cheapest = costs.find_min_by(cost => cost) else return :too_damaged
  if costs.count(cost => cost == costs[cheapest]) > 1 {
    :tie
  } else {
    :repaired(candidates[cheapest])
  }
}

// The positions in a frame that belong to one of its blocks.
pub fn positions_of(frame_size: Int, depth: Int, index: Int) -> List<Int> {
  List.filled_by(frame_size, position => position).filter(position => position % depth == index)
}

pub fn block_of(frame: [u8], depth: Int, index: Int) -> List<u8> {
  positions_of(frame.size, depth, index).map(position => frame[position])
}

pub data FrameCase {
  check_size: Int,
  depth: Int,
  received: List<u8>,
  blanks: List<u16>,
  confidence: List<u8>,
  min_margin: Size,
}

pub data RepairedFrame { frame: List<u8>, changed: List<u16>, margin: Int, guesses: Int }
pub type FrameAnswer = repaired(RepairedFrame) | tie_in(Int) | too_damaged_in(Int)

// Splits the frame by hand, and puts together what `answer_alone` says of each block.
pub fn FrameCase.answer<E>(self, answer_alone: fn(Case) -> Answer fails E) -> FrameAnswer {
  var frame = copy @received, margins = List<Int>(), guesses = 0
  is_blank = Set.of(@blanks)
  for index in 0..@depth {
    positions = positions_of(frame.size, @depth, index)
    case = Case {
      check_size: @check_size,
      received: block_of(@received, @depth, index),
      blanks: List
        .filled_by(positions.size, at => u16(at))
        .filter(at => is_blank.has(u16(positions[at]))),
      confidence: block_of(@confidence, @depth, index),
      min_margin: @min_margin,
    }

    match answer_alone(case) {
      :tie => return :tie_in(index)
      :too_damaged => return :too_damaged_in(index)
      :repaired(repaired) => {
        for at, position in positions { frame[position] = repaired.block[at] }
        margins.push(repaired.margin)
        guesses += repaired.guesses
      }
    }
  }

  changed = List.filled_by(frame.size, at => u16(at)).filter(at => frame[at] != @received[at])
  margin = margins.min() else panic("a frame has a block")
  :repaired(RepairedFrame { frame, changed, margin, guesses })
}

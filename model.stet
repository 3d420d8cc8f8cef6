// What the claims mean, in the words of the mathematics. It's written to be read and not to be run,
// and it calls nothing of the codec's, so that the two can't share a mistake.
import ./proofs/layout

// Multiplies by x, modulo x^8 + x^4 + x^3 + x^2 + 1.
pub spec fn doubled(a: u8) -> u8 {
  (a <<% 1) ^ if a >= 0x80 { 0x1d } else { 0 }
}

// The product in GF(256), by long multiplication. Adding and subtracting are both `^`.
pub spec fn times(a: u8, b: u8) -> u8 {
  opaque

  claim (result == 0) == (a == 0 or b == 0) by bits
  claim (if a == 1 { result == b }) and (if b == 1 { result == a }) by bits

  var product: u8 = 0
  for bit in reverse 0..8 {
    product = doubled(product) ^ if (b >> bit) & 1 == 1 { a } else { 0 }
  }

  product
}

pub spec fn two_to(exponent: Int) -> u8 {
  claim result != 0

  if exponent <= 0 { 1 } else { times(two_to(exponent - 1), 2) }
}

// A polynomial's terms go on as zeros, in both directions.
pub spec fn term(terms: [u8], at: Int) -> u8 {
  if 0 <= at < terms.size { terms[at] } else { 0 }
}

// The value at x of the first `count` terms, as a polynomial whose highest term comes first.
pub spec fn value_at(terms: [u8], count: Int, x: u8) -> u8 {
  if count <= 0 {
    0
  } else {
    times(value_at(terms, count - 1, x), x) ^ term(terms, count - 1)
  }
}

// The block's value at 2^n, as a polynomial.
pub spec fn syndrome(block: [u8], n: Int) -> u8 { value_at(block, block.size, two_to(n)) }

// It's zero at each of the code's roots, as every block that `encode` makes is.
pub spec fn is_valid(block: [u8], check_size: Int) -> Bool {
  every n in 0..check_size { syndrome(block, n) == 0 }
}

// A block as it arrived, and which of its bytes are blanks.
pub spec data Received { bytes: [u8], is_blank: [Bool], check_size: Int }
  where is_blank.size == bytes.size, 0 <= check_size <= bytes.size <= 255

pub spec fn Received.blank_count(self) -> Int { @is_blank.count(is_blank => is_blank) }

// Whether this block is one that could have been sent.
pub spec fn Received.could_be(self, block: [u8]) -> Bool {
  block.size == @bytes.size and is_valid(block, @check_size)
}

// If `block` was sent, this byte went wrong, and it isn't a blank.
pub spec fn Received.is_error(self, block: [u8], at: Int) -> Bool {
  0 <= at < @bytes.size and not @is_blank[at] and @bytes[at] != term(block, at)
}

pub spec fn Received.error_count(self, block: [u8]) -> Int {
  range_list(0, @bytes.size).count(at => @is_error(block, at))
}

// The check bytes that are left if `block` was sent, after two for each error and one for each
// blank.
pub spec fn Received.margin(self, block: [u8]) -> Int {
  @check_size - 2 * @error_count(block) - @blank_count()
}

// Whether `block` could have been sent, with a margin of at least `min_margin`.
pub spec fn Received.reaches(self, block: [u8], min_margin: Int) -> Bool {
  @could_be(block) and @margin(block) >= min_margin
}

// The damage is past the limit, whichever block was sent.
pub spec fn Received.is_out_of_reach(self) -> Bool {
  every block: List<u8> { not @reaches(block, 0) }
}

pub spec fn Received.with_blank(self, at: Int) -> Received {
  require 0 <= at < @bytes.size

  Received { ..self, is_blank: @is_blank.with_item_at(at, true) }
}

// A blank that's declared twice counts once.
pub spec fn as_received(bytes: [u8], blanks: [u8], check_size: Int) -> Received {
  require 0 <= check_size <= bytes.size <= 255

  Received {
    bytes,
    is_blank: range_list(0, bytes.size).map(at => any blank in blanks { blank == at }),
    check_size,
  }
}

// The block has a possible size, and the blanks are inside it.
pub spec fn is_well_formed(bytes: [u8], blanks: [u8], check_size: Int) -> Bool {
  0 <= check_size <= bytes.size <= 255 and every blank in blanks { blank < bytes.size }
}

// The list has just the positions before `end` where the two differ, once each and in rising order.
pub spec fn are_changes(changed: [Int], received: [u8], repaired: [u8], end: Int) -> Bool {
  0 <= end <= received.size
    and repaired.size == received.size
    and (every position in changed {
      0 <= position < end and repaired[position] != received[position]
    })
    and (every at in 0..end { repaired[at] == received[at] or changed.has(at) })
    and every i in 0..changed.size {
      every j in 0..i { changed[j] < changed[i] }
    }
}

// A received block, how far each of its bytes is trusted, and the margin that a guess has to leave.
pub spec data Hinted { received: Received, confidence: [u8], min_margin: Int }
  where confidence.size == received.bytes.size, min_margin >= 0

// The less trusted of two bytes is guessed first, or else the earlier. A blank is never guessed.
pub spec fn Hinted.is_guessed_before(self, a: Int, b: Int) -> Bool {
  0 <= a < @confidence.size
    and not @received.is_blank[a]
    and (@confidence[a] < term(@confidence, b)
      or (@confidence[a] == term(@confidence, b) and a < b))
}

// How many bytes are guessed before this one.
pub spec fn Hinted.rank(self, at: Int) -> Int {
  range_list(0, @confidence.size).count(other => @is_guessed_before(other, at))
}

// The block with so many of its least trusted bytes as blanks too.
pub spec fn Hinted.after(self, guesses: Int) -> Received {
  is_blank =
    range_list(0, @confidence.size).map(at => @received.is_blank[at] or @rank(at) < guesses)
  Received { ..@received, is_blank }
}

// The blanks alone reach this block, or some number of guesses does with the margin that was asked
// for.
pub spec fn Hinted.is_candidate(self, block: [u8]) -> Bool {
  @received.reaches(block, 0)
    or any guesses in 0..=@confidence.size { @after(guesses).reaches(block, @min_margin) }
}

// The total confidence of the bytes that it contradicts. Nobody vouched for a blank.
pub spec fn Hinted.overruled_by(self, block: [u8]) -> Int {
  range_list(0, @confidence.size)
    .sum(at => if @received.is_error(block, at) { Int(term(@confidence, at)) } else { 0 })
}

// No number of guesses gives the block a higher margin, and no fewer give it as much.
pub spec fn Hinted.is_best_margin(self, block: [u8], margin: Int, guesses: Int) -> Bool {
  @after(guesses).margin(block) == margin
    and (every other in 0..=@confidence.size { @after(other).margin(block) <= margin })
    and every fewer in 0..guesses { @after(fewer).margin(block) < margin }
}

// No candidate overrules less, though another may overrule as little.
pub spec fn Hinted.is_cheapest(self, block: [u8]) -> Bool {
  @is_candidate(block) and every other: List<u8> {
    if @is_candidate(other) { @overruled_by(other) >= @overruled_by(block) }
  }
}

// This and the next two are the ways for the hints to turn out, and each rules out the others.
pub spec fn Hinted.is_won_by(self, block: [u8]) -> Bool {
  @is_candidate(block) and every other: List<u8> {
    if @is_candidate(other) and other != block { @overruled_by(other) > @overruled_by(block) }
  }
}

pub spec fn Hinted.is_tied(self) -> Bool {
  any a: List<u8> {
    any b: List<u8> { a != b and @is_cheapest(a) and @is_cheapest(b) }
  }
}

pub spec fn Hinted.has_no_candidate(self) -> Bool {
  every block: List<u8> { not @is_candidate(block) }
}

// The same, with each byte whose confidence is 0 as a blank too.
pub spec fn Received.with_lost(self, confidence: [u8]) -> Received {
  require confidence.size == @bytes.size

  is_blank = range_list(0, @bytes.size).map(at => @is_blank[at] or confidence[at] == 0)
  Received { ..self, is_blank }
}

pub spec fn Hinted.with_lost(self) -> Hinted {
  Hinted { ..self, received: @received.with_lost(@confidence) }
}

// The blanks alone reach no block with the margin that was asked for.
pub spec fn Hinted.needs_contest(self) -> Bool {
  every block: List<u8> { not @received.reaches(block, @min_margin) }
}

// The blanks alone reach this block with that margin. Or else they reach none, and it wins.
pub spec fn Hinted.leads_to(self, block: [u8]) -> Bool {
  if @needs_contest() { @is_won_by(block) } else { @received.reaches(block, @min_margin) }
}

// The margin and guesses of the block that it leads to. Only a guess has to leave `min_margin`.
pub spec fn Hinted.reports(self, block: [u8], margin: Int, guesses: Int) -> Bool {
  if @received.reaches(block, 0) {
    margin == @received.margin(block) and guesses == 0
  } else {
    @is_best_margin(block, margin, guesses) and margin >= @min_margin and guesses > 0
  }
}

// This and the next two are the ways for a decode with hints to end. The lost bytes are blanks, but
// a block that's in reach without them stands, even if they take its margin below 0.
pub spec fn Hinted.ends_in_repair(self, block: [u8], margin: Int, guesses: Int) -> Bool {
  lost = @with_lost()
  if @received.is_out_of_reach() {
    lost.leads_to(block) and lost.reports(block, margin, guesses)
  } else if lost.received.is_out_of_reach() and lost.is_won_by(block) {
    @received.reaches(block, 0) and lost.reports(block, margin, guesses)
  } else {
    @received.reaches(block, 0) and margin == lost.received.margin(block) and guesses == 0
  }
}

pub spec fn Hinted.ends_in_tie(self) -> Bool {
  @received.is_out_of_reach() and @with_lost().needs_contest() and @with_lost().is_tied()
}

pub spec fn Hinted.ends_too_damaged(self) -> Bool {
  @received.is_out_of_reach() and @with_lost().has_no_candidate()
}

// The bytes that belong to one block of a frame, in order.
pub spec fn block_of(frame: [u8], depth: Int, index: Int) -> [u8] {
  opaque

  require depth > 0

  range_list(0, frame.size).filter(at => at % depth == index).map(at => term(frame, at))
}

// Each of its blocks is valid.
pub spec fn is_valid_frame(frame: [u8], depth: Int, check_size: Int) -> Bool {
  every index in 0..depth { is_valid(block_of(frame, depth, index), check_size) }
}

// One of a frame's blanks is at this position of this block.
pub spec fn is_declared(blanks: [u16], depth: Int, index: Int, at: Int) -> Bool {
  require depth > 0

  any blank in blanks { blank % depth == index and blank / depth == at }
}

// How far each byte of a frame is trusted, and the margin that a guess has to leave.
pub spec data Hints { confidence: [u8], min_margin: Int } where min_margin >= 0

// A frame as it arrived, with its blanks and any hints.
pub spec data Framed { bytes: [u8], blanks: [u16], depth: Int, check_size: Int, hints: Hints? }
  where depth > 0, check_size >= 0

// The frame has a possible size, the blanks are inside it, and any hints match it.
pub spec fn Framed.is_well_formed(self) -> Bool {
  @depth * @check_size <= @bytes.size <= @depth * 255
    and (every blank in @blanks { blank < @bytes.size })
    and if @hints is some(given) { given.confidence.size == @bytes.size }
}

// One block as it arrived, with its own blanks.
pub spec fn Framed.received(self, index: Int) -> Received {
  require @is_well_formed(), 0 <= index < @depth

  proof layout.block_is_strided(@bytes, @depth, index)
  proof layout.share_is_between(@bytes.size, @depth, index, @check_size, 255)

  bytes = block_of(@bytes, @depth, index)
  is_blank = range_list(0, bytes.size).map(at => is_declared(@blanks, @depth, index, at))
  Received { bytes, is_blank, check_size: @check_size }
}

// The same with its own hints, if the frame has any.
pub spec fn Framed.hinted(self, index: Int) -> Hinted? {
  require @is_well_formed(), 0 <= index < @depth

  given = try @hints
  proof layout.block_is_strided(@bytes, @depth, index)
  proof layout.block_is_strided(given.confidence, @depth, index)
  confidence = block_of(given.confidence, @depth, index)
  Hinted { received: @received(index), confidence, min_margin: given.min_margin }
}

// This and the next two are the ways for one block to turn out, just as it would alone.
pub spec fn Framed.is_repaired(self, index: Int, block: [u8], margin: Int, guesses: Int) -> Bool {
  opaque

  require @is_well_formed(), 0 <= index < @depth

  if @hinted(index) is some(hinted) { return hinted.ends_in_repair(block, margin, guesses) }

  received = @received(index)
  received.reaches(block, 0) and margin == received.margin(block) and guesses == 0
}

pub spec fn Framed.is_tied(self, index: Int) -> Bool {
  opaque

  require @is_well_formed(), 0 <= index < @depth

  @hinted(index) is some(hinted) and hinted.ends_in_tie()
}

pub spec fn Framed.is_too_damaged(self, index: Int) -> Bool {
  opaque

  require @is_well_formed(), 0 <= index < @depth

  if @hinted(index) is some(hinted) { return hinted.ends_too_damaged() }

  @received(index).is_out_of_reach()
}

// The first blocks of `frame` are their repairs, for as many as have a margin and guesses here.
pub spec fn Framed.has_repairs(self, frame: [u8], margins: [Int], guess_counts: [Int]) -> Bool {
  require @is_well_formed()

  margins.size == guess_counts.size and margins.size <= @depth and every index in 0..margins.size {
    @is_repaired(index, block_of(frame, @depth, index), margins[index], guess_counts[index])
  }
}

// Whether `frame` could have been sent, with each of its blocks within the limit.
pub spec fn Framed.reaches(self, frame: [u8]) -> Bool {
  @is_well_formed()
    and frame.size == @bytes.size
    and every index in 0..@depth { @received(index).reaches(block_of(frame, @depth, index), 0) }
}

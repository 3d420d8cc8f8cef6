// Finds the damage in a block from its syndromes, which are its values at the code's roots. They're
// all zero in a valid block, so they depend on the damage alone.
//
// A position that's n from the end of the block stands for 2^n. A *locator* is a polynomial with a
// factor of 1 + 2^n x for each damaged position.
import ./field
import ./model { Received, times }
import ./proofs/distance { point }
import ./proofs/forney
import ./proofs/locators { Parts }
import ./proofs/lost
import ./proofs/massey
import ./proofs/polynomials { is_sum }
import ./proofs/repairs
import ./proofs/roots { root_is_simple, slope }
import ./repair { Repair }
import ./rows { Buffer }

must not panic

// Both polynomials have their lowest term first.
type Locator {
  degree: Size,
  terms: Buffer,
  // The locator times the syndromes, of which only a term for each check byte means anything. It's
  // kept up to date, so that Berlekamp-Massey can look each discrepancy up instead of summing it.
  product: Buffer,
} where degree < field.period

spec fn Locator.parts(self) -> Parts { Parts { degree: @degree, terms: @terms, product: @product } }

// What's known about a block's damage: its syndromes, and which positions are blanks. A blank's
// byte isn't believed. It takes one check byte to repair, where an error takes two, since it
// doesn't have to be found first.
pub type Damage {
  pub readonly block_size: Size,
  pub readonly check_size: Size,
  is_blank: [Bool; 256],
  of_blanks: Locator,
  // The block and the blanks that all this was worked out from. Only proofs see it.
  pub readonly received: ProofOnly<Received>,
} where check_size < field.period, check_size <= block_size <= field.period
  claim @received.bytes.size == @block_size and @received.check_size == @check_size
  claim every at in 0..256 {
    @is_blank[at] == (at < @block_size and @received.is_blank[at])
  }
  claim @received.blank_count() == @of_blanks.degree and @of_blanks.degree <= @check_size
  claim @of_blanks.parts().fits(@received)

// Starts with no blanks.
pub fn Damage.new(block: [u8], check_size: Size) -> Damage {
  require check_size < field.period, check_size <= block.size <= field.period
  claim result.received == model.as_received(block, [], check_size)

  var terms = [u8(0); 256]
  terms[0] = 1
  of_blanks = Locator { degree: 0, terms, product: rows.evaluate(block, check_size) }
  spec received = model.as_received(block, [], check_size)
  proof locators.first_fits(received, of_blanks.parts())
  Damage {
    block_size: block.size,
    check_size,
    is_blank: [false; 256],
    of_blanks,
    received: proof_only(received),
  }
}

pub fn Damage.blank_count(self) -> Size {
  claim result == @received.blank_count()

  @of_blanks.degree
}

pub fn Damage.has_blank(self, position: u8) -> Bool {
  claim result == (position < @block_size and @received.is_blank[position])

  @is_blank[position]
}

pub spec fn Damage.blanks_before(self, end: Size) -> Int {
  @received.is_blank[..min(end, @block_size)].count(is_blank => is_blank)
}

pub simd fn Damage.add_blank(edit self, position: u8) {
  require position < @block_size, not @has_blank(position), @blank_count() < @check_size
  claim @received == (old @received).with_blank(position)

  factor = field.power_of_two(u8(@block_size - 1 - position))
  @is_blank[position] = true
  @of_blanks.degree += 1
  add_factor(edit @of_blanks.terms, factor, @of_blanks.degree + 1)
  add_factor(edit @of_blanks.product, factor, @check_size)
  proof locators.blank_fits(@received, @of_blanks.parts(), (old @of_blanks).parts(), position)
  @received = proof_only(@received.with_blank(position))
}

// How many blanks there would be if each byte whose confidence is 0 were one too.
simd fn Damage.blank_count_with_lost(self, confidence: [u8]) -> Size {
  require confidence.size == @block_size
  claim result == @received.with_lost(confidence).blank_count()

  var count: u8 = 0
  for position, level in confidence {
    invariant count == distance.blanks_before(@received.with_lost(confidence), position)

    count += u8(level == 0 or @is_blank[position])
  }

  count
}

// Makes a blank of each byte whose confidence is 0. Returns none if there'd be too many blanks.
pub fn Damage.with_lost(self, confidence: [u8]) -> Damage? {
  require confidence.size == @block_size
  spec wanted = @received.with_lost(confidence)
  claim if result is some(damage) {
    damage.received == wanted
  } else {
    wanted.blank_count() > @check_size
  }

  if @blank_count_with_lost(confidence) > @check_size { return none }

  var damage = copy self, at = 0
  while confidence[at..].find(0) is some(gap) {
    decreases confidence.size - at
    invariant lost.has_lost_before(damage.received, @received, confidence, at)

    position = u8(at + gap)

    // The count above leaves room for this one.
    proof lost.more_blanks(damage.received.with_blank(position), wanted, @block_size)
    if not damage.has_blank(position) { damage.add_blank(position) }
    at += gap + 1
  }

  damage
}

// Multiplies the first `size` terms of a polynomial by 1 + `factor` x.
inline fn add_factor(edit polynomial: Buffer, factor: u8, size: Size) {
  require size <= 256
  claim every at in 0..256 {
    polynomial[at]
      == (old polynomial)[at]
        ^ if at < rows.needed_for(size) * rows.width {
          times(model.term(old polynomial, at - 1), factor)
        } else {
          0
        }
  }

  var times_x = [u8(0); 256 + rows.width]
  times_x[1..257].copy_from(polynomial)
  for index in 0..rows.needed_for(size) {
    invariant every i in 0..256 {
      polynomial[i]
        == (old polynomial)[i] ^ if i < index * rows.width { times(times_x[i], factor) } else { 0 }
    }

    at = index * rows.width
    var row = rows.load(polynomial, at)
    rows.add_scaled(edit row, rows.load(times_x, at), factor)
    rows.store(edit polynomial, at, row)
  }
}

// The check bytes that a repair leaves, at one for each blank and two for each other change.
pub fn Damage.margin_of(self, repair: Repair) -> Int {
  // A `proved require` that calls `fits` would break an importer's `must not panic`.
  require repair.fits(@block_size)
  claim result == @received.margin(repair.applied_to(@received.bytes))

  proof repairs.counts_errors(repair, @received, repair.positions().size, @block_size)
  @check_size - @blank_count() - 2 * repair.positions().count(position => not @has_blank(position))
}

// What `margin_of` would say after `with_lost`, for much less work.
pub fn Damage.margin_with_lost(self, repair: Repair, confidence: [u8]) -> Int {
  require repair.fits(@block_size), confidence.size == @block_size
  spec received = @received.with_lost(confidence)
  claim result == received.margin(repair.applied_to(@received.bytes))

  proof repairs.counts_errors(repair, received, repair.positions().size, @block_size)
  errors =
    repair.positions().count(position => not @has_blank(position) and confidence[position] != 0)
  @check_size - @blank_count_with_lost(confidence) - 2 * errors
}

// Returns the repair that leaves a margin of at least `min_margin`, if there is one. There can't be
// two, since valid blocks differ in more places than they have check bytes.
pub fn Damage.solve(self, min_margin: Size) -> Repair? {
  claim if result is some(repair) {
    repair.fits(@block_size) and @received.reaches(repair.applied_to(@received.bytes), min_margin)
  } else {
    every block: List<u8> { not @received.reaches(block, min_margin) }
  }

  spare = @check_size - @blank_count() - min_margin
  if spare < 0 { return none }

  var locator = copy @of_blanks
  if not locator.add_errors(@check_size, spare / 2, @received) { return none }
  locator.repair(@block_size, @received)
}

// A polynomial after 256 zeros, so that reading it from an earlier offset multiplies it by a power
// of x.
type Padded = [u8; 512]

spec fn is_padded(polynomial: Padded) -> Bool {
  every at in 0..256 { polynomial[at] == 0 }
}

fn padded(terms: Buffer) -> Padded {
  claim is_padded(result) and result[256..] == terms

  var made = [u8(0); 512]
  made[256..].copy_from(terms)
  made
}

// The Berlekamp-Massey algorithm. It grows a locator of blanks into the shortest one that accounts
// for every syndrome, and returns false as soon as that takes too many errors.
simd fn Locator.add_errors(
  edit self,
  check_size: Size,
  max_errors: Size,
  received: ProofOnly<Received>,
) -> Bool {
  require check_size < field.period
  proved require @parts().fits(received), received.check_size == check_size
  proved require @degree == received.blank_count(), @degree <= check_size
  claim if result {
    massey.is_shortest(@parts(), received) and @degree - received.blank_count() <= max_errors
  } else {
    massey.has_errors(received, max_errors + 1)
  }

  blanks = @degree

  // The locator as it was before it last grew, the discrepancy that made it grow, and when.
  var earlier_terms = padded(@terms), earlier_product = padded(@product)
  var earlier_discrepancy: u8 = 1, grew_at = blanks - 1

  for at in blanks..check_size {
    spec earlier = Parts {
      degree: grew_at + 1 + blanks - @degree,
      terms: earlier_terms[256..],
      product: earlier_product[256..],
    }

    spec state = massey.State { locator: @parts(), earlier, earlier_discrepancy, grew_at }

    invariant state.has_reached(received, at) and @degree - blanks <= max_errors
    invariant is_padded(earlier_terms) and is_padded(earlier_product)

    spec before = state
    discrepancy = @product[at]
    if discrepancy == 0 { continue }

    proof massey.discrepancy_shows_errors(received, @parts(), at)

    grows = 2 * @degree <= at + blanks
    degree = if grows { at + 1 + blanks - @degree } else { @degree }
    if degree - blanks > max_errors { return false }

    step = Step {
      factor: field.divide(discrepancy, earlier_discrepancy),
      shift: at - grew_at,
      grows,
    }

    step.apply(edit @terms, edit earlier_terms, degree + 1)
    step.apply(edit @product, edit earlier_product, check_size)
    @degree = degree
    prove is_sum(@terms, before.locator.terms, before.earlier.terms, step.factor, step.shift, 256)
    prove is_sum(
      @product, before.locator.product, before.earlier.product, step.factor, step.shift, check_size,
    )
    proof massey.cancels(received, before, @parts(), step.factor, at)
    prove earlier_terms[256..] == if grows { before.locator.terms } else { before.earlier.terms }
    prove every n in 0..check_size {
      earlier_product[256 + n]
        == if grows { before.locator.product[n] } else { before.earlier.product[n] }
    }

    if grows { (earlier_discrepancy, grew_at) = (discrepancy, at) }
  }

  true
}

// Cancels a discrepancy, by adding the earlier polynomial times `factor` times x^`shift`.
data Step { factor: u8, shift: Size, grows: Bool } where shift <= 256

// The step has been applied to the terms in `from..to`, and to no others.
spec fn Step.has_changed(
  self,
  current: Buffer,
  earlier: Padded,
  old_current: Buffer,
  old_earlier: Padded,
  from: Int,
  to: Int,
) -> Bool {
  (every at in 0..256 {
    current[at]
      == if from <= at < to {
        old_current[at] ^ times(old_earlier[256 + at - @shift], @factor)
      } else {
        old_current[at]
      }
  })
    and every at in 0..512 {
      earlier[at]
        == if @grows and 256 <= at and from <= at - 256 < to {
          old_current[at - 256]
        } else {
          old_earlier[at]
        }
    }
}

inline fn Step.apply(self, edit current: Buffer, edit earlier: Padded, size: Size) {
  require size <= 256
  spec end = rows.needed_for(size) * rows.width
  claim @has_changed(current, earlier, old current, old earlier, 0, end)

  // In reverse, so that no row of `earlier` is replaced before it has been read.
  for index in reverse 0..rows.needed_for(size) {
    invariant @has_changed(current, earlier, old current, old earlier, index * rows.width, end)

    at = index * rows.width
    before = rows.load(current, at)
    var after = copy before
    rows.add_scaled(edit after, rows.load(earlier, 256 + at - @shift), @factor)
    rows.store(edit current, at, after)
    if @grows { rows.store(edit earlier, 256 + at, before) }
  }
}

// Finds the locator's roots (Chien's search), and what's wrong at each (Forney's formula). If it
// has fewer roots in the block than its degree, then the damage is more than the code can locate.
//
// The roots are the inverses of the positions' powers of 2. But `evaluate` reads these polynomials
// backward, which inverts their roots, and scales the two sides of Forney's fraction alike.
fn Locator.repair(self, block_size: Size, received: ProofOnly<Received>) -> Repair? {
  require block_size <= field.period
  proved require block_size == received.bytes.size, massey.is_shortest(@parts(), received)
  claim if result is some(repair) {
    repair.fits(block_size)
      and received.could_be(repair.applied_to(received.bytes))
      and received.error_count(repair.applied_to(received.bytes))
        <= @degree - received.blank_count()
  } else {
    received.is_out_of_reach()
  }

  spec parts = @parts()
  var repair = Repair()
  if @degree == 0 {
    prove every at in 0..block_size { not parts.has_root(block_size, at) }
    proof forney.no_roots_between(parts, block_size, 0, block_size)
    proof forney.block_is_valid(
      received,
      parts,
      repair.flips(block_size),
      repair.applied_to(received.bytes),
    )
    return repair
  }

  // In this field, a polynomial's derivative is just its odd terms.
  (values, slopes) = rows.evaluate_with_odd_terms(@terms[..@degree + 1], block_size)
  proof forney.has_all_roots(received, parts)
  prove every at in 0..block_size {
    parts.has_root(block_size, at) == (values[block_size - 1 - at] == 0)
  } by {
    forney.reads_position(
      parts,
      block_size,
      at,
      values[block_size - 1 - at],
      slopes[block_size - 1 - at],
    )
  }

  var roots = [Root { from_end: 0, weight: 0 }; field.period], count: Size = 0, end = block_size
  while values[..end].find_last(0) is some(from_end) {
    invariant every i in 0..count { end <= roots[i].from_end < block_size }
    invariant every i in 0..count {
      every j in 0..i { roots[i].from_end < roots[j].from_end }
    }

    invariant block_size - end == past(roots, count, block_size)
    invariant count == forney.found_before(parts, block_size, block_size - end)
    invariant every i in 0..count {
      roots[i].is_next(parts, block_size, past(roots, i, block_size))
    }

    spec position = block_size - 1 - from_end
    proof forney.no_roots_between(parts, block_size, block_size - end, position)
    proof forney.reads_position(parts, block_size, position, values[from_end], slopes[from_end])
    proof if not received.is_out_of_reach() {
      root_is_simple(@terms, @degree, block_size, position)
    }

    if slopes[from_end] == 0 { return none }  // This root is repeated, and no position is.
    weight = field.divide(field.power_of_two(u8(from_end)), slopes[from_end])
    roots[count] = Root { from_end: u8(from_end), weight }
    count += 1
    end = from_end
  }

  proof forney.no_roots_between(parts, block_size, block_size - end, block_size)
  if count != @degree { return none }

  numerators = rows.evaluate(@product[..@degree], block_size)
  for at, root in roots[..count] {
    invariant repair.fits(past(roots, at, block_size))
    invariant every done in 0..past(roots, at, block_size) {
      forney.is_right_flip(parts, block_size, done, repair.flips_at(done))
    }

    proof forney.weight_is_right(
      parts,
      block_size,
      block_size - 1 - root.from_end,
      root.weight,
      numerators[root.from_end],
    )
    flips = field.multiply(numerators[root.from_end], root.weight)
    if flips != 0 { repair.add(u8(block_size - 1 - root.from_end), flips) }
  }

  proof forney.block_is_valid(
    received,
    parts,
    repair.flips(block_size),
    repair.applied_to(received.bytes),
  )
  repair
}

// `weight` is all of Forney's formula but its numerator.
data Root { from_end: u8, weight: u8 }

// It's the locator's first root from the position `start` on, and has the right weight.
spec fn Root.is_next(self, locator: Parts, block_size: Int, start: Int) -> Bool {
  position = block_size - 1 - @from_end
  x = point(block_size, position)
  (every at in start..position { not locator.has_root(block_size, at) })
    and locator.has_root(block_size, position)
    and times(@weight, times(slope(locator.terms, locator.degree, x), x)) == x
}

// The position just past the first `count` roots.
spec fn past(roots: [Root], count: Int, block_size: Int) -> Int {
  if 0 < count <= roots.size { block_size - roots[count - 1].from_end } else { 0 }
}

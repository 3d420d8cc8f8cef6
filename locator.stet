// Finds the damage in a block from its syndromes, which are its values at the code's roots. They're
// all zero in a valid block, so they depend on the damage alone.
//
// A position that's n from the end of the block stands for 2^n. A *locator* is a polynomial with a
// factor of 1 + 2^n x for each damaged position.
import ./field
import ./repair { Repair }
import ./rows { Buffer }

must not panic

// Both polynomials have their lowest term first.
pub type Locator {
  check_size: Size,
  degree: Size,
  terms: Buffer,
  // The locator times the syndromes, of which only the first `check_size` terms mean anything. It's
  // kept up to date, so that Berlekamp-Massey can look each discrepancy up instead of summing it.
  product: Buffer,
} where degree <= check_size < field.period

// Starts with no position known to be damaged.
pub fn Locator.new(block: [u8], check_size: Size) -> Locator {
  require check_size < field.period, block.size <= field.period

  var terms = [u8(0); 256]
  terms[0] = 1
  Locator { check_size, degree: 0, terms, product: rows.evaluate(block, check_size) }
}

// Returns the only repair whose errors take no more than `budget` check bytes at two each, if there
// is one.
pub fn Locator.solve(self, block_size: Size, budget: Size) -> Repair? {
  require block_size <= field.period

  var found = copy self
  if not found.add_errors(budget) { return none }
  found.repair(block_size)
}

// A polynomial after 256 zeros, so that reading it from an earlier offset multiplies it by a power
// of x.
type Padded = [u8; 512]

fn padded(terms: Buffer) -> Padded {
  var made = [u8(0); 512]
  made[256..].copy_from(terms)
  made
}

// The Berlekamp-Massey algorithm. It grows the locator into the shortest one that accounts for
// every syndrome, and returns false as soon as that's over the budget.
simd fn Locator.add_errors(edit self, budget: Size) -> Bool {
  // The locator as it was before it last grew, the discrepancy that made it grow, and when.
  var earlier_terms = padded(@terms), earlier_product = padded(@product)
  var earlier_discrepancy: u8 = 1, grew_at = -1

  for at in 0..@check_size {
    discrepancy = @product[at]
    if discrepancy == 0 { continue }

    grows = 2 * @degree <= at
    degree = if grows { at + 1 - @degree } else { @degree }
    if 2 * degree > budget { return false }

    step = Step {
      factor: field.divide(discrepancy, earlier_discrepancy),
      shift: at - grew_at,
      grows,
    }

    step.apply(edit @terms, edit earlier_terms, degree + 1)
    step.apply(edit @product, edit earlier_product, @check_size)
    @degree = degree
    if grows { (earlier_discrepancy, grew_at) = (discrepancy, at) }
  }

  true
}

// Cancels a discrepancy, by adding the earlier polynomial times `factor` times x^`shift`.
data Step { factor: u8, shift: Size, grows: Bool } where shift <= 256

inline fn Step.apply(self, edit current: Buffer, edit earlier: Padded, size: Size) {
  require size <= 256

  // In reverse, so that no row of `earlier` is replaced before it has been read.
  for index in reverse 0..rows.needed_for(size) {
    at = index * rows.width
    before = rows.load(current, at)
    var after = copy before
    rows.add_scaled(edit after, rows.load(earlier, 256 + at - @shift), @factor)
    rows.store(edit current, at, after)
    if @grows { rows.store(edit earlier, 256 + at, before) }
  }
}

// Finds the locator's roots (Chien's search), and what's wrong at each (Forney's formula). If it
// has fewer roots in the block than its degree, then the damage is more than the code can locate.
//
// The roots are the inverses of the positions' powers of 2. But `evaluate` reads these polynomials
// backward, which inverts their roots, and scales the two sides of Forney's fraction alike.
fn Locator.repair(self, block_size: Size) -> Repair? {
  require block_size <= field.period

  var repair = Repair()
  if @degree == 0 { return repair }

  // In this field, a polynomial's derivative is just its odd terms.
  (values, slopes) = rows.evaluate_with_odd_terms(@terms[..@degree + 1], block_size)

  var roots = [Root { from_end: 0, weight: 0 }; field.period], count: Size = 0, end = block_size
  while values[..end].find_last(0) is some(from_end) {
    if slopes[from_end] == 0 { return none }  // This root is repeated, and no position is.
    weight = field.divide(field.power_of_two(u8(from_end)), slopes[from_end])
    roots[count] = Root { from_end: u8(from_end), weight }
    count += 1
    end = from_end
  }

  if count != @degree { return none }

  numerators = rows.evaluate(@product[..@degree], block_size)
  for root in roots[..count] {
    flips = field.multiply(numerators[root.from_end], root.weight)
    if flips != 0 { repair.add(u8(block_size - 1 - root.from_end), flips) }
  }

  repair
}

// `weight` is all of Forney's formula but its numerator.
data Root { from_end: u8, weight: u8 }

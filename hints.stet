// Looks for repairs past the usual limit, by guessing that the least trusted bytes are blanks. This
// is Forney's generalized minimum distance decoding.
import ./contest { Contest }
import ./damage { Damage }
import ./repair { Repair }

must not panic

// A repair, with its best margin and the fewest guesses that give it that.
pub data Winner { repair: Repair, margin: Int, guesses: Size }

pub type Outcome = won(Winner) | tied | no_candidate

// `declared` has the caller's own blanks, and plain decoding has already failed on it.
pub fn search(declared: Damage, confidence: [u8], min_margin: Size) -> Outcome {
  require confidence.size == declared.block_size

  max_guesses = declared.check_size - declared.blank_count() - min_margin
  if max_guesses <= 0 { return :no_candidate }

  // Nobody vouched for a declared blank, so changing one overrules nothing.
  var stakes = [u8(0); 256]
  for position, level in confidence {
    stakes[position] = if declared.has_blank(u8(position)) { 0 } else { level }
  }

  doubtful = least_trusted(declared, confidence, max_guesses)
  var damage = copy declared, contest = Contest()
  for at, position in doubtful[..max_guesses] {
    damage.add_blank(position)

    // Errors take check bytes in pairs. While there's an odd one over, the next guess is free, and
    // its try finds whatever this one would have.
    if (max_guesses - at - 1) % 2 == 1 { continue }

    // While the leader is in reach, no other repair can be.
    if contest.leader is some(leader) and damage.margin_of(leader) >= 0 { continue }

    if damage.solve(min_margin) is some(repair) { contest.enter(repair, stakes) }
  }

  repair = contest.leader else return :no_candidate
  if contest.is_tied { return :tied }
  :won(with_best_margin(repair, declared, doubtful[..max_guesses]))
}

// Lists the first `count` positions that aren't blanks, by rising confidence and then by position.
simd fn least_trusted(declared: Damage, confidence: [u8], count: Size) -> [u8; 256] {
  require confidence.size == declared.block_size, count <= 256

  // A key is a confidence and then a position. No position is 255, so `taken` is above them all.
  taken: u16 = 0xffff
  var keys = [taken; 256]
  for position, level in confidence {
    key = (u16(level) << 8) | u16(position)
    keys[position] = if declared.has_blank(u8(position)) { taken } else { key }
  }

  var positions = [u8(0); 256]
  for edit position in positions[..count] {
    var least = taken
    for key in keys { least = min(least, key) }
    position = u8(least & 0xff)
    keys[position] = taken
  }

  positions
}

// A right guess turns an error into a blank, which saves a check byte, and a wrong one wastes one.
fn with_best_margin(repair: Repair, declared: Damage, doubtful: [u8]) -> Winner {
  var margin = declared.margin_of(repair)
  var best = Winner { repair, margin, guesses: 0 }
  for at, position in doubtful {
    margin += if repair.positions().has(position) { 1 } else { -1 }
    if margin > best.margin { (best.margin, best.guesses) = (margin, at + 1) }
  }

  best
}

// Looks for repairs past the usual limit. A byte whose confidence is 0 is *lost*, and is a blank.
// If that gives no repair with enough margin, this guesses that the least trusted of the others are
// blanks too, which is Forney's generalized minimum distance decoding.
import ./answer { Answer }
import ./contest { Contest }
import ./damage { Damage }
import ./model { Hinted, Received }
import ./proofs/distance
import ./proofs/lost
import ./proofs/margins
import ./proofs/order { guessed, is_order }
import ./proofs/outcomes
import ./proofs/repairs
import ./proofs/standings
import ./repair { Repair, same_block_is_same_repair }
import ./trust { Trust }

must not panic

pub type Outcome = repaired(Answer) | tied | no_candidate

// `declared` has the caller's own blanks, and `plain` is what plain decoding made of it.
// If it were `pub`, every program that imports the package would have to prove its
// `proved require`.
internal fn decide(declared: Damage, plain: Repair?, trust: Trust) -> Outcome {
  require trust.confidence.size == declared.block_size
  require if plain is some(repair) { repair.fits(declared.block_size) }
  spec hinted = trust.about(declared.received)
  proved require if plain is none { declared.received.is_out_of_reach() }

  // As a `proved require`, this would break an importer's `must not panic`.
  spec is_plain_right = if plain is some(repair) {
    declared.received.reaches(repair.applied_to(declared.received.bytes), 0)
  }

  claim if is_plain_right {
    match result {
      :repaired(answer) => answer.is_right(hinted)
      :tied => hinted.ends_in_tie()
      :no_candidate => hinted.ends_too_damaged()
    }
  }

  Trust { confidence, min_margin, has_lost } = trust
  if plain is some(repair) {
    return :repaired(account_for(repair, declared, confidence, min_margin))
  }

  if not has_lost { return search(declared, none, confidence, min_margin) }

  // If there are too many lost bytes to be blanks, no guess could help.
  proof if hinted.with_lost().received.blank_count() > declared.check_size {
    lost.too_many_blanks(hinted)
  }

  damage = declared.with_lost(confidence) else return :no_candidate
  unguessed = damage.solve(0)
  proof if unguessed is some(repair) {
    distance.is_the_only_one(damage.received, repair.applied_to(damage.received.bytes))
  }

  if unguessed is some(repair) {
    answer = Answer.unguessed(repair, damage)
    if answer.margin >= min_margin { return :repaired(answer) }
  }

  search(damage, unguessed, confidence, min_margin)
}

// A plain repair stands whatever the hints say. The lost bytes only change its margin and guesses.
fn account_for(repair: Repair, declared: Damage, confidence: [u8], min_margin: Size) -> Answer {
  require confidence.size == declared.block_size, repair.fits(declared.block_size)
  spec hinted = Hinted { received: declared.received, confidence, min_margin }
  spec block = repair.applied_to(declared.received.bytes)
  claim if declared.received.reaches(block, 0) { result.is_right(hinted) }

  // If it's still in reach with the lost bytes as blanks, no other repair can be.
  unguessed = Answer { repair, margin: declared.margin_with_lost(repair, confidence), guesses: 0 }
  if unguessed.margin >= 0 { return unguessed }

  proof if hinted.with_lost().received.blank_count() > declared.check_size {
    lost.too_many_blanks(hinted)
  }

  proof if hinted.with_lost().is_won_by(block) {
    outcomes.outcomes_differ(hinted.with_lost(), block)
  }

  prove every other: Repair {
    if other.fits(declared.block_size) and other.applied_to(declared.received.bytes) == block {
      other == repair
    }
  } by {
    same_block_is_same_repair(other, repair, declared.received.bytes)
  }

  if declared.with_lost(confidence) is some(damage)
      and is_candidate(repair, damage, confidence, min_margin)
      and damage.solve(0) is none
      and search(damage, none, confidence, min_margin) is :repaired(answer)
      and answer.repair == repair {
    return answer
  }

  // The lost bytes leave too few check bytes to support the repair, and its margin says so.
  unguessed
}

// Whether guessing would find this repair. Asking is much quicker than a search that doesn't.
fn is_candidate(repair: Repair, damage: Damage, confidence: [u8], min_margin: Size) -> Bool {
  require confidence.size == damage.block_size, repair.fits(damage.block_size)

  spec hinted = Hinted { received: damage.received, confidence, min_margin }
  spec block = repair.applied_to(damage.received.bytes)
  claim if hinted.is_candidate(block) and damage.received.is_out_of_reach() { result }

  max_guesses = max(0, damage.check_size - damage.blank_count() - min_margin)
  doubtful = least_trusted(damage, confidence, max_guesses, proof_only(hinted))
  proof margins.reaches_every_candidate(hinted, block, max_guesses)
  with_best_margin(repair, damage, doubtful[..max_guesses], proof_only(hinted)).margin >= min_margin
}

// `damage` has every blank that isn't a guess, and `unguessed` is the repair that's in reach with
// just those, if there is one. It leaves less than `min_margin`, so it competes with the guesses.
fn search(damage: Damage, unguessed: Repair?, confidence: [u8], min_margin: Size) -> Outcome {
  require confidence.size == damage.block_size
  require if unguessed is some(repair) { repair.fits(damage.block_size) }
  spec hinted = Hinted { received: damage.received, confidence, min_margin }
  proved require hinted.needs_contest()

  // As a `proved require`, this would break an importer's `must not panic`.
  spec is_unguessed_right = if unguessed is some(repair) {
    damage.received.reaches(repair.applied_to(damage.received.bytes), 0)
  } else {
    damage.received.is_out_of_reach()
  }

  claim if is_unguessed_right {
    match result {
      :repaired(answer) => {
        block = answer.repair.applied_to(damage.received.bytes)
        answer.repair.fits(damage.block_size)
          and hinted.is_won_by(block)
          and hinted.reports(block, answer.margin, answer.guesses)
          and answer.guesses <= damage.check_size
      }
      :tied => hinted.is_tied()
      :no_candidate => hinted.has_no_candidate()
    }
  }

  proof standings.starts_unguessed(hinted)

  max_guesses = damage.check_size - damage.blank_count() - min_margin
  if max_guesses <= 0 {
    repair = unguessed else return :no_candidate
    proof if is_unguessed_right {
      distance.is_the_only_one(damage.received, standings.repaired_by(hinted, repair))
    }

    return :repaired(Answer.unguessed(repair, damage))
  }

  // Nobody vouched for a blank, so changing one overrules nothing.
  var stakes = [u8(0); 256]
  for position, level in confidence {
    stakes[position] = if damage.has_blank(u8(position)) { 0 } else { level }
  }

  doubtful = least_trusted(damage, confidence, max_guesses, proof_only(hinted))
  var guessing = copy damage, contest = Contest()
  if unguessed is some(repair) {
    spec empty = contest
    contest.enter(repair, stakes)
    proof repairs.score_is_right(repair, hinted, stakes)
    proof if is_unguessed_right { standings.starts_with_one(contest, empty, hinted, repair) }
  }

  for at, position in doubtful[..max_guesses] {
    // No byte is guessed twice.
    invariant every later in at..max_guesses { not guessing.has_blank(doubtful[later]) }
    invariant guessing.received == guessed(hinted, at)
      and guessing.blank_count() == damage.blank_count() + at
    invariant if is_unguessed_right {
      standings.is_fair(contest, hinted, at - (max_guesses - at) % 2)
    }

    prove order.is_next(hinted, at, position)
    guessing.add_blank(position)

    // Errors take check bytes in pairs. While there's an odd one over, the next guess is free, and
    // its try finds whatever this one would have.
    if (max_guesses - at - 1) % 2 == 1 { continue }

    proof standings.even_guess_is_try(hinted, at + 1, position)

    // While the leader is in reach, no other repair can be.
    if contest.leader is some(leader) and guessing.margin_of(leader) >= 0 {
      proof if is_unguessed_right {
        standings.leader_blocks_others(contest, hinted, at + 1, leader)
      }

      continue
    }

    spec before = contest
    if guessing.solve(min_margin) is some(repair) {
      contest.enter(repair, stakes)
      proof repairs.score_is_right(repair, hinted, stakes)
      proof if is_unguessed_right {
        standings.entry_is_fair(contest, before, hinted, at + 1, repair)
      }
    } else {
      // A try that finds nothing leaves the standings right.
      proof if is_unguessed_right { standings.finds_nothing_new(contest, hinted, at + 1) }
    }
  }

  proof if is_unguessed_right { standings.is_final(contest, hinted, max_guesses) }
  repair = contest.leader else return :no_candidate
  if contest.is_tied { return :tied }

  // A repair that needs no guess is reported with none, even if guesses would raise its margin.
  without_guesses = Answer.unguessed(repair, damage)
  if without_guesses.margin >= 0 { return :repaired(without_guesses) }

  answer = with_best_margin(repair, damage, doubtful[..max_guesses], proof_only(hinted))
  proof if is_unguessed_right {
    margins.best_of_all(
      hinted,
      standings.repaired_by(hinted, repair),
      answer.margin,
      answer.guesses,
      max_guesses,
    )
  }

  :repaired(answer)
}

// Lists the first `count` positions that aren't blanks, by rising confidence and then by position.
simd fn least_trusted(
  damage: Damage,
  confidence: [u8],
  count: Size,
  hinted: ProofOnly<Hinted>,
) -> [u8; 256] {
  require confidence.size == damage.block_size
  require count <= damage.block_size - damage.blank_count()
  proved require hinted.received == damage.received, hinted.confidence == confidence
  claim is_order(hinted, result, count)
  claim guessed(hinted, count).blank_count() == damage.blank_count() + count
  claim every i in 0..count {
    result[i] < damage.block_size and not damage.has_blank(result[i])
  }

  claim every i in 0..count {
    every j in 0..i { result[i] != result[j] }
  }

  // A key is a confidence and then a position. No position is 255, so `taken` is above them all.
  taken: u16 = 0xffff
  var keys = [taken; 256]
  for position, level in confidence {
    invariant keys.count(key => key != taken) == position - damage.blanks_before(position)
    invariant every p in 0..256 {
      keys[p] == if p < position { key_of(hinted, damage.received, p) } else { taken }
    }

    key = u16(level) * 256 + u16(position)
    keys[position] = if damage.has_blank(u8(position)) { taken } else { key }
  }

  proof order.starts_with_none(hinted)
  var positions = [u8(0); 256]
  for at in 0..count {
    invariant every p in 0..256 {
      if keys[p] != taken {
        p < confidence.size and keys[p] % 256 == p and not damage.has_blank(u8(p))
      }
    }

    invariant keys.count(key => key != taken) >= count - at
    invariant every p in 0..256 { keys[p] == key_of(hinted, guessed(hinted, at), p) }
    invariant guessed(hinted, at).blank_count() == damage.blank_count() + at

    // The positions so far are the model's first guesses.
    invariant is_order(hinted, positions, at)

    positions[at] = u8(least_of(keys) % 256)
    prove keys[positions[at]] != taken and every p in 0..256 { keys[positions[at]] <= keys[p] }
    proof order.least_is_next(hinted, at, positions[at])
    keys[positions[at]] = taken
  }

  positions
}

spec fn key_of(hinted: Hinted, so_far: Received, at: Int) -> Int {
  if so_far.is_blank.get(at) == some(false) {
    Int(model.term(hinted.confidence, at)) * 256 + at
  } else {
    0xffff
  }
}

inline fn least_of(keys: [u16; 256]) -> u16 {
  claim keys.has(result) and every key in keys { result <= key }

  var least = keys[0]
  for key in keys { least = min(least, key) }
  least
}

// A right guess turns an error into a blank, which saves a check byte, and a wrong one wastes one.
fn with_best_margin(
  repair: Repair,
  damage: Damage,
  doubtful: [u8],
  hinted: ProofOnly<Hinted>,
) -> Answer {
  spec block = repair.applied_to(hinted.received.bytes)
  require repair.fits(damage.block_size)
  proved require hinted.received == damage.received
  proved require is_order(hinted, doubtful, doubtful.size)
  claim result.repair == repair
  claim margins.is_best_up_to(hinted, block, result.margin, result.guesses, doubtful.size)

  proof order.starts_with_none(hinted)
  var best = Answer.unguessed(repair, damage)
  var margin = best.margin
  for at, position in doubtful {
    invariant margin == guessed(hinted, at).margin(block)
    invariant margins.is_best_up_to(hinted, block, best.margin, best.guesses, at)

    proof margins.one_guess(hinted, block, at, position)
    prove repair.positions().has(position) == (repair.flips_at(position) != 0)
    prove block[position] == hinted.received.bytes[position] ^ repair.flips_at(position)
    prove repair.positions().has(position)
      == (hinted.received.bytes[position] != model.term(block, position))
    margin += if repair.positions().has(position) { 1 } else { -1 }
    if margin > best.margin { (best.margin, best.guesses) = (margin, at + 1) }
  }

  best
}

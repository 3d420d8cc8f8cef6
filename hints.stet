// Looks for repairs past the usual limit. A byte whose confidence is 0 is *lost*, and is a blank.
// If that gives no repair with enough margin, this guesses that the least trusted of the others are
// blanks too, which is Forney's generalized minimum distance decoding.
import ./answer { Answer }
import ./contest { Contest }
import ./damage { Damage }
import ./model { Hinted, Received }
import ./proofs/distance
import ./proofs/lost
import ./proofs/margins
import ./proofs/order { guessed, is_order }
import ./proofs/outcomes
import ./proofs/repairs
import ./proofs/standings
import ./repair { Repair, same_block_is_same_repair }
import ./trust { Trust }

must not panic

pub type Outcome = repaired(Answer) | tied | no_candidate

// It's the repair that's in reach with no guess, or none if no repair is.
spec fn is_unguessed(unguessed: Repair?, received: Received) -> Bool {
  if unguessed is some(repair) {
    received.reaches(repair.applied_to(received.bytes), 0)
  } else {
    received.is_out_of_reach()
  }
}

// `declared` has the caller's own blanks, and `plain` is what plain decoding made of it.
// If it were `pub`, every program that imports the package would have to prove its
// `proved require`.
internal fn decide(declared: Damage, plain: Repair?, trust: Trust) -> Outcome {
  require trust.confidence.size == declared.block_size
  require if plain is some(repair) { repair.fits(declared.block_size) }
  spec hinted = trust.about(declared.received)
  proved require is_unguessed(plain, declared.received)
  claim match result {
    :repaired(answer) => answer.is_right(hinted)
    :tied => hinted.ends_in_tie()
    :no_candidate => hinted.ends_too_damaged()
  }

  if plain is some(repair) { return :repaired(account_for(repair, declared, trust)) }

  if not trust.has_lost { return settle(declared, none, trust) }

  // If there are too many lost bytes to be blanks, no guess could help.
  proof if hinted.with_lost().received.blank_count() > declared.check_size {
    lost.too_many_blanks(hinted)
  }

  damage = declared.with_lost(trust.confidence) else return :no_candidate
  settle(damage, damage.solve(0), trust)
}

// A plain repair stands whatever the hints say. It has no guesses, and the margin that the lost
// bytes leave it. If that's below 0, they leave too few check bytes to support the repair.
fn account_for(repair: Repair, declared: Damage, trust: Trust) -> Answer {
  require trust.confidence.size == declared.block_size, repair.fits(declared.block_size)
  proved require declared.received.reaches(repair.applied_to(declared.received.bytes), 0)
  claim result.is_right(trust.about(declared.received))

  // With a margin of 0 or more it's still in reach, so there would be no guessing.
  margin = declared.margin_with_lost(repair, trust.confidence)
  if margin < 0 and as_guessed_winner(repair, declared, trust) is some(answer) { return answer }
  Answer { repair, margin, guesses: 0 }
}

// The one exception to that rule for the margin. A 0 on a good byte wastes a check byte, which can
// take a right repair's margin below 0. But if counting the lost bytes as blanks gives no repair,
// and this one then wins among the guesses, the hints support it, and it has a winner's margin.
inline fn as_guessed_winner(repair: Repair, declared: Damage, trust: Trust) -> Answer? {
  require trust.confidence.size == declared.block_size, repair.fits(declared.block_size)
  spec hinted = trust.about(declared.received)
  spec with_lost = hinted.with_lost()
  spec block = repair.applied_to(declared.received.bytes)
  claim (result is not none)
    == (with_lost.received.is_out_of_reach() and with_lost.is_won_by(block))
  claim if result is some(answer) {
    answer.repair == repair
      and with_lost.reports(block, answer.margin, answer.guesses)
      and answer.guesses <= declared.check_size
  }

  proof if with_lost.received.blank_count() > declared.check_size { lost.too_many_blanks(hinted) }
  proof if with_lost.is_won_by(block) { outcomes.outcomes_differ(with_lost, block) }

  damage = try declared.with_lost(trust.confidence)
  if not is_candidate(repair, damage, trust) { return none }
  if damage.solve(0) is not none { return none }

  :repaired(winner) = search(damage, none, trust) else return none
  proof same_block_is_same_repair(winner.repair, repair, declared.received.bytes)
  if winner.repair == repair { winner } else { none }
}

// Whether guessing would find this repair. Asking is much quicker than a search that doesn't.
fn is_candidate(repair: Repair, damage: Damage, trust: Trust) -> Bool {
  require trust.confidence.size == damage.block_size, repair.fits(damage.block_size)

  spec hinted = trust.about(damage.received)
  spec block = repair.applied_to(damage.received.bytes)
  claim if hinted.is_candidate(block) and damage.received.is_out_of_reach() { result }

  count = max_guesses(damage, trust)
  doubtful = least_trusted(damage, trust.confidence, count, proof_only(hinted))
  proof margins.reaches_every_candidate(hinted, block, count)
  var answer = Answer.unguessed(repair, damage)
  raise_margin(edit answer, doubtful[..count], proof_only(hinted))
  answer.margin >= trust.min_margin
}

// Each guess takes a check byte, and the minimum margin has to be left.
fn max_guesses(damage: Damage, trust: Trust) -> Size {
  max(0, damage.check_size - damage.blank_count() - trust.min_margin)
}

// For a block that plain decoding can't repair. `damage` has the lost bytes as blanks too.
inline fn settle(damage: Damage, unguessed: Repair?, trust: Trust) -> Outcome {
  require trust.confidence.size == damage.block_size
  require if unguessed is some(repair) { repair.fits(damage.block_size) }
  proved require is_unguessed(unguessed, damage.received)
  spec hinted = trust.about(damage.received)
  claim match result {
    :repaired(answer) => {
      block = answer.repair.applied_to(damage.received.bytes)
      answer.repair.fits(damage.block_size)
        and hinted.leads_to(block)
        and hinted.reports(block, answer.margin, answer.guesses)
        and answer.guesses <= damage.check_size
    }
    :tied => hinted.needs_contest() and hinted.is_tied()
    :no_candidate => hinted.has_no_candidate()
  }

  proof if hinted.needs_contest() { standings.starts_unguessed(hinted) }

  // A repair that needs no guess is taken if it leaves the minimum margin, or can have no rival.
  can_guess = max_guesses(damage, trust) > 0
  if unguessed is some(repair) {
    proof distance.is_the_only_one(damage.received, standings.repaired_by(hinted, repair))
    if not can_guess or damage.margin_of(repair) >= trust.min_margin {
      return :repaired(Answer.unguessed(repair, damage))
    }
  }

  if can_guess { search(damage, unguessed, trust) } else { :no_candidate }
}

// Finds the candidate that overrules the least confidence, among the guessed ones and `unguessed`.
fn search(damage: Damage, unguessed: Repair?, trust: Trust) -> Outcome {
  require trust.confidence.size == damage.block_size
  require if unguessed is some(repair) { repair.fits(damage.block_size) }
  spec hinted = trust.about(damage.received)
  proved require is_unguessed(unguessed, damage.received), hinted.needs_contest()
  claim match result {
    :repaired(answer) => {
      block = answer.repair.applied_to(damage.received.bytes)
      answer.repair.fits(damage.block_size)
        and hinted.is_won_by(block)
        and hinted.reports(block, answer.margin, answer.guesses)
        and answer.guesses <= damage.check_size
    }
    :tied => hinted.is_tied()
    :no_candidate => hinted.has_no_candidate()
  }

  stakes = stakes_of(damage, trust)
  var contest = open_contest(unguessed, stakes, proof_only(hinted))
  count = max_guesses(damage, trust)
  doubtful = least_trusted(damage, trust.confidence, count, proof_only(hinted))
  enter_guesses(edit contest, damage, doubtful[..count], stakes, trust)

  proof standings.is_final(contest, hinted, count)
  winner = contest.leader else return :no_candidate
  if contest.is_tied { return :tied }
  :repaired(report(winner, damage, doubtful[..count], proof_only(hinted)))
}

// What changing each byte would overrule. Nobody vouched for a blank, so there it's nothing.
inline fn stakes_of(damage: Damage, trust: Trust) -> [u8; 256] {
  require trust.confidence.size == damage.block_size
  claim repairs.are_stakes(result, trust.about(damage.received), 255)

  var stakes = [u8(0); 256]
  for position, level in trust.confidence {
    stakes[position] = if damage.has_blank(u8(position)) { 0 } else { level }
  }

  stakes
}

// The contest as it stands before any guess.
inline fn open_contest(
  unguessed: Repair?,
  stakes: [u8; 256],
  hinted: ProofOnly<Hinted>,
) -> Contest {
  proved require is_unguessed(unguessed, hinted.received), hinted.needs_contest()
  proved require repairs.are_stakes(stakes, hinted, 255)
  proved require if unguessed is some(repair) { repair.is_before(hinted.confidence.size) }
  claim standings.is_fair(result, hinted, 0) and standings.is_fair(result, hinted, -1)

  proof standings.starts_unguessed(hinted)
  var contest = Contest()
  if unguessed is some(repair) {
    spec empty = contest
    contest.enter(repair, stakes)
    proof repairs.score_is_right(repair, hinted, stakes)
    proof standings.starts_with_one(contest, empty, hinted, repair)
  }

  contest
}

// Makes a blank of each doubtful byte in turn, and enters every repair that comes into reach.
inline fn enter_guesses(
  edit contest: Contest,
  damage: Damage,
  doubtful: [u8],
  stakes: [u8; 256],
  trust: Trust,
) {
  require trust.confidence.size == damage.block_size, doubtful.size == max_guesses(damage, trust)
  spec hinted = trust.about(damage.received)
  proved require is_order(hinted, doubtful, doubtful.size), repairs.are_stakes(stakes, hinted, 255)
  proved require standings.is_fair(contest, hinted, -(doubtful.size % 2))
  claim standings.is_fair(contest, hinted, doubtful.size)

  var guessing = copy damage
  for at, position in doubtful {
    invariant guessing.received == guessed(hinted, at)
      and guessing.blank_count() == damage.blank_count() + at
    invariant standings.is_fair(contest, hinted, at - (doubtful.size - at) % 2)

    prove order.is_next(hinted, at, position)
    guessing.add_blank(position)

    // Errors take check bytes in pairs. While there's an odd one over, the next guess is free, and
    // its try finds whatever this one would have.
    if (doubtful.size - at - 1) % 2 == 1 { continue }

    proof standings.even_guess_is_try(hinted, at + 1, position)

    // While the leader is in reach, no other repair can be.
    if contest.leader is some(leader) and guessing.margin_of(leader) >= 0 {
      proof standings.leader_blocks_others(contest, hinted, at + 1, leader)
      continue
    }

    spec before = contest
    if guessing.solve(trust.min_margin) is some(repair) {
      contest.enter(repair, stakes)
      proof repairs.score_is_right(repair, hinted, stakes)
      proof standings.entry_is_fair(contest, before, hinted, at + 1, repair)
    } else {
      // A try that finds nothing leaves the standings right.
      proof standings.finds_nothing_new(contest, hinted, at + 1)
    }
  }
}

// A winner that needs no guess is reported with none, even if guesses would raise its margin.
inline fn report(
  winner: Repair,
  damage: Damage,
  doubtful: [u8],
  hinted: ProofOnly<Hinted>,
) -> Answer {
  require winner.fits(damage.block_size)
  spec block = standings.repaired_by(hinted, winner)
  proved require hinted.received == damage.received, is_order(hinted, doubtful, doubtful.size)
  proved require margins.is_last(hinted, doubtful.size),
    margins.is_reached(hinted, block, doubtful.size)
  claim result.repair == winner and result.guesses <= doubtful.size
  claim hinted.reports(block, result.margin, result.guesses)

  var answer = Answer.unguessed(winner, damage)
  if answer.margin < 0 {
    raise_margin(edit answer, doubtful, hinted)
    proof margins.best_of_all(hinted, block, answer.margin, answer.guesses, doubtful.size)
  }

  answer
}

// Lists the first `count` positions that aren't blanks, by rising confidence and then by position.
simd fn least_trusted(
  damage: Damage,
  confidence: [u8],
  count: Size,
  hinted: ProofOnly<Hinted>,
) -> [u8; 256] {
  require confidence.size == damage.block_size
  require count <= damage.block_size - damage.blank_count()
  proved require hinted.received == damage.received, hinted.confidence == confidence
  claim is_order(hinted, result, count)
  claim guessed(hinted, count).blank_count() == damage.blank_count() + count
  claim every i in 0..count {
    result[i] < damage.block_size and not damage.has_blank(result[i])
  }

  claim every i in 0..count {
    every j in 0..i { result[i] != result[j] }
  }

  // A key is a confidence and then a position. No position is 255, so `taken` is above them all.
  taken: u16 = 0xffff
  var keys = [taken; 256]
  for position, level in confidence {
    invariant keys.count(key => key != taken) == position - damage.blanks_before(position)
    invariant every p in 0..256 {
      keys[p] == if p < position { key_of(hinted, damage.received, p) } else { taken }
    }

    key = u16(level) * 256 + u16(position)
    keys[position] = if damage.has_blank(u8(position)) { taken } else { key }
  }

  proof order.starts_with_none(hinted)
  var positions = [u8(0); 256]
  for at in 0..count {
    invariant every p in 0..256 {
      if keys[p] != taken {
        p < confidence.size and keys[p] % 256 == p and not damage.has_blank(u8(p))
      }
    }

    invariant keys.count(key => key != taken) >= count - at
    invariant every p in 0..256 { keys[p] == key_of(hinted, guessed(hinted, at), p) }
    invariant guessed(hinted, at).blank_count() == damage.blank_count() + at

    // The positions so far are the model's first guesses.
    invariant is_order(hinted, positions, at)

    positions[at] = u8(least_of(keys) % 256)
    prove keys[positions[at]] != taken and every p in 0..256 { keys[positions[at]] <= keys[p] }
    proof order.least_is_next(hinted, at, positions[at])
    keys[positions[at]] = taken
  }

  positions
}

spec fn key_of(hinted: Hinted, so_far: Received, at: Int) -> Int {
  if so_far.is_blank.get(at) == some(false) {
    Int(model.term(hinted.confidence, at)) * 256 + at
  } else {
    0xffff
  }
}

inline fn least_of(keys: [u16; 256]) -> u16 {
  claim keys.has(result) and every key in keys { result <= key }

  var least = keys[0]
  for key in keys { least = min(least, key) }
  least
}

// Gives an answer that has no guesses the number of them that leaves it the most margin. A right
// guess turns an error into a blank, which saves a check byte, and a wrong one wastes one.
fn raise_margin(edit answer: Answer, doubtful: [u8], hinted: ProofOnly<Hinted>) {
  spec block = (old answer).repair.applied_to(hinted.received.bytes)
  proved require answer.guesses == 0, answer.margin == hinted.received.margin(block)
  proved require is_order(hinted, doubtful, doubtful.size)
  claim answer.repair == (old answer).repair
  claim margins.is_best_up_to(hinted, block, answer.margin, answer.guesses, doubtful.size)

  proof order.starts_with_none(hinted)
  var margin = answer.margin
  for at, position in doubtful {
    invariant margin == guessed(hinted, at).margin(block)
    invariant margins.is_best_up_to(hinted, block, answer.margin, answer.guesses, at)

    is_right = answer.repair.positions().has(position)
    proof margins.one_guess(hinted, block, at, position)
    prove is_right == (answer.repair.flips_at(position) != 0)
    prove is_right == (hinted.received.bytes[position] != model.term(block, position))
    margin += if is_right { 1 } else { -1 }
    if margin > answer.margin { (answer.margin, answer.guesses) = (margin, at + 1) }
  }
}

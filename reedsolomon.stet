// A Reed-Solomon codec for short messages.
//
// A block is a message followed by its check bytes, and has at most 255 bytes. The code is the one
// in QR codes: read as a polynomial over GF(256) with its highest term first, a valid block is zero
// at 2^0, 2^1 and so on, with one such root for each check byte.
//
// The rules that the claims cite by number are those in NOTES.md.

pub module

part frames

import ./answer { Answer }
import ./field
import ./damage { Damage }
import ./hints
import ./interleaving { Blanks }
import ./model {
  Framed, Hinted, Hints, are_changes, as_received, block_of, is_valid, is_well_formed, times,
  two_to,
}
import ./proofs/blanks as declaring
import ./proofs/columns
import ./proofs/distance
import ./proofs/encoding
import ./proofs/framing
import ./proofs/layout
import ./proofs/lost
import ./repair { Repair }
import ./room { Room }
import ./rows { Row }
import ./trust { Trust }

must not panic

// Each position in a block needs a power of 2 to itself, and the field has only so many.
pub const max_block_size = field.period

// How many check bytes a block has.
pub type CheckSize = Int where 1 <= it < max_block_size

// The arguments don't describe a block of this codec.
pub type BadInput =
  | message_too_long
  | wrong_block_size
  | blank_outside_block(u8)
  | wrong_confidence_size

BadInput is Shown {
  fn text(self) -> Text {
    match self {
      :message_too_long => "the message and its check bytes would be over {max_block_size} bytes"
      :wrong_block_size => "the block isn't the size of a message and its check bytes"
      :blank_outside_block(position) => "the blank at {position} is past the end of the block"
      :wrong_confidence_size => "there has to be one confidence for each byte of the block"
    }
  }
}

// It names something that really is wrong with a decoder's arguments.
spec fn BadInput.is_true_of(self, block_size: Int, blanks: [u8], check_size: Int) -> Bool {
  match self {
    :wrong_block_size => not (check_size <= block_size <= 255)
    :blank_outside_block(position) => blanks.has(position) and position >= block_size
    :message_too_long | :wrong_confidence_size => false
  }
}

// The block couldn't be repaired. Only a decode with hints can end in a tie.
pub type Unreadable = too_damaged | tie

Unreadable is Shown {
  fn text(self) -> Text {
    match self {
      :too_damaged => "the block has more damage than its check bytes can repair"
      :tie => "two different repairs overrule the same amount of confidence"
    }
  }
}

// It has its own copy of the message, so the block's buffer can be used again at once.
pub type Decoded {
  message_slots: [u8; max_block_size],
  message_size: Size,
  // The check bytes that the repair didn't need. Each error takes two, and each blank or lost byte
  // one. Below 0, too many bytes were lost to support the repair, and the message may be wrong.
  pub readonly margin: Int,
  // How many doubtful bytes were treated as blanks. A byte whose confidence is 0 isn't a guess.
  pub readonly guesses: Size,
  repair: Repair,
} where message_size <= max_block_size

// It has no message until `finish` gives it one.
inline fn Decoded.new(answer: Answer) -> Decoded {
  Answer { repair, margin, guesses } = answer
  Decoded { message_slots: [0; max_block_size], message_size: 0, margin, guesses, repair }
}

pub fn Decoded.message(self) -> [u8] { @message_slots[..@message_size] }

// The positions in the block whose bytes were changed, in rising order. Check bytes count too.
pub fn Decoded.changed(self) -> [u8] { @repair.positions() }

// The message is the front of the repaired block, and the changed positions are the right ones.
pub spec fn Decoded.describes(self, received: [u8], repaired: [u8], check_size: Size) -> Bool {
  check_size <= repaired.size
    and @message() == repaired[..repaired.size - check_size]
    and are_changes(@changed(), received, repaired, repaired.size)
}

// Check bytes are linear in the message, so `unit_checks` has those of a message that's a single 1,
// for each place that the 1 can be. Each list holds the next 32 of them.
pub type Codec { pub readonly check_size: CheckSize, unit_checks: List<[Row; max_block_size]> }
  where unit_checks.size == rows.needed_for(check_size)
  claim encoding.has_remainders(@unit_checks, @check_size, @check_size)

// This allocates, so make a codec once and use it for every block.
pub fn Codec.new(check_size: CheckSize) -> Codec {
  claim result.check_size == check_size

  generator = generator_of(check_size)
  var unit_checks = List.filled(rows.needed_for(check_size), [rows.zero; max_block_size])

  // The remainder of a power of x, divided by the generator. Each pass raises the power by one.
  var remainder = [u8(0); max_block_size]
  remainder[0] = 1
  prove every n in 0..check_size {
    model.value_at(remainder, check_size, two_to(n)) == columns.raised(two_to(n), check_size - 1)
  } by {
    encoding.first_remainder(remainder, check_size, two_to(n))
  }

  for place in reverse check_size..max_block_size {
    // A 1 at `place` stands for x^(check_size + 254 - place), and the later places are done.
    invariant encoding.is_remainder(remainder, check_size, check_size + max_block_size - 1 - place)
      and encoding.has_remainders(unit_checks, check_size, place)

    spec before = remainder
    carry = remainder[0]
    for at in 0..check_size {
      remainder[at] = remainder[at + 1] ^ field.multiply(carry, generator[at + 1])
    }

    proof encoding.next_remainder(
      remainder,
      before,
      generator,
      check_size,
      check_size + 253 - place,
    )
    spec stored = unit_checks
    for strip, edit places in unit_checks {
      checks = remainder[..check_size].chunk_up_to(strip, rows.width)
      places[place][..checks.size].copy_from(checks)
    }

    proof encoding.remainder_is_stored(unit_checks, stored, remainder, check_size, place)
  }

  Codec { check_size, unit_checks }
}

// The polynomial that every valid block is a multiple of, with its highest term first.
fn generator_of(check_size: CheckSize) -> [u8; max_block_size] {
  claim encoding.is_generator(result, check_size)

  var generator = [u8(0); max_block_size]
  generator[0] = 1
  for degree in 0..check_size {
    invariant encoding.is_generator(generator, degree)
    invariant every at in degree + 1..max_block_size { generator[at] == 0 }

    spec before = generator
    root = field.power_of_two(u8(degree))
    for at in reverse 0..degree + 1 {
      invariant every i in 0..max_block_size {
        generator[i]
          == if at < i <= degree + 1 { before[i] ^ times(before[i - 1], root) } else { before[i] }
      }

      generator[at + 1] ^= field.multiply(generator[at], root)
    }

    proof encoding.generator_grows(generator, before, degree)
  }

  generator
}

pub fn Codec.max_message_size(self) -> Size {
  claim result + @check_size == 255

  max_block_size - @check_size
}

// Fills `block` with the message and then its check bytes. It has to be exactly that size.
pub fn Codec.encode(self, message: [u8], edit block: [u8]) fails BadInput {
  claim fails == (block.size != message.size + @check_size or block.size > 255)
  claim if fails {
    if message.size + @check_size > 255 { fails :message_too_long } else { fails :wrong_block_size }
  }

  claim if succeeds { block[..message.size] == message } else { block == old block }
  claim if succeeds { is_valid(block, @check_size) }
  claim never allocates
  claim terminates

  if message.size > @max_message_size() { fail :message_too_long }
  if block.size != message.size + @check_size { fail :wrong_block_size }

  spec all_checks = encoding.checks_of(@unit_checks, message, @check_size, message.size)
  for strip, places in @unit_checks {
    invariant every at in 0..min(strip * rows.width, @check_size) {
      block[message.size + at] == all_checks[at]
    }

    sum = rows.weighted_sum(places.last_items(message.size), message)
    edit checks = block[message.size..].chunk_up_to(strip, rows.width)
    checks.copy_from(sum[..checks.size])
  }

  block[..message.size].copy_from(message)
  proof encoding.block_is_valid(@unit_checks, message, @check_size, block)
}

// Repairs a block in place. `blanks` has the positions of any bytes that are known to be lost, in
// any order. It succeeds whenever twice the errors plus the blanks don't exceed the check bytes.
pub fn Codec.decode(self, edit block: [u8], blanks: [u8] = []) -> Decoded
    fails BadInput | Unreadable {
  spec is_good_input = is_well_formed(old block, blanks, @check_size)
  spec received = as_received(old block, blanks, @check_size)

  // Bad input is refused as such, whatever the damage.
  claim if fails {
    if is_good_input { fails Unreadable.too_damaged } else { fails BadInput }
  }

  claim if fails BadInput(problem) { problem.is_true_of(block.size, blanks, @check_size) }

  // Rule 1: whichever block was sent, it comes back if the damage is within the limit.
  claim if is_good_input {
    every sent: List<u8> {
      if received.reaches(sent, 0) { succeeds and block == sent }
    }
  }

  // Rules 2 and 3: a failure changes nothing, and a success leaves a valid block and describes it.
  claim if succeeds { result.describes(old block, block, @check_size) } else { block == old block }
  claim if succeeds {
    is_good_input
      and received.could_be(block)
      and result.margin == received.margin(block)
      and result.margin >= 0
      and result.guesses == 0
  }

  // Rules 9 and 10, with `must not panic`.
  claim never allocates
  claim terminates

  answer = plain_answer(@assess(block, blanks))
  proof distance.is_the_only_one(received, answer.repair.applied_to(block))
  var decoded = Decoded(answer)
  @finish(edit block, edit decoded)
  decoded
}

// Does what `decode` does, and if that fails, treats more and more of the least trusted bytes as
// blanks. `confidence` has a number for each byte of the block, which is higher for one that's more
// trusted. Of the repairs that this finds, the one whose changed bytes have the lowest total wins.
//
// A confidence of 0 means that the byte was lost, so it's a blank and not a guess. But 0s never
// cost a repair that `decode` would make: where they would, it stands with a margin below 0.
//
// A guessed repair only counts if it leaves `min_margin` check bytes unspent, to confirm it. With
// 0, even pure noise gets "repaired". Each one more makes that about 256 times rarer, and 2 is a
// good start. A repair that needs only the lost bytes is taken at once if it leaves as many, and
// otherwise has to beat the guessed ones.
pub fn Codec.decode_with_hints(
  self,
  edit block: [u8],
  confidence: [u8],
  min_margin: Size,
  blanks: [u8] = [],
) -> Decoded fails BadInput | Unreadable {
  spec is_good_input =
    is_well_formed(old block, blanks, @check_size) and confidence.size == (old block).size
  spec received = as_received(old block, blanks, @check_size)
  spec hinted = Hinted { received, confidence, min_margin }
  spec with_lost = hinted.with_lost()

  // Bad input is refused as such, whatever the damage.
  claim (fails BadInput) == not is_good_input
  claim if fails BadInput(problem) {
    problem.is_true_of(block.size, blanks, @check_size)
      or (problem == :wrong_confidence_size and confidence.size != block.size)
  }

  // Rule 1: a block that's within the limit comes back, whatever the hints say.
  claim if is_good_input {
    every sent: List<u8> {
      if received.reaches(sent, 0) { succeeds and block == sent }
    }
  }

  // Rules 2 and 3: a failure changes nothing, and a success leaves a valid block and describes it.
  claim if succeeds { result.describes(old block, block, @check_size) } else { block == old block }
  claim if succeeds { is_valid(block, @check_size) }

  // Rules 3 and 4, and the other rules for lost bytes and guesses: this is the whole answer. The
  // claims for rules 4 to 6 below spell out what follows from it.
  claim if is_good_input {
    if succeeds {
      hinted.ends_in_repair(block, result.margin, result.guesses)
    } else if fails Unreadable.tie {
      hinted.ends_in_tie()
    } else {
      fails Unreadable.too_damaged and hinted.ends_too_damaged()
    }
  }

  // Rule 4: past the limit, a repair with too little margin has beaten every guessed one.
  claim if is_good_input
      and received.is_out_of_reach()
      and succeeds
      and result.margin < min_margin {
    every other: List<u8> {
      if with_lost.is_candidate(other) and other != block {
        with_lost.overruled_by(other) > with_lost.overruled_by(block)
      }
    }
  }

  // Rule 5: hints with no 0 change nothing within the limit, and past it the guesses decide.
  claim if is_good_input and not confidence.has(0) and not received.is_out_of_reach() {
    succeeds and result.margin == received.margin(block) and result.guesses == 0
  }

  claim if is_good_input and not confidence.has(0) and received.is_out_of_reach() {
    if succeeds {
      hinted.is_won_by(block)
        and hinted.is_best_margin(block, result.margin, result.guesses)
        and result.margin >= min_margin
        and result.guesses > 0
    } else if fails Unreadable.tie {
      hinted.is_tied()
    } else {
      fails Unreadable.too_damaged and hinted.has_no_candidate()
    }
  }

  // The margin's bounds, for rules 5 and 6. It's only below 0 for plain decoding's repair, with a
  // byte lost, and a lost byte never counts as confirming a repair. Rules 6 and 7 themselves are
  // about what was sent, so they're laws in proved.stet.
  claim if succeeds and result.margin < 0 { confidence.has(0) and received.reaches(block, 0) }
  claim if is_good_input and succeeds {
    result.margin <= @check_size - with_lost.received.blank_count()
  }

  // Rules 9 and 10, with `must not panic`.
  claim never allocates
  claim terminates

  if confidence.size != block.size { fail BadInput.wrong_confidence_size }

  // If `assess` finds more blanks than check bytes, no guess could have helped.
  proof if is_good_input and received.blank_count() > @check_size { lost.too_many_blanks(hinted) }
  proof if is_good_input and not confidence.has(0) { lost.none_is_lost(hinted) }

  // A block alone is the only block of a frame of depth 1.
  proof layout.only_block_is_frame(confidence)
  damage = @assess(block, blanks)
  var decoded = with_hinted_answer(damage, Trust(confidence, min_margin), 1, 0, Decoded.new)
  @finish(edit block, edit decoded)
  proof lost.repair_is_final(hinted, block, decoded.margin, decoded.guesses)
  decoded
}

// One block's answer without hints, whether it's alone or in a frame.
inline fn plain_answer(damage: Damage) -> Answer fails Unreadable {
  spec received = damage.received
  claim if succeeds {
    block = result.repair.applied_to(received.bytes)
    result.repair.fits(damage.block_size)
      and received.reaches(block, 0)
      and result.margin == received.margin(block)
      and result.guesses == 0
  } else {
    fails :too_damaged and received.is_out_of_reach()
  }

  repair = damage.solve(0) else fail :too_damaged
  Answer.unguessed(repair, damage)
}

// Works out one block's answer with hints, and gives it to `use`. It's block `index` of the frame
// that `trust` is about. Returning the answer would copy it, which slows a short block by a tenth.
// A `use` that has a `require` about the answer makes this much slower to prove, for importers too.
inline fn with_hinted_answer<R: Owned>(
  damage: Damage,
  trust: Trust,
  depth: Depth,
  index: Size,
  use: fn(Answer) -> R,
) -> R fails Unreadable {
  require index < depth, trust.confidence.size <= depth * max_block_size
  spec confidence = block_of(trust.confidence, depth, index)
  spec hinted = Hinted { received: damage.received, confidence, min_margin: trust.min_margin }
  proved require confidence.size == damage.block_size

  proof layout.block_is_strided(trust.confidence, depth, index)

  // Most blocks end here, so their own hints are never gathered.
  plain = damage.solve(0)
  if plain is some(repair) and not trust.has_lost {
    proof lost.plain_repair_stands(hinted, repair.applied_to(damage.received.bytes))
    return use(Answer.unguessed(repair, damage))
  }

  proof layout.only_block_is_frame(trust.confidence)
  var slots = [u8(0); max_block_size]
  own_trust = if depth == 1 {
    trust
  } else {
    size = interleaving.gather(edit slots, trust.confidence, depth, index)
    Trust(slots[..size], trust.min_margin)
  }

  match hints.decide(damage, plain, own_trust) {
    :repaired(answer) => use(answer)
    :tied => fail :tie
    :no_candidate => fail :too_damaged
  }
}

fn Codec.assess(self, block: [u8], blanks: [u8]) -> Damage {
  spec received = as_received(block, blanks, @check_size)
  claim if not is_well_formed(block, blanks, @check_size) {
    fails BadInput
  } else if received.blank_count() > @check_size {
    fails Unreadable.too_damaged
  } else {
    succeeds and result.received == received
  }

  claim if fails BadInput(problem) { problem.is_true_of(block.size, blanks, @check_size) }

  if not (@check_size <= block.size <= max_block_size) { fail BadInput.wrong_block_size }
  for position in blanks {
    if position >= block.size { fail BadInput.blank_outside_block(position) }
  }

  var damage = Damage(block, @check_size)
  for at, position in blanks {
    invariant damage.received == as_received(block, blanks[..at], @check_size)

    proof declaring.declares_next(block, blanks, @check_size, at)
    proof declaring.later_only_add(block, blanks, @check_size, at + 1)
    if damage.has_blank(position) { continue }
    if damage.blank_count() == @check_size { fail Unreadable.too_damaged }
    damage.add_blank(position)
  }

  damage
}

// Makes the repair, and copies out the message. It's the only place where decoding writes to the
// block, and nothing can fail after it.
fn Codec.finish(self, edit block: [u8], edit decoded: Decoded) {
  require @check_size <= block.size <= max_block_size, decoded.repair.fits(block.size)
  claim decoded.describes(old block, block, @check_size)
  claim block == (old decoded).repair.applied_to(old block)
  claim decoded.margin == (old decoded).margin, decoded.guesses == (old decoded).guesses

  decoded.repair.apply(edit block)
  size = block.size - @check_size
  decoded.message_size = size
  decoded.message_slots[..size].copy_from(block[..size])
}

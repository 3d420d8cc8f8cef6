// Bytes at confidence 0, in a single block.
import random
import ./helpers {
  answer_to, as_bytes, case_of, damaged, doubting, encoded, hello_answer, hello_case, positions_in,
  reachable_blocks, span,
}
import ./reedsolomon { Codec, Unreadable }
import ./slow

test "a byte at confidence 0 is a blank, and one at confidence 1 is only guessed at" {
  var case = hello_case(span(2, 9), lost: span(2, 9))
  expect answer_to(case) == hello_answer(span(2, 9), margin: 0, guesses: 0)

  case.confidence[2..10].fill(1)
  expect answer_to(case) == :too_damaged
}

test "lost bytes join the declared blanks, and one that's both counts once" {
  case = slow.Case { ..hello_case(span(2, 9), lost: span(2, 7)), blanks: span(6, 9) }
  expect answer_to(case) == hello_answer(span(2, 9), margin: 0, guesses: 0)
}

test "a lost byte takes one check byte, even if it was right" {
  expect answer_to(hello_case(span(0, 2), lost: span(0, 3)))
    == hello_answer(span(0, 2), margin: 4, guesses: 0)
  expect answer_to(hello_case([], lost: span(0, 2))) == hello_answer([], margin: 5, guesses: 0)
}

test "a repair of lost bytes and errors needn't leave the minimum margin" {
  wrong = span(0, 3) + [10, 15]
  expect answer_to(hello_case(wrong, lost: span(0, 3)))
    == hello_answer(wrong, margin: 0, guesses: 0)
}

test "a repair of lost bytes that has no rival keeps its margin, even if guessing finds it too" {
  wrong = span(0, 3) + [10, 15]
  expect answer_to(hello_case(wrong, lost: span(0, 3), doubted: [10, 15]))
    == hello_answer(wrong, margin: 0, guesses: 0)
  expect answer_to(slow.Case { ..hello_case(span(2, 9), lost: span(2, 9)), min_margin: 8 })
    == hello_answer(span(2, 9), margin: 0, guesses: 0)
}

test "if the lost bytes aren't enough, guessing goes on among the others" {
  case = hello_case(span(0, 5), lost: span(0, 2), doubted: span(3, 5))
  expect answer_to(case) == hello_answer(span(0, 5), margin: 2, guesses: 3)
  expect answer_to(slow.Case { ..case, min_margin: 3 }) == :too_damaged
}

test "more lost bytes than check bytes are refused, and not guessed into a wrong message" {
  case = slow.Case { ..hello_case(span(2, 10), lost: span(2, 10)), min_margin: 0 }
  expect answer_to(case) == :too_damaged
}

test "0s on good bytes can't lose a block that's within the limit, but they take its margin" {
  expect answer_to(hello_case([], lost: span(0, 7))) == hello_answer([], margin: 0, guesses: 0)
  expect answer_to(hello_case([], lost: span(0, 8))) == hello_answer([], margin: -1, guesses: 0)

  // As blanks, one of these would leave no repair, and eight would leave a wrong one.
  lost = span(10, each(10, 17))
  expect answer_to(hello_case(span(6, 9), lost))
    == hello_answer(span(6, 9), margin: -lost.size, guesses: 0)
  expect answer_to(hello_case(span(14, 17), lost: [10]))
    == hello_answer(span(14, 17), margin: -1, guesses: 0)
}

test "a byte that's both declared and lost counts once in a margin below 0" {
  case = hello_case([0, 1, 15], lost: span(each(0, 2), 7))
  expect answer_to(slow.Case { ..case, blanks: [0, 1] })
    == hello_answer([0, 1, 15], margin: -2, guesses: 0)
}

test "a clean block survives one lost byte too many, but not one declared blank too many" {
  case = hello_case([], lost: span(0, 8))
  expect answer_to(slow.Case { ..case, blanks: span(0, 7) })
    == hello_answer([], margin: -1, guesses: 0)
  expect answer_to(slow.Case { ..case, blanks: span(0, 8) }) == :too_damaged
}

test "a 0 on a good byte leaves a guessed margin if guessing still finds that block" {
  expect answer_to(hello_case(span(0, 3), lost: [10], doubted: each(span(0, 3), List<u16>())))
    == hello_answer(span(0, 3), margin: 3, guesses: 4)
}

// The damage is near the limit, on either side, and the 0s are on good bytes as well as bad ones.
test "blocks with lost bytes agree with the slow version, even where declaring them would differ" {
  set_time_limit(120s)
  var rng = random.new(9), blanked = 0, guessed = 0, unlike_declared = 0
  for _ in 0..600 {
    codec = Codec(2 + rng.below(11))
    sent = encoded(codec, rng.bytes(rng.below(40)))
    wrong = positions_in(edit rng, sent.size, codec.check_size / 2 + rng.below(3) - 1)
    var case = case_of(edit rng, codec.check_size, damaged(edit rng, sent, wrong))
    case.blanks.truncate(rng.below(2))
    case.confidence = doubting(sent.size, wrong[rng.below(wrong.size + 1)..])
    lost = wrong[..rng.below(wrong.size + 1)] + positions_in(edit rng, sent.size, rng.below(4))
    for position in lost { case.confidence[position] = 0 }

    answer = answer_to(case)
    expect answer == case.answer(reachable_blocks(case))
    if answer != answer_to(slow.Case { ..case, blanks: case.blanks + lost }) {
      unlike_declared += 1
    } else if answer is :repaired(repaired) {
      if repaired.guesses > 0 { guessed += 1 } else { blanked += 1 }
    }
  }

  expect blanked > 0 and guessed > 0 and unlike_declared > 0
}

fn margin_with_blanks(codec: Codec, received: [u8], blanks: [u16]) -> Int? {
  var block = copy received
  decoded = codec.decode(edit block, as_bytes(blanks)) catch Unreadable.too_damaged { return none }
  decoded.margin
}

// The hints point at every error and nothing else, so any wrong repair overrules a trusted byte.
test "a fade with doubtful edges never loses to a repair that leaves too little margin" {
  set_time_limit(120s)
  var rng = random.new(10), contests = 0
  for _ in 0..400 {
    codec = Codec(6 + rng.below(15))
    sent = encoded(codec, rng.bytes(codec.max_message_size() - rng.below(100)))
    min_margin = 1 + rng.below(3)
    start = rng.below(sent.size - codec.check_size)
    fade = span(start, start + codec.check_size - min_margin - 1)
    lost = fade[rng.below(fade.size / 2)..fade.size - rng.below(fade.size / 2)]
    received = damaged(edit rng, sent, fade)
    var confidence = doubting(sent.size, fade)
    for position in lost { confidence[position] = 0 }

    // Plain decoding's repair stands, and so does one of the lost bytes that leaves the margin.
    if margin_with_blanks(codec, received, []) is not none { continue }
    if margin_with_blanks(codec, received, lost) is some(margin) {
      if margin >= min_margin { continue }
      contests += 1
    }

    var block = copy received
    _ = codec.decode_with_hints(edit block, confidence, min_margin)
    expect block == sent
  }

  expect contests >= 50
}

// The contest always stands as it would if every candidate so far had been entered, even though the
// search skips some tries.
import ../contest { Contest }
import ../model { Hinted }
import ../repair { Repair, same_block_is_same_repair }
import ./distance
import ./margins { is_last, is_reached }
import ./order { guessed, is_next }

pub spec fn repaired_by(hinted: Hinted, repair: Repair) -> [u8] {
  repair.applied_to(hinted.received.bytes)
}

// It's right about every block that's in reach with at most so many guesses.
pub spec fn is_fair(held: Contest, hinted: Hinted, guesses: Int) -> Bool {
  leader = held.leader else return every block: List<u8> { not is_reached(hinted, block, guesses) }
  leading = repaired_by(hinted, leader)
  leader.is_before(hinted.confidence.size)
    and is_reached(hinted, leading, guesses)
    and held.cost == hinted.overruled_by(leading)
    and (every block: List<u8> {
      if is_reached(hinted, block, guesses) { hinted.overruled_by(block) >= held.cost }
    })
    and held.is_tied == any block: List<u8> {
      is_reached(hinted, block, guesses)
        and block != leading
        and hinted.overruled_by(block) == held.cost
    }
}

// The try with so many guesses stands for the one before it too.
pub spec fn is_try(hinted: Hinted, guesses: Int) -> Bool {
  opaque
  every block: List<u8> {
    is_reached(hinted, block, guesses)
      == (is_reached(hinted, block, guesses - 2)
        or guessed(hinted, guesses).reaches(block, hinted.min_margin))
  }
}

pub proof fn even_guess_is_try(hinted: Hinted, guesses: Int, position: Int) {
  require guesses >= 1, is_next(hinted, guesses - 1, position)
  require (hinted.received.check_size - guessed(hinted, guesses).blank_count() - hinted.min_margin)
      % 2
    == 0
  claim is_try(hinted, guesses)

  prove every block: List<u8> {
    is_reached(hinted, block, guesses)
      == (is_reached(hinted, block, guesses - 2)
        or guessed(hinted, guesses).reaches(block, hinted.min_margin))
  } by {
    margins.tries_pair_up(hinted, block, guesses - 1, position)
  }
}

pub proof fn finds_nothing_new(held: Contest, hinted: Hinted, guesses: Int) {
  require is_fair(held, hinted, guesses - 2), is_try(hinted, guesses)
  require every block: List<u8> {
    if guessed(hinted, guesses).reaches(block, hinted.min_margin) {
      is_reached(hinted, block, guesses - 2)
    }
  }

  claim is_fair(held, hinted, guesses)
}

pub proof fn leader_blocks_others(held: Contest, hinted: Hinted, guesses: Int, leader: Repair) {
  require is_fair(held, hinted, guesses - 2), is_try(hinted, guesses), held.leader == some(leader)
  require guessed(hinted, guesses).margin(repaired_by(hinted, leader)) >= 0
  claim is_fair(held, hinted, guesses)

  distance.is_the_only_one(guessed(hinted, guesses), repaired_by(hinted, leader))
}

pub proof fn entry_is_fair(
  after: Contest,
  before: Contest,
  hinted: Hinted,
  guesses: Int,
  entry: Repair,
) {
  spec found = repaired_by(hinted, entry)

  require is_fair(before, hinted, guesses - 2),
    is_try(hinted, guesses),
    entry.fits(hinted.confidence.size)
  require guessed(hinted, guesses).reaches(found, hinted.min_margin)
  require after.follows(before, entry, hinted.overruled_by(found))

  claim is_fair(after, hinted, guesses)

  distance.is_the_only_one(guessed(hinted, guesses), found)
  prove every block: List<u8> {
    is_reached(hinted, block, guesses) == (is_reached(hinted, block, guesses - 2) or block == found)
  }

  if before.leader is some(leader) {
    same_block_is_same_repair(leader, entry, hinted.received.bytes)
  }
}

pub proof fn is_final(held: Contest, hinted: Hinted, last: Int) {
  require is_fair(held, hinted, last), is_last(hinted, last)
  claim if held.leader is some(leader) {
    if held.is_tied { hinted.is_tied() } else { hinted.is_won_by(repaired_by(hinted, leader)) }
  } else {
    hinted.has_no_candidate()
  }

  prove every block: List<u8> {
    hinted.is_candidate(block) == is_reached(hinted, block, last)
  } by {
    margins.reaches_every_candidate(hinted, block, last)
  }
}

// Before any guess, only the blanks can reach a block. If there's nothing to spare, no guess adds
// one.
pub proof fn starts_unguessed(hinted: Hinted) {
  require hinted.needs_contest()
  claim every block: List<u8> {
    is_reached(hinted, block, 0) == hinted.received.reaches(block, 0)
  }

  claim if hinted.received.blank_count() >= hinted.received.check_size - hinted.min_margin {
    every block: List<u8> {
      hinted.is_candidate(block) == hinted.received.reaches(block, 0)
    }
  }

  order.starts_with_none(hinted)
  if is_last(hinted, 0) {
    prove every block: List<u8> {
      hinted.is_candidate(block) == hinted.received.reaches(block, 0)
    } by {
      margins.reaches_every_candidate(hinted, block, 0)
    }
  }
}

pub proof fn starts_with_one(after: Contest, before: Contest, hinted: Hinted, entry: Repair) {
  spec found = repaired_by(hinted, entry)

  require hinted.needs_contest(), before.leader is none, entry.fits(hinted.confidence.size)
  require hinted.received.reaches(found, 0)
  require after.follows(before, entry, hinted.overruled_by(found))

  claim is_fair(after, hinted, 0) and is_fair(after, hinted, -1)

  starts_unguessed(hinted)
  distance.is_the_only_one(hinted.received, found)
}

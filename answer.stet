// What decoding makes of one block, alone or in a frame.
import ./damage { Damage }
import ./model { Hinted }
import ./repair { Repair }

must not panic

// A repair, with its margin and the guesses that give it that.
pub data Answer { repair: Repair, margin: Int, guesses: Size }

// The repair with the margin that the blanks leave it, and no guesses.
pub inline fn Answer.unguessed(take repair: Repair, damage: Damage) -> Answer {
  require repair.fits(damage.block_size)

  margin = damage.margin_of(repair)
  Answer { repair, margin, guesses: 0 }
}

// It's what a decode with these hints has to give.
pub spec fn Answer.is_right(self, hinted: Hinted) -> Bool {
  @repair.fits(hinted.confidence.size)
    and hinted.ends_in_repair(@repair.applied_to(hinted.received.bytes), @margin, @guesses)
    and @guesses <= hinted.received.check_size
}

// What the laws in proved.stet need to know about the model.
import ../model { Hinted, as_received }

pub proof fn no_more_than_declared(bytes: [u8], blanks: [u8], check_size: Int, count: Int) {
  require model.is_well_formed(bytes, blanks, check_size), 0 <= count <= blanks.size
  decreases count
  claim as_received(bytes, blanks[..count], check_size).blank_count() <= count

  if count > 0 { no_more_than_declared(bytes, blanks, check_size, count - 1) }
}

// A winner rules out a tie, another winner, and there being no candidate.
pub proof fn outcomes_differ(hinted: Hinted, winner: [u8]) {
  require hinted.is_won_by(winner)
  claim not hinted.is_tied() and not hinted.has_no_candidate()
  claim every block: List<u8> {
    if hinted.is_won_by(block) { block == winner }
  }
}

// Which ways a contest among the candidates can turn out.
import ../model { Hinted }
import ./distance

// A winner rules out a tie, another winner, and there being no candidate.
pub proof fn outcomes_differ(hinted: Hinted, winner: [u8]) {
  require hinted.is_won_by(winner)
  claim not hinted.is_tied() and not hinted.has_no_candidate()
  claim every block: List<u8> {
    if hinted.is_won_by(block) { block == winner }
  }
}

// If all the damage is in lost bytes and blanks, any other block overrules a byte that arrived.
pub proof fn no_errors_wins(hinted: Hinted, sent: [u8]) {
  spec lost = hinted.with_lost()

  require lost.received.reaches(sent, 0), lost.received.error_count(sent) == 0

  claim lost.is_won_by(sent) and not lost.is_tied()

  prove every at in 0..sent.size { not lost.received.is_error(sent, at) }
  prove every other: List<u8> {
    if lost.is_candidate(other) and lost.overruled_by(other) <= 0 { other == sent }
  } by {
    prove every at in 0..sent.size { not lost.received.is_error(other, at) }
    distance.one_in_reach(lost.received, other, sent)
  }
}

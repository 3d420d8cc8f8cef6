// Each entry changes the one byte that it names.
fn contest_of(entries: [u8]) -> Contest {
  var confidence = [u8(0); 256]
  confidence[..4].copy_from([5, 5, 9, 2])

  var contest = Contest()
  for position in entries {
    var repair = Repair()
    repair.add(position, 1)
    contest.enter(repair, confidence)
  }

  contest
}

fn outcome(entries: [u8]) -> Text {
  contest = contest_of(entries)
  leader = contest.leader else return "nothing"
  if contest.is_tied { "tie" } else { "{leader.positions()[0]}" }
}

test outcome {
  []        => "nothing"
  [2, 0]    => "0"
  [0, 2]    => "0"
  [0, 2, 0] => "0"  // A repair doesn't tie with itself.
  [0, 2, 1] => "tie"
  [0, 1, 0] => "tie"
  [0, 1, 3] => "3"
  [3, 0, 1] => "3"  // A tie for second place doesn't matter.
}

import system { FakeLog, FakeStdout }

test "the fade is read with hints, and not without" {
  var stdout = FakeStdout.new()
  code = with Console = edit stdout, Log = FakeLog.new() { main() }
  expect code == 0
  expect stdout.out.utf8_lossy().lines().last_items(4) == [
    "fade        halve 7: ########40%",
    "plain       the block has more damage than its check bytes can repair",
    "with hints  valve 7: open to 40%",
    "            changed [0, 9, 10, 11, 12, 13, 14, 15, 16], margin 3",
  ]
}

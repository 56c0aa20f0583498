import system { FakeLog, FakeStdout }

test "the demo sorts its readings, and finds both duplicates" {
  var stdout = FakeStdout.new()
  code = with Console = edit stdout, Log = FakeLog.new() { main() }
  expect code == 0

  output = stdout.out.utf8_lossy()
  lines = output.lines()
  rows = lines.last_items(5)
  expect rows.map(row => row[18..]) == [
    "7 note dry",
    "7 note dry  same as the one above",
    "256 level -1.5",
    "256 level 0.0",
    "256 level -0.0  same as the one above",
  ]

  expect rows[0][..16] == rows[1][..16] and rows[3][..16] == rows[4][..16]
}

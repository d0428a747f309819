import system { FakeLog, FakeStdout }

test "the merged household waits until its first visit is thirty days old" {
  var stdout = FakeStdout.new()
  code = with Console = edit stdout, Log = FakeLog.new() { main() }
  expect code == 0
  expect stdout.out.utf8_lossy().lines() == [
    "2027-01-01, pantry 1: welcome",
    "2027-01-01, pantry 1: already served here today",
    "2027-01-01, pantry 1: welcome",
    "2027-01-15, pantry 2: welcome",
    "merged: 2 visits",
    "2027-01-30, pantry 2: at the limit",
    "2027-01-31, pantry 2: welcome",
  ]
}

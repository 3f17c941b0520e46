import system { FakeLog, FakeStdout }

test "the demo prints its table, without the refund that wasn't known yet" {
  var stdout = FakeStdout.new()
  code = with Console = edit stdout, Log = FakeLog.new() { main() }
  expect code == 0
  lines = stdout.out.utf8_lossy().lines().map(line => copy line)
  expect lines.size == 9
  expect lines[..4] == [
    "label_time,refund_rate,rate_yesterday,rate_growth",
    "2027-01-02T00:00:00.000Z,0.05,,",
    "2027-01-03T00:00:00.000Z,0.1,0.05,2",
    "2027-01-04T00:00:00.000Z,0.05,0.1,0.5",
  ]

  expect lines[5].starts_with("refunds up to 2027-01-03T16:00:00.000Z = ")
}

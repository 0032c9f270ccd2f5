import system { FakeLog, FakeStdout }

test "the runaway label is named, and costs five streams" {
  var stdout = FakeStdout.new()
  code = with Console = edit stdout, Log = FakeLog.new() { main() }
  expect code == 0
  expect stdout.out.utf8_lossy().lines() == [
    `alert: service "checkout": label "request" has reached its limit of 3 values,`
      + " so new ones are folded",
    "stream 0: checkout (catch-all), entries: 0",
    "stream 1: mail (catch-all), entries: 0",
    "stream 2: mail level=error, entries: 10000",
    "stream 3: checkout level=error, entries: 100",
    "stream 4: mail level=info, entries: 90000",
    "stream 5: checkout level=info, entries: 900",
    "stream 6: checkout level=error request=1000, entries: 1",
    "stream 7: checkout level=info request=1001, entries: 1",
    "stream 8: checkout level=info request=1002, entries: 1",
    "stream 9: checkout level=info request=(folded), entries: 89098",
    "stream 10: checkout level=error request=(folded), entries: 9899",
  ]
}

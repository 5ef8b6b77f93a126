import system { FakeLog, FakeStdout }

test "404 is dropped in the outage, and comes back with the shortest code" {
  var stdout = FakeStdout.new()
  code = with Console = edit stdout, Log = FakeLog.new() { main() }
  expect code == 0
  expect stdout.out.utf8_lossy().lines() == [
    "A quiet morning: 200 codes in 43 bytes",
    "  200=0  304=10  404=110  mark=1110  escape=1111",
    "An outage: 200 codes in 36 bytes",
    "  503=0  200=10  mark=1100  escape=1101  304=111",
    "A broken link: 200 codes in 45 bytes",
    "  404=0  200=10  503=110  mark=1110  escape=1111",
    "The stream is whole.",
  ]
}

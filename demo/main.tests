import system { FakeLog, FakeStdout }

test "the van avoids the jam, and the tide cuts the island off" {
  var stdout = FakeStdout.new()
  code = with Console = edit stdout, Log = FakeLog.new() { main() }
  expect code == 0
  expect stdout.out.utf8_lossy().lines() == [
    "Quiet: 19 minutes by Mill Lane, High Street, Dock Road, the Causeway",
    "Rush hour: 22 minutes by Park Road, Ring Road, the Causeway",
    "High tide: no way through",
    "From the depot: school 6, harbor 15, island cut off",
    "From the station: school 14, harbor 5, island cut off",
  ]
}

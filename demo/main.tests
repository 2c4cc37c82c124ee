import system { FakeLog, FakeStdout }

test "Ann paid in time to keep the launch price, and Bob didn't" {
  var stdout = FakeStdout.new()
  code = with Console = edit stdout, Log = FakeLog.new() { main() }
  expect code == 0

  printed = stdout.out.utf8_lossy()
  expect printed.starts_with("Bob's terms on 2027-01-07\nprice: v2 (after forfeiture)\n")
  expect printed.contains("  from 2025-06-20: v1 (grandfathered)\n")
  expect printed.ends_with("""
    Still on an old edition
    Ann relies on v1 of price, due to sunset on 2027-07-01
    Bob relies on v1 of support, with no sunset due

    """)
}

import system { FakeLog, FakeStdout }

test "the ports that rule 0 leaves out reach the later rules" {
  var stdout = FakeStdout.new()
  code = with Console = edit stdout, Log = FakeLog.new() { main() }
  lines = stdout.out.utf8_lossy().lines().map(line => "{line}")
  expect code == 0
  expect lines.has("rule 0 takes 4 entries (3 blocking) in place of 17")
  expect lines.last_items(4)
    == ["TCP port 22: no match", "TCP port 80: drop", "TCP port 8080: log", "TCP port 8081: allow"]
}

// This runs here because it has to see the package as another program does.
test "a program can still take a table apart by its three fields" {
  compiled = compile([8], [Rule { conditions: [exactly(6)], outcome: 1 }])
  Table { entries, encoder, shares } = compiled
  expect entries.size == 1 and encoder.column_widths() == [8] and shares.size == 1
}

import system { FakeLog, FakeStdout }

// This also pins the default palette, which callers expect to stay the same between versions.
test "the demo prints its palettes" {
  var stdout = FakeStdout.new()
  code = with Console = edit stdout, Log = FakeLog.new() { main() }
  expect code == 0
  expect stdout.out.utf8_lossy().lines() == [
    "Five:  [#0066cc, #000000, #ee6600, #771100, #002277]",
    "Eight: [#0066cc, #000000, #ee6600, #771100, #002277, #995566, #aa88bb, #6688ff]",
    "Closest: #0066cc and #6688ff",
    "They're 0.119 apart with tritanopia.",
    "No teams: the palette ran out of suitable candidates: 4 wanted, 1 left",
  ]
}

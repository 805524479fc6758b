import system { FakeLog, FakeStdout }

test "each printer is listed once, though the list changes partway" {
  var stdout = FakeStdout.new()
  code = with Console = edit stdout, Log = FakeLog.new() { main() }
  expect code == 0
  expect stdout.out.utf8_lossy().lines() == [
    "16 bytes hold 0 printers",
    "90 bytes hold 2 printers",
    "  Lobby (Generic PostScript), 2 queued",
    "  Studio (Generic PostScript), 0 queued",
    "Lobby is removed, and Dock is installed",
    "90 bytes hold 2 printers",
    "  Mail room (Label writer), 7 queued",
    "  Dock (Label writer), 0 queued",
  ]
}

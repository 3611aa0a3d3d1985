import system { FakeLog, FakeStdout }

test "the tariffs multiply shipments by country, but not by country and year" {
  var stdout = FakeStdout.new()
  code = with Console = edit stdout, Log = FakeLog.new() { main() }
  expect code == 0
  expect stdout.out.utf8_lossy().lines() == [
    "Joining 6 shipments by country:",
    "  countries.code has 4 of 4",
    "    rows kept: 5, multiplied: 0, out: 5",
    "  tariffs.origin has 3 of 4",
    "    it lacks NO",
    "    rows kept: 4, multiplied: 3, out: 7",
    "  survey.renewed has 1 of 4",
    "    it lacks PT, ES, FR",
    "    rows kept: 1, multiplied: 1, out: 2",
    "By country and year:",
    "  tariffs.(origin, year) has 3 of 5",
    "    it lacks FR 2024, NO 2025",
    "    rows kept: 3, multiplied: 0, out: 3",
  ]
}

import system { FakeLog, FakeStdout }

test "the bar's hours are told in three wordings" {
  var stdout = FakeStdout.new()
  code = with Console = edit stdout, Log = FakeLog.new() { main() }
  expect code == 0
  expect stdout.out.utf8_lossy().lines()[..3] == [
    "every day except Wednesday 18:00–02:00; 24–26 December 2027 closed; 31 December 2027 20:00–05:30",
    "daily except Wed: 6pm–2am; December 24–26, 2027: closed; December 31, 2027: 8pm–5:30am",
    "Mo, Di und Do–So 18–2 Uhr; 24.–26. Dezember 2027 geschlossen; 31. Dezember 2027 20–5:30 Uhr",
  ]
}

import system { FakeLog, FakeStdout }

test "the demo tells the office's story" {
  var stdout = FakeStdout.new()
  code = with Console = edit stdout, Log = FakeLog.new() { main() }
  expect code == 0
  expect stdout.out.utf8_lossy().lines() == [
    "Badge 2 is Bob's.",
    `Refused: ("Dee", 2) collides with ("Bob", 2)`,
    "Cy lost badge 3.",
    `After the trade: [("Ann", 2), ("Bob", 1), ("Dee", 3)]`,
    `By badge: [(1, "Bob"), (2, "Ann"), (3, "Dee")]`,
    "Ann has the south locker.",
    "Bob has the north locker.",
    "Dee has no locker.",
    "The east locker is free.",
  ]
}

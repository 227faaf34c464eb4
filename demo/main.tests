import system { FakeLog, FakeStdout }

test "the demo prints its forest, and then a line for each candidate" {
  var stdout = FakeStdout.new()
  code = with Console = edit stdout, Log = FakeLog.new() { main() }
  expect code == 0

  printed = stdout.out.utf8_lossy()
  lines = printed.lines()
  expect lines[..6] == [
    "name: [Ada King Lovelace]",
    `quote: ["see ex.org/1843-07-10 by 10 July 555 0100"]`,
    "  link: [ex.org/1843-07-10]",
    "  date: [10 July ]",
    "  phone: [555 0100]",
    "",
  ]

  expect lines.size == 13 and lines[9] == "name 4..17: merged into name 0..17"
}

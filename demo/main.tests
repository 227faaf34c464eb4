import system { FakeLog, FakeStdout }

test "the demo prints its forest, and then a line for each candidate" {
  var stdout = FakeStdout.new()
  code = with Console = edit stdout, Log = FakeLog.new() { main() }
  expect code == 0

  printed = stdout.out.utf8_lossy()
  lines = printed.lines()
  expect lines[..7] == [
    "name: [Ada King Lovelace]",
    `quote: ["see ex.org/1843-07-10 by 10 July 555 0100"]`,
    "  link: [ex.org/1843-07-10]",
    "  date: [10 July ]",
    "  phone: [555 0100]",
    "name: [Charles Babbage], with a gap at 78..79",
    "",
  ]

  expect lines.size == 16 and lines[10] == "name 4..17: merged into name 0..17"
  expect lines[14] == "name 71..78: merged into name 71..86"
}

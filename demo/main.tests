import system { FakeLog, FakeStdout }

test "the demo asks four questions, and never opens anything with a blocked handler" {
  var stdout = FakeStdout.new()
  code = with Console = edit stdout, Log = FakeLog.new() { main() }
  expect code == 0

  printed = stdout.out.utf8_lossy()
  expect printed.count("?") == 4
  expect printed.contains("Notes opens logo.svg, todo.txt\n  Nothing can open backup.zip\n")
  expect printed.ends_with("with Paint / Zoom?\n  > Paint, always\n  Paint opens cat.png\n")
}

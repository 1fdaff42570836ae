import system { FakeLog, FakeStdout }

// Returns what the demo prints before its broad answer, and what it prints from there on.
fn transcript() -> (Text, Text) {
  var stdout = FakeStdout.new()
  code = with Console = edit stdout, Log = FakeLog.new() { main() }
  expect code == 0

  printed = stdout.out.utf8_lossy()
  (before, after) = printed.cut_text("One answer settles all images")
  (before, after else panic("there should be a broad answer"))
}

test "the demo asks four questions, and never opens anything with a blocked handler" {
  (printed, _) = transcript()
  expect printed.count("?") == 4
  expect printed.contains("Notes opens logo.svg, todo.txt\n  Nothing can open backup.zip\n")
  expect printed.ends_with("with Paint / Zoom?\n  > Paint, always\n  Paint opens cat.png\n")
}

test "the demo then gives a broad answer, and opens other images unasked" {
  (_, printed) = transcript()
  expect printed.lines()[1..] == [
    "  Open wave.gif with Paint / Zoom?",
    "  > Zoom",
    "  For all of image/gif / image?",
    "  > image",
    "  Keep or replace Paint for image/png?",
    "  > replace",
    "  Zoom opens wave.gif",
    "  Zoom opens cat.png, dog.jpg",
  ]
}

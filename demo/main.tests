import system { FakeLog, FakeStdout }

test "the workers find what one loop over all of the pairs would" {
  var expected = List<Text>()
  for at, b in words {
    for a in words[..at] {
      if differ_by_one_letter(a, b) { expected.push("{a}/{b}") }
    }
  }

  var stdout = FakeStdout.new()
  code = with Console = edit stdout, Log = FakeLog.new() { main() }
  expect code == 0
  expect stdout.out.utf8_lossy().ends_with("\n210 pairs compared: {expected.sorted().join(" ")}\n")
}

expect not differ_by_one_letter("nmoon", "moon")

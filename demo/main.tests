import system { FakeLog, FakeStdout }

test "the machines finish within a tenth of a second of each other" {
  expect divide(sample_suite().map(as_item), machine_count, each(Method.all), each(false, true)).gap
    < 100
}

test "it prints each machine's share, and then compares the methods" {
  var stdout = FakeStdout.new()
  code = with Console = edit stdout, Log = FakeLog.new() { main() }
  expect code == 0

  printed = stdout.out.utf8_lossy()
  expect printed.lines().count(line => line.starts_with("machine ")) == 8
  expect printed.contains("\ngreedy: ") and printed.contains("\ndifferencing: ")
}

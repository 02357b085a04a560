import system { FakeLog, FakeStdout }

test "the machines finish within a tenth of a second of each other" {
  expect divide(sample_suite().map(as_item), machine_count, each(Method.all), each(false, true)).gap
    < 100
}

test "it prints each machine's share, and then compares the methods" {
  var stdout = FakeStdout.new()
  code = with Console = edit stdout, Log = FakeLog.new() { main() }
  expect code == 0

  printed = stdout.out.utf8_lossy()
  expect printed.lines().count(line => line.starts_with("machine ")) == 8
  expect printed.contains("\ngreedy: ") and printed.contains("\ndifferencing: ")
}

test "it shows a second run, in which few tests move" {
  var stdout = FakeStdout.new()
  _ = with Console = edit stdout, Log = FakeLog.new() { main() }

  printed = stdout.out.utf8_lossy()
  counts = printed.lines().filter_map(line => {
    (try line.strip_prefix("from the first run: ")).cut(' ').0.to_int()
  })

  expect counts.size == 1 and counts[0] <= 45
  expect printed.contains("\nafresh: ")
}

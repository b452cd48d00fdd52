import system { FakeLog, FakeStdout }

test "the demo rebuilds only what each edit touches, and prints every rectangle" {
  set_time_limit(120s)

  var stdout = FakeStdout.new(), log = FakeLog.new()
  with Console = edit stdout, Log = edit log { main() }
  expect log.lines == [
    "chunks rebuilt: 4, faces: 48524, rectangles: 8061",
    "chunks rebuilt: 1, faces: 48528, rectangles: 8077",
    "chunks rebuilt: 2, faces: 48529, rectangles: 8084",
  ]

  model = stdout.out.utf8_lossy()
  expect model.lines().count(line => line.starts_with("v ")) == 4 * 8084
}

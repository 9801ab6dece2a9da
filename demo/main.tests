import system { FakeLog, FakeStdout }

test "the quiet half of the sensors is forgotten, and the table keeps its size" {
  var stdout = FakeStdout.new()
  with Console = edit stdout, Log = FakeLog.new() { main() }
  output = stdout.out.utf8_lossy()
  expect output.starts_with("9000 keys in 10000 home slots\n")
  expect output.contains("\nSensor 70002880 read 20.5 C\n")
  expect output.contains("\n4500 keys in 10000 home slots\n")
}

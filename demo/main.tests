import system { FakeLog, FakeStdout }

test "houseboats move one attribute, and only the home is converted" {
  var stdout = FakeStdout.new()
  code = with Console = edit stdout, Log = FakeLog.new() { main() }
  expect code == 0
  output = stdout.out.utf8_lossy()
  expect output.contains("bedrooms moves from byte 11 to 13\n1 of 2 listings had to be converted\n")
  expect output.ends_with(
    "houseboats: price=4500 engine_cc=1598\nhomes: price=310000 district=SE15 bedrooms=2\n"
  )
}

import system { FakeStdout }

test "the demo keeps all of its land at each limit" {
  var stdout = FakeStdout.new()
  code = with Console = edit stdout { main() }
  expect code == 0
  expect stdout.out.utf8_lossy().count("14668 cells of land") == 4
}

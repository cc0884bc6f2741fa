import system { FakeLog, FakeStdout }

test "wider angles select one, three and all seven of the flange's bands" {
  var stdout = FakeStdout.new()
  code = with Console = edit stdout, Log = FakeLog.new() { main() }
  expect code == 0

  printed = stdout.out.utf8_lossy()
  for (angle, bands) in [(1, 1), (30, 3), (100, 7)] {
    expect printed.contains("at {angle} degrees selects {bands * 2 * 8 * 48} triangles")
  }

  expect printed.contains("the edge from vertex 1 to vertex 0 is open")
}

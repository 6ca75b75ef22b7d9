import system { FakeLog, FakeStdout }

test "the sightings are tagged, and the village is left off the map" {
  var stdout = FakeStdout.new()
  code = with Console = edit stdout, Log = FakeLog.new() { main() }
  expect code == 0
  printed = stdout.out.utf8_lossy()
  expect printed.lines()[..4] == [
    "otter: Alder Marsh",
    "heron: Alder Marsh, Birch Ridge",
    "lynx: Alder Marsh (boundary), Birch Ridge",
    "cat: no reserve",
  ]

  expect printed.lines()[11] == ".aaa.     .aaa.XXXXXXXXX.bbbbbbbbbbbbb."
}

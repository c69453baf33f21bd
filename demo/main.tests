import system { FakeLog, FakeStdout }

test "the demo tells the story that the README shows" {
  var stdout = FakeStdout.new()
  code = with Console = edit stdout, Log = FakeLog.new() { main() }
  expect code == 0
  expect stdout.out.utf8_lossy().trim_end() == """
    The peak is at 70°.             confidence    disturbance
    Out of the box            327°  uncalibrated  absent       45 µT
    A minute of handling       70°  high          absent       49 µT
    Beside a steel railing     40°  low           nearby       61 µT flagged
    Further down the trail     69°  high          absent       49 µT
    Against a magnetic clasp  no heading: the field is too strong to measure
    Away from the clasp        70°  low           unexplained  49 µT
    After a look around        70°  high          absent       49 µT
    A new battery             103°  low           unexplained  56 µT flagged
      (It turns with the device, so it's relearned.)
    Another minute             71°  high          absent       49 µT
    """
}

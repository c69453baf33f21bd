import system { FakeLog, FakeStdout }

test "the demo tells the story of a railing, a magnet and a new battery" {
  var stdout = FakeStdout.new()
  code = with Console = edit stdout, Log = FakeLog.new() { main() }
  expect code == 0
  expect stdout.out.utf8_lossy().trim_end() == """
    The peak is at 70°.       advice                 confidence    disturbance
    Out of the box            turn         0%  327°  uncalibrated  absent       45 µT
    A minute of handling      steer      100%   70°  high          absent       49 µT
    Beside a steel railing    walk         0%   40°  low           nearby       61 µT flagged
    Further down the trail    steer      100%   69°  high          absent       49 µT
    Against a magnetic clasp  move_away    0%  no heading: the field is too strong to measure
    Away from the clasp       turn         0%   70°  low           unexplained  49 µT
    After a look around       steer      100%   70°  high          absent       49 µT
    A new battery             roll         2%  103°  low           unexplained  56 µT flagged
      (It turns with the device, so it's relearned.)
    Another minute            steer      100%   70°  high          absent       50 µT
    """
}

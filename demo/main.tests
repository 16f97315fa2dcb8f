import system { FakeLog, FakeStdout }

test "the demo reports on each shift" {
  var stdout = FakeStdout.new()
  code = with Console = edit stdout, Log = FakeLog.new() { main() }
  expect code == 0
  expect stdout.out.utf8_lossy() == """
    Who was affected:
      Ann: storm, 13:00-14:00 (60 min)
      Ann: fuse, 09:00-09:10 (10 min)
      Bo: storm, 14:00-14:30 (30 min)
      Ann: storm, 13:00-14:30 (90 min)
    Each shift's worst outage:
      Ann: storm
      Bo: storm
      Cy: none
      Ann: storm
    Shifts that lost 30 minutes or more:
      storm: 3
      fuse: 0
      repairs: 0
    When there was power:
      Ann: 06:00-09:00 (180 min), 09:10-13:00 (230 min)
      Bo: 14:30-22:00 (450 min)
      Cy: 08:00-16:00 (480 min)
      Ann: 12:00-13:00 (60 min), 14:30-15:00 (30 min)
    Time lost in all:
      Ann: 100 of 540 min
      Bo: 30 of 480 min
      Cy: 0 of 480 min
    Why, for those who lost 30 minutes or more:
      Ann: storm 90 min, fuse 10 min
      Bo: storm 30 min

    """
}

import system { FakeLog, FakeStdout }

test "the demo finds the start, and marks the chair and the closet's door" {
  var stdout = FakeStdout.new()
  code = with Console = edit stdout, Log = FakeLog.new() { main() }
  expect code == 0
  expect stdout.out.utf8_lossy().trim_end() == """
    The robot started at (13, 4), turned by quarter.
    That scores 113. Here + is newly blocked, and - is newly clear.
    ################
    #......#.......#
    #.##...#...##..#
    #.##.......##..#
    #......#.......#
    #xx....#.+..-..#
    #xx....#.......#
    ###-############
    ?#...#??????????
    ?#####??????????
    """
}

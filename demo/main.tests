import system { FakeLog, FakeStdout }

test "learning makes far fewer calls cold, with less time loaded" {
  var stdout = FakeStdout.new()
  code = with Console = edit stdout, Log = FakeLog.new() { main() }
  expect code == 0
  expect stdout.out.utf8_lossy().trim_end() == """
              policy      unload    preload     expire
    report    learned    0.2 min   52.1 min   67.3 min
    sync      learned    0.2 min   12.1 min   18.0 min
    importer  learned    1.6 min  160.9 min  206.6 min
    search    irregular        -          -   20.0 min

                warm  loading  cold  hours loaded
    keep-alive   365        0  1356           228
    learned     1371        1   349           204
    """
}

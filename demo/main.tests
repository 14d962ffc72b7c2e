import system { FakeLog, FakeStdout }

test "the demo shows each kind of merge, and the latest writes" {
  var stdout = FakeStdout.new()
  code = with Console = edit stdout, Log = FakeLog.new() { main() }
  expect code == 0
  expect stdout.out.utf8_lossy() == """
    a: fill the card
    b: rewrite a block in order
       sector 7 promoted a log: 0 copies, 1 erasure
    c: rewrite most of a block
    d: overwrite here and there
       sector 2 completed a log: 1 copy, 1 erasure
       sector 17 gathered a log: 4 copies, 2 erasures
    The first six blocks now read: addd bbbb ccca aada adad aada

    """
}

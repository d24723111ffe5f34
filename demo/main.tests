import system { FakeLog, FakeStdout }

test "the demo finds the one exchange that's out of date" {
  var stdout = FakeStdout.new()
  code = with Console = edit stdout, Log = FakeLog.new() { main() }
  expect code == 0
  expect stdout.out.utf8_lossy() == """
    # line 1, in shell
    cd shop
    # line 2, in shell
    make \\
        test
    # still right
    # line 6, in shell
    python3
    # line 8, in python
    for price in [5, 12]:
        print("$", price)

    # line 13, in python
    exit()
    # line 14, in shell
    shop --version
    # out of date: line 1 of the output doesn't match line 15 of the transcript

    """
}

import system { FakeLog, FakeStdout }

test "the demo prints what the README shows" {
  var stdout = FakeStdout.new()
  code = with Console = edit stdout, Log = FakeLog.new() { main() }
  expect code == 0
  expect stdout.out.utf8_lossy().trim_end() == """
    A noisy line: 5 bytes in 4 interrupts, trigger level 4
      at 3: parity error in 0x39
      at 6: line break
    A stream: 5000 bytes in 362 interrupts, trigger level 14
    Five-byte packets: 250 bytes in 50 interrupts, trigger level 5
    A stream, served 4 bytes late: 5000 bytes in 359 interrupts, trigger level 10
    Suddenly 9 bytes late: 4997 bytes in 478 interrupts, trigger level 2
      at 10272: bytes were lost
    Refused: no divisor gives 56000 baud within tolerance
    Sent O at 115200 baud
    Sent K at 115200 baud
    Sent H at 9600 baud
    Sent i at 9600 baud
    An upload without flow control: 61846 of 65536 bytes, 15 overruns
    An upload with flow control: 65536 of 65536 bytes, 0 overruns
    """
}

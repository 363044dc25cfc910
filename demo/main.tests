import system { FakeLog, FakeStdout }

test "the demo copies only the edges and what's out of reach" {
  var stdout = FakeStdout.new()
  code = with Console = edit stdout, Log = FakeLog.new() { main() }
  expect code == 0
  expect stdout.out.utf8_lossy().lines() == [
    "copy before  0x2010+1 to 0x8000",
    "copy before  0x3001+3 to 0x8001",
    "copy before  0x100000000+20 to 0x8004",
    "transfer     0x1000+16  0x1010+16  0x2000+16",
    "transfer     0x8000+4  0x3004+16  0x8004+16",
    "transfer     0x8014+4",
    "copy after   0x8000+1 to 0x2010",
    "copy after   0x8001+3 to 0x3001",
    "copy after   0x8004+20 to 0x100000000",
    "THESE TWO BUFFERS ARE ADJACENT, THIS ENDS ODDLY, THIS STARTS ODDLY, AND THIS IS TOO HIGH",
    "refused: other plans hold the part of the bounce buffer that's needed",
    "32 bytes of staging space are free again",
  ]
}

import system { FakeLog, FakeStdout }

test "each photo is listed once" {
  var stdout = FakeStdout.new()
  code = with Console = edit stdout, Log = FakeLog.new() { main() }
  expect code == 0

  printed = stdout.out.utf8_lossy()
  for animal in ["gull", "heron", "otter", "seal", "tern"] {
    expect printed.count("{animal}.jpg is inode") == 1
  }

  expect printed.ends_with("among 40005 names takes 3 block reads\n")
}

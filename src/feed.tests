import system { FakeDisk }

with Fs, Disk, FileInfo, FileControl = FakeDisk.new()

test "a save that's due isn't put off because more input is ready" {
  io.save("in", "1,1\n")
  var input = io.reader("in")
  expect not arrives_before(Clock.monotonic(), edit input)
  expect arrives_before(Clock.monotonic() + save_interval, edit input)
}

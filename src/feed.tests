import system { FakeDisk }
import ./basket { max_line_bytes }
import ./helpers { tiny_layout }

with Fs, Disk, FileInfo, FileControl = FakeDisk.new()

test "a save that's due isn't put off because more input is ready" {
  io.save("in", "1,1\n")
  var input = io.reader("in")
  expect not arrives_before(Clock.monotonic(), edit input)
  expect arrives_before(Clock.monotonic() + save_interval, edit input)
}

test "a run resumes past a line that was accepted before lines had a limit" {
  line = "1,1" + " ".repeat(2 * max_line_bytes) + "\n"
  store.create("store", tiny_layout(20), 0)
  var older = store.open_to_write("store")
  older.absorb([1, 1], Progress { lines: 1, bytes: line.size, checksum: crc.crc64(0, line) })

  io.save("in", line + "1,2\n")
  var input = io.reader("in")
  absorb(edit older, edit input, Options { batch: 1 })
  expect older.baskets == 2 and older.progress.lines == 2
}

test "a run resumes past a spreadsheet's error that was once taken for a comment" {
  earlier = "#N/A,3\n1,1\n"
  store.create("store", tiny_layout(20), 0)
  var older = store.open_to_write("store")
  older.absorb([1, 1], Progress { lines: 2, bytes: earlier.size, checksum: crc.crc64(0, earlier) })

  io.save("in", earlier + "1,2\n#N/A,3\n")
  var input = io.reader("in")
  expect absorb(edit older, edit input, Options { batch: 1 }) fails Stop.invalid_line(
    4,
    :bad_amount(1),
  )
  expect older.baskets == 2 and older.progress.lines == 3
}

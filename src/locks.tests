import system { FakeDisk }
import ./header { Progress }
import ./helpers { tiny_layout }
import ./store { create, open_to_read, open_to_write, resume, saved_clusters, undisturbed_run }

with Fs, Disk, FileInfo, FileControl = FakeDisk.new()

test "a second writer is refused, but a reader sees the latest save" {
  create("store", tiny_layout(200), 0)
  var store = open_to_write("store")
  store.absorb([1, 2], Progress { lines: 1 })
  expect open_to_write("store") fails InUse {}
  expect saved_clusters().is_empty()
  store.save()
  expect saved_clusters().size == 1
}

test "a reader keeps the save that it opened, however much a writer has to add" {
  (baskets, expected) = undisturbed_run()
  create("store", tiny_layout(26), 0)
  resume(baskets[..10])
  before = saved_clusters()
  (_, seen) = tasks.all(
    () => {
      _ = tasks.sleep(1s)
      resume(baskets)
    },
    () => {
      reader = open_to_read("store")
      _ = tasks.sleep(2s)
      reader.clusters()
    },
  )

  expect seen == before and saved_clusters() == expected
}

// Keeps the store open to read for this long at a time, with no gaps, for a minute. Returns the
// longest that it had to wait.
fn read_again_and_again(from: Duration, each_time: Duration) -> Duration {
  _ = tasks.sleep(from)
  end = Clock.monotonic() + 1m
  var longest = 0s
  while Clock.monotonic() < end {
    asked = Clock.monotonic()
    _reader = open_to_read("store")
    longest = max(longest, Clock.monotonic() - asked)
    _ = tasks.sleep(each_time)
  }

  longest
}

// How long a run takes to add a basket, once the readers have started.
fn time_to_absorb() -> Duration {
  _ = tasks.sleep(5s)
  start = Clock.monotonic()
  resume([[1, 2]])
  Clock.monotonic() - start
}

test "two readers that take turns don't keep a writer out" {
  create("store", tiny_layout(26), 0)
  (taken, _, _) = tasks.all(
    () => time_to_absorb(),
    () => read_again_and_again(0s, 1s),
    () => read_again_and_again(500ms, 1s),
  )

  expect taken < 3s
}

test "neither a save nor a reader waits for longer than one read takes" (readers: [(u8, u8); 4]) {
  create("store", tiny_layout(26), 0)
  times = readers.map(((from, length)) => (10ms * from, 500ms + 4ms * length))
  (taken, waits) = tasks.all(
    () => time_to_absorb(),
    () => tasks.map(times, ((from, each_time)) => read_again_and_again(from, each_time)),
  )

  // The writer writes the header as it opens the store, and again as it saves.
  longest_read = (times.map(time => time.1).max() else panic("there are four")) + 50ms
  expect taken <= 2 * longest_read and waits.all(wait => wait <= longest_read)
  expect saved_clusters().size == 1
}

import system { FakeDisk }
import ./helpers { scattered, tiny_layout, totals_of_baskets, totals_of_clusters }

with Fs, Disk, FileInfo, FileControl = FakeDisk.new()

fn Store.clusters(self) -> List<Summary> {
  var clusters = List<Summary>()
  @each_cluster(cluster => clusters.push(cluster))
  clusters
}

fn saved_clusters(path: Path = "store") -> List<Summary> { open_to_read(path).clusters() }

// Absorbs the baskets that the store doesn't have yet.
fn resume(baskets: [[Amount; 2]], path: Path = "store", cache_bytes: Size = 1 << 20) {
  var store = open_to_write(path, cache_bytes)
  for at in store.progress.lines..baskets.size {
    store.absorb(baskets[at], Progress { lines: at + 1 })
  }

  store.save()
}

test "baskets are kept from one run to the next, whatever the size of the cache" {
  create("store", tiny_layout(200), 20)
  baskets = scattered(300, 100)
  cache_bytes = each(0, 1000, 1 << 20)
  for end in [0, 1, 100, 300] {
    resume(baskets[..end], cache_bytes: cache_bytes)
    expect totals_of_clusters(saved_clusters()) == totals_of_baskets(baskets[..end])
  }
}

test "what wasn't saved isn't counted as read" {
  create("store", tiny_layout(200), 20)
  var store = open_to_write("store")
  store.absorb([1, 2], Progress { lines: 1 })
  store.save()
  store.absorb([3, 4], Progress { lines: 2 })
  _ = take store
  expect open_to_read("store").progress.lines == 1 and saved_clusters().size == 1
}

test "a store isn't made over a file, and another file isn't taken for a store" {
  Fs.files["notes"] = List.filled(each(0, 10, 10_000), u8('a'))
  before = Fs.files["notes"]
  expect create("notes", tiny_layout(20), 0) fails io.Error { reason: :exists, .. }
  expect open_to_write("notes") fails Damage.bad_header
  expect Fs.files["notes"] == before
}

test "either copy of the header is enough, and a writer repairs the other" {
  create("store", tiny_layout(200), 20)
  resume(scattered(50, 100))
  (whole, clusters) = (Fs.files["store"], saved_clusters())
  at = each(0, block_bytes) + each(0, 8, 12, 20)
  Fs.files["store"][at] ^= 1
  expect saved_clusters() == clusters
  _ = open_to_write("store")
  expect Fs.files["store"][..layout.first_page_at] == whole[..layout.first_page_at]
}

test "a second writer is refused, but a reader sees the latest save" {
  create("store", tiny_layout(200), 0)
  var store = open_to_write("store")
  store.absorb([1, 2], Progress { lines: 1 })
  expect open_to_write("store") fails locks.InUse {}
  expect saved_clusters().is_empty()
  store.save()
  expect saved_clusters().size == 1
}

test "the basket after the largest count is refused" {
  create("store", tiny_layout(20), 0)
  var store = open_to_write("store")
  store.baskets = max_count
  expect store.absorb([1, 2], Progress {}) fails Refusal.too_many_baskets
}

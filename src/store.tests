// The helpers at the top also serve the tests of rebuilding, resizing, recovery, locks and the
// header, which each have a file of their own.
import random
import system { FakeDisk }
import ./helpers { scattered, tiny_layout, totals_of_baskets, totals_of_clusters }
import ./model
import ./node { Entry, Node }
import ./report
import ./segments
import ./summary { Column }

with Fs, Disk, FileInfo, FileControl = FakeDisk.new()

type Pages = Int where 13 <= it <= 120

pub fn saved_clusters(path: Path = "store") -> List<Summary> { open_to_read(path).clusters() }

// Absorbs the baskets that the store doesn't have yet.
pub fn resume(baskets: [[Amount; 2]], path: Path = "store", cache_bytes: Size = 1 << 20) {
  var store = open_to_write(path, cache_bytes)
  for at in store.progress.lines..baskets.size {
    store.absorb(baskets[at], Progress { lines: at + 1 })
  }

  store.save()
}

// Enough baskets to rebuild a small tree twice, and what they come to if nothing goes wrong.
pub fn undisturbed_run() -> (List<[Amount; 2]>, List<Summary>) {
  baskets = scattered(45, 1000)
  create("undisturbed", tiny_layout(26), 0)
  resume(baskets, "undisturbed")
  expect open_to_read("undisturbed").rebuilds >= 2
  (baskets, saved_clusters("undisturbed"))
}

// What's proved of a store that stays in memory, for one that's just saved and may be on its pages:
// the trees have the planned shape, the pager's counts are right, and there's room for a step.
fn Store.expect_room(self) {
  planned = @pager.layout
  var pages = 0, leaves = 0
  for tree in [@tree, @old_tree] {
    if tree.is_empty() { continue }
    var thin_levels = List<Int>()
    tree.root.walk(0, @pager, node => {
      pages += 1
      if node.level == 0 {
        leaves += 1
      } else if node.entries.size < planned.min_fill() {
        thin_levels.push(node.level)
      }
    })

    expect Set.of(thin_levels).size == thin_levels.size
  }

  expect leaves == @pager.leaves and leaves <= planned.max_leaves
  expect pages == planned.page_count() - @pager.free_pages() and pages <= planned.max_tree_pages()
  expect @has_room_for_step()
}

// The saved store has just the baskets that it says it has read, and keeps to its limits.
pub fn expect_sound(baskets: [[Amount; 2]]) {
  store = open_to_read("store")
  clusters = store.clusters()
  expect totals_of_clusters(clusters) == totals_of_baskets(baskets[..store.progress.lines])
  expect clusters.all(cluster => model.of_summary(cluster).is_within(store.pager.width))
  expect Fs.files["store"].size <= store.pager.layout.allowance
  store.expect_room()
}

// Absorbing and saving

test "baskets are kept from one run to the next, whatever the size of the cache" {
  create("store", tiny_layout(200), 20)
  baskets = scattered(300, 100)
  cache_bytes = each(0, 1000, 1 << 20)
  for end in [0, 1, 100, 300] {
    resume(baskets[..end], cache_bytes: cache_bytes)
    expect totals_of_clusters(saved_clusters()) == totals_of_baskets(baskets[..end])
  }
}

test "what wasn't saved isn't counted as read" {
  create("store", tiny_layout(200), 20)
  var store = open_to_write("store")
  store.absorb([1, 2], Progress { lines: 1 })
  store.save()
  store.absorb([3, 4], Progress { lines: 2 })
  _ = take store
  expect open_to_read("store").progress.lines == 1 and saved_clusters().size == 1
}

test "a store isn't made over a file, and another file isn't taken for a store" {
  Fs.files["notes"] = List.filled(each(0, 10, 10_000), u8('a'))
  before = Fs.files["notes"]
  expect create("notes", tiny_layout(20), 0) fails io.Error { reason: :exists, .. }
  expect open_to_write("notes") fails Damage.bad_header
  expect Fs.files["notes"] == before
}

test "the basket after the largest count is refused" {
  create("store", tiny_layout(20), 0)
  var store = open_to_write("store")
  store.baskets = max_count
  expect store.absorb([1, 2], Progress {}) fails TooManyBaskets {}
}

// The cache and the free pages

fn in_memory(root: node.Node) -> Int {
  1 + root.entries.sum(entry => if entry.below is :loaded(child) { in_memory(child) } else { 0 })
}

test "the cache is emptied when it's full" {
  create("store", tiny_layout(400), 0)
  var store = open_to_write("store", 10 * tiny_layout(400).page_bytes)
  for basket in scattered(300, 10_000) {
    store.absorb(basket, Progress {})
    expect in_memory(store.tree.root) <= 1 + 10 + store.pager.layout.max_step_pages()
  }

  expect store.pager.leaves > 80
}

test "no page is lost track of, as the cache is emptied and the store is opened again" (
  pages: Pages,
  seed: u8,
) {
  create("store", tiny_layout(pages), 0)
  for baskets in scattered(150, 10_000, seed).chunks(50) {
    var store = open_to_write("store", Int(seed % 4) * 1000)
    for basket in baskets {
      store.absorb(basket, Progress {})
      store.save()
      store.expect_room()
    }
  }
}

// Damage

test "a damaged store is reported, unless the damage is to nothing that it needs" (
  at: u16,
  flipped: u8,
  is_cut: Bool,
) {
  (_, expected) = undisturbed_run()
  var bytes = Fs.files["undisturbed"]
  index = bytes.size - 1 - Int(at) % bytes.size
  if is_cut { bytes.truncate(index) } else { bytes[index] ^= flipped }
  Fs.files["store"] = bytes
  expect (saved_clusters() catch Damage(_) { expected }) == expected
}

test "a header whose count isn't its tree's is damage" {
  create("store", tiny_layout(20), 0)
  var store = open_to_write("store")
  store.absorb([1, 2], Progress {})
  store.baskets = each(0, 2)
  store.save()
  expect saved_clusters() fails Damage.bad_tree(_)
}

test "a tree that leaves too few free pages for a step is damage, and nothing is written" {
  create("store", tiny_layout(20), 0)
  var store = open_to_write("store")
  before = Fs.files["store"]
  used = 21 - store.pager.layout.max_step_pages()
  store.pager.set_used(List.filled_by(used, page => u32(page)), 0)
  expect store.absorb([1, 2], Progress {}) fails Damage.bad_tree(_)
  expect Fs.files["store"] == before
}

// A cluster with any totals that a page can be read with, often the largest.
fn forged_cluster(edit rng: random.Rng) -> Summary {
  count = 1 << min(rng.below(60), 48)
  columns = List.filled_by(2, _ => Column {
    sum: i128(count) * ([i32.min_value(), i32.max_value()][rng.below(2)] >> rng.below(32)),
    squares: (i128(count) << rng.below(63)) * rng.below(2),
  })

  Summary(count, columns)
}

// Writes a leaf of them. Its entry has their total, if that can be counted.
fn forged_leaf(edit rng: random.Rng, edit pager: Pager) -> Entry {
  clusters = List.filled_by(1 + rng.below(4), _ => forged_cluster(edit rng))
  var total = clusters[0]
  for cluster in clusters[1..] {
    if total.count + cluster.count <= max_count { total.add(cluster) }
  }

  link = pager.write(Node { level: 0, entries: clusters.map(cluster => Entry.of_cluster(cluster)) })
  Entry.of_page(total, link)
}

// Writes a tree of such leaves, and returns its link and how many baskets it has.
fn forged_tree(edit rng: random.Rng, edit pager: Pager) -> (node.Link, Int) {
  entries = List.filled_by(1 + rng.below(3), _ => forged_leaf(edit rng, edit pager))
  (pager.write(Node { level: 1, entries }), entries.sum(entry => entry.summary.count))
}

test "whatever totals a file's pages have, it's refused or goes on counting" (seed: u64) {
  var rng = random.new(seed), pager = helpers.tiny_pager(13)
  entries = List.filled_by(1 + rng.below(3), _ => forged_leaf(edit rng, edit pager))
  forged = Header {
    layout: pager.layout,
    width: Width.units(2_000_000_000_000_000 >> (8 * rng.below(4))),
    baskets: entries.sum(entry => entry.summary.count),
    tree: pager.write(Node { level: 1, entries }),
  }

  header.write(pager.file, forged, 0)
  before = saved_clusters() catch Damage(_) { return }
  baskets = scattered(20, 2147483647)
  resume(baskets) catch TooManyBaskets(_) { return }
  (was, added) = (totals_of_clusters(before), totals_of_baskets(baskets))
  for at, total in totals_of_clusters(saved_clusters()) { expect total == was[at] + added[at] }
}

test "whatever totals a file's two trees have, it's refused or has segments" (seed: u64) {
  var rng = random.new(seed), pager = helpers.tiny_pager(60)
  (new, older) = (forged_tree(edit rng, edit pager), forged_tree(edit rng, edit pager))
  forged = Header {
    layout: pager.layout,
    width: 2_000_000_000_000,
    baskets: new.1 + older.1,
    tree: new.0,
    old_tree: older.0,
  }

  header.write(pager.file, forged, 0)
  options = segments.Options { count: 1 + rng.below(3) }
  lines = report.segment_lines(segments.of_store("store", options), false) catch Damage(_) {
    return
  }

  expect lines.sum(line => line.split(',').get(1)?.to_int() else 0) == forged.baskets
}

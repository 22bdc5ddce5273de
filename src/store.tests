import random
import system { FakeDisk }
import ./helpers { megabyte_layout, scattered, tiny_layout, totals_of_baskets, totals_of_clusters }
import ./model { Group }
import ./node { Entry, Node }
import ./report
import ./segments
import ./summary { Column }

with Fs, Disk, FileInfo, FileControl = FakeDisk.new()

pub fn saved_clusters(path: Path = "store") -> List<Summary> { open_to_read(path).clusters() }

// Absorbs the baskets that the store doesn't have yet.
pub fn resume(baskets: [[Amount; 2]], path: Path = "store", cache_bytes: Size = 1 << 20) {
  var store = open_to_write(path, cache_bytes)
  for at in store.progress.lines..baskets.size {
    store.absorb(baskets[at], Progress { lines: at + 1 })
  }

  store.save()
}

test "baskets are kept from one run to the next, whatever the size of the cache" {
  create("store", tiny_layout(200), 20)
  baskets = scattered(300, 100)
  cache_bytes = each(0, 1000, 1 << 20)
  for end in [0, 1, 100, 300] {
    resume(baskets[..end], cache_bytes: cache_bytes)
    expect totals_of_clusters(saved_clusters()) == totals_of_baskets(baskets[..end])
  }
}

test "what wasn't saved isn't counted as read" {
  create("store", tiny_layout(200), 20)
  var store = open_to_write("store")
  store.absorb([1, 2], Progress { lines: 1 })
  store.save()
  store.absorb([3, 4], Progress { lines: 2 })
  _ = take store
  expect open_to_read("store").progress.lines == 1 and saved_clusters().size == 1
}

test "a store isn't made over a file, and another file isn't taken for a store" {
  Fs.files["notes"] = List.filled(each(0, 10, 10_000), u8('a'))
  before = Fs.files["notes"]
  expect create("notes", tiny_layout(20), 0) fails io.Error { reason: :exists, .. }
  expect open_to_write("notes") fails Damage.bad_header
  expect Fs.files["notes"] == before
}

test "a header whose count isn't its tree's is damage" {
  create("store", tiny_layout(20), 0)
  var store = open_to_write("store")
  store.absorb([1, 2], Progress {})
  store.baskets = each(0, 2)
  store.save()
  expect saved_clusters() fails Damage.bad_tree(_)
}

test "the cache is emptied when it's full" {
  create("store", tiny_layout(400), 0)
  var store = open_to_write("store", 10 * tiny_layout(400).page_bytes)
  for basket in scattered(300, 10_000) {
    store.absorb(basket, Progress {})
    expect in_memory(store.tree.root) <= 1 + 10 + store.pager.layout.max_step_pages()
  }

  expect store.pager.leaves > 80
}

fn in_memory(root: node.Node) -> Int {
  1 + root.entries.sum(entry => if entry.below is :loaded(child) { in_memory(child) } else { 0 })
}

test "the basket after the largest count is refused" {
  create("store", tiny_layout(20), 0)
  var store = open_to_write("store")
  store.baskets = max_count
  expect store.absorb([1, 2], Progress {}) fails TooManyBaskets {}
}

// What's proved of a store that stays in memory, for one that's just saved and may be on its pages:
// the trees have the planned shape, the pager's counts are right, and there's room for a step.
fn Store.expect_room(self) {
  planned = @pager.layout
  var pages = 0, leaves = 0
  for tree in [@tree, @old_tree] {
    if tree.is_empty() { continue }
    var thin_levels = List<Int>()
    tree.root.walk(0, @pager, node => {
      pages += 1
      if node.level == 0 {
        leaves += 1
      } else if node.entries.size < planned.min_fill() {
        thin_levels.push(node.level)
      }
    })

    expect Set.of(thin_levels).size == thin_levels.size
  }

  expect leaves == @pager.leaves and leaves <= planned.max_leaves
  expect pages == planned.page_count() - @pager.free_pages() and pages <= planned.max_tree_pages()
  expect @has_room_for_step()
}

// The saved store has just the baskets that it says it has read, and keeps to its limits.
pub fn expect_sound(baskets: [[Amount; 2]]) {
  store = open_to_read("store")
  clusters = store.clusters()
  expect totals_of_clusters(clusters) == totals_of_baskets(baskets[..store.progress.lines])
  expect clusters.all(cluster => model.of_summary(cluster).is_within(store.pager.width))
  expect Fs.files["store"].size <= store.pager.layout.allowance
  store.expect_room()
}

type Pages = Int where 13 <= it <= 120

fn expect_absorbed(baskets: [[Amount; 2]], pages: Pages) {
  create("store", tiny_layout(pages), 0)
  Fs.max_file_size = tiny_layout(pages).allowance
  resume(baskets)
  expect_sound(baskets)
  expect open_to_read("store").baskets == baskets.size
}

test "a full store widens its clusters and goes on" (pages: Pages, seed: u8) {
  expect_absorbed(scattered(300, 10_000, seed), pages)
  expect open_to_read("store").rebuilds > 0
}

test "any baskets are absorbed" (baskets: List<[Amount; 2]>) { expect_absorbed(baskets, 13) }

type Order = rising | falling | doubling | two_ends | all_alike

test "awkward orders are absorbed" {
  order = each(Order.all)
  amounts = List.filled_by(600, at => match order {
    :rising => at
    :falling => -at * at
    :doubling => (1 << (at / 20)) + at % 20
    :two_ends => if at % 2 == 0 { 2147483647 - at } else { -2147483648 + at }
    :all_alike => 7
  })

  expect_absorbed(amounts.map(amount => [i32(amount), i32(amount / 2)]), each(13, 30, 120))
}

test "a rebuild that merges nothing and has no leaf to spare still fits" {
  create("store", tiny_layout(each(13, 40, 120)), 0)
  var store = open_to_write("store")
  baskets = scattered(1000, 1_000_000)
  limits = Limits { width: 0, leaves: store.pager.layout.max_leaves }
  for at, basket in baskets {
    store.prepare_step()
    if not store.tree.insert(Summary.of_basket(basket), limits, edit store.pager) { break }
    store.baskets += 1
    store.advance(Progress { lines: at + 1 })
  }

  expect store.pager.leaves == store.pager.layout.max_leaves
  for _ in 0..3 {
    store.start_rebuild_at(0)
    while store.is_rebuilding() {
      store.step_rebuild()
      store.save()
      expect_sound(baskets)
    }
  }

  expect store.clusters().size == store.baskets
}

test "no page is lost track of, as the cache is emptied and the store is opened again" (
  pages: Pages,
  seed: u8,
) {
  create("store", tiny_layout(pages), 0)
  for baskets in scattered(150, 10_000, seed).chunks(50) {
    var store = open_to_write("store", Int(seed % 4) * 1000)
    for basket in baskets {
      store.absorb(basket, Progress {})
      store.save()
      store.expect_room()
    }
  }
}

test "a tree that leaves too few free pages for a step is damage, and nothing is written" {
  create("store", tiny_layout(20), 0)
  var store = open_to_write("store")
  before = Fs.files["store"]
  used = 21 - store.pager.layout.max_step_pages()
  store.pager.set_used(List.filled_by(used, page => u32(page)), 0)
  expect store.absorb([1, 2], Progress {}) fails Damage.bad_tree(_)
  expect Fs.files["store"] == before
}

test "groups that are far apart stay apart" {
  create("store", tiny_layout(60), 0)
  var baskets = scattered(2000, 100)
  for at, edit basket in baskets { basket[0] += i32(at % 4 * 10_000) }
  resume(baskets)

  var sizes = [0; 4]
  for cluster in saved_clusters() {
    center = Int(cluster.columns[0].sum / cluster.count)
    group = (center + 5000) / 10_000
    expect (center - group * 10_000).abs() <= 100
    sizes[group] += cluster.count
  }

  expect sizes == [500; 4] and open_to_read("store").rebuilds > 0
}

fn Store.groups(self) -> List<Group> { model.clusters(@tree.root, @pager) }

// Does what `absorb` should, a step at a time, and compares each step with the model.
fn Store.absorb_by_the_model(edit self, amounts: [Amount]) {
  loop {
    @prepare_step()
    leaves = @pager.layout.leaves_for_baskets()
    expected =
      model.after_adding(@tree.root, model.of_basket(amounts), @pager.width, leaves, @pager)
    is_added =
      @tree.insert(Summary.of_basket(amounts), Limits { width: @pager.width, leaves }, edit @pager)
    expect is_added == (expected is not none)
    if expected is some(groups) {
      expect @groups().sorted() == groups
      return
    }

    @pager.widen(widening.next_width(@tree, @pager.width, @pager))
    @old_tree = replace(edit @tree, Tree.empty())
    @rebuilds += 1
    while @is_rebuilding() { @move_by_the_model() }
  }
}

// The old tree's last cluster is added as a basket would be. With no room, its leaf moves whole.
fn Store.move_by_the_model(edit self) {
  @prepare_step()
  leaf = model.last_leaf(@old_tree.root, @pager)
  leaves = @pager.layout.max_leaves
  expected = model.after_adding(@tree.root, leaf[leaf.size - 1], @pager.width, leaves, @pager)
    else (@groups() + leaf).sorted()
  @old_tree.move_last(edit @tree, @pager.width, edit @pager)
  expect @groups().sorted() == expected
}

// Baskets from a few values often tie, and floats are at their coarsest near the largest amounts.
table Spread   | columns: Int | values: Int | lowest: Int {
  on_a_line    | 1            | 200         | -100
  few_values   | 4            | 4           | 0
  few_and_huge | 3            | 7           | 2147483641
  many_values  | 5            | 100_000     | -50_000
}

test "each basket, and each cluster that a rebuild moves, goes where the model says" (
  spread: Spread,
  seed: u8,
) {
  set_time_limit(120s)
  planned = tiny_layout(if seed % 2 == 0 { 40 } else { 26 }, spread.columns)
  create("store", planned, 0)
  create("twin", planned, 0)
  var store = open_to_write("store", Int(seed % 3) * 1000), twin = open_to_write("twin")
  var rng = random.new(seed), since_rebuilt = 0, tallest = 0
  while since_rebuilt < 60 {
    amounts = List.filled_by(spread.columns, _ => i32(spread.lowest + rng.below(spread.values)))
    store.absorb(amounts, Progress {})
    twin.absorb_by_the_model(amounts)
    expect (store.pager.width, store.rebuilds) == (twin.pager.width, twin.rebuilds)
    expect store.groups() == twin.groups()
    if store.rebuilds > 0 { since_rebuilt += 1 }
    tallest = max(tallest, store.tree.root.level)
  }

  expect tallest >= 2
}

test "a rebuild joins the clusters that the new limit allows" {
  // One leaf of pairs that are 3 apart, with 1,000 from one pair to the next.
  create("store", megabyte_layout(2), 0)
  var store = open_to_write("store")
  for at in 0..40 {
    store.absorb([i32(at / 2 * 1000), i32(at % 2 * 3)], Progress {})
  }

  expect store.clusters().size == 40 and store.rebuilds == 0

  store.start_rebuild()
  store.finish_rebuild()
  expect store.pager.width == 3
    and store.clusters().map(cluster => cluster.count) == List.filled(20, 2)

  // A basket is held to the new limit, no less and no more.
  store.absorb([0, 5], Progress {})
  expect store.clusters().size == 21
  store.absorb([19_000, 4], Progress {})
  expect store.clusters().size == 21
}

test "a rebuild only joins two clusters if their centers are within the new limit" {
  // The two pairs set the new limit at 10. The other two would be about 2 wide together.
  create("store", megabyte_layout(2), 0)
  var store = open_to_write("store")
  (distance, big_comes_first) = (each(10, 11), each(true, false))
  (big, small) = (List.filled(100, Amount(0)), List.filled(2, Amount(distance)))
  for amount in [1000, 1010, 2000, 2010] + if big_comes_first { big + small } else { small + big } {
    store.absorb([amount, 0], Progress {})
  }

  store.start_rebuild()
  store.finish_rebuild()
  expect store.pager.width == 10
  expect store.clusters().map(cluster => Int(cluster.count)).sorted()
    == if distance == 10 { [2, 2, 102] } else { [2, 2, 2, 100] }
}

test "a store from before distances were limited goes on from the middle of a rebuild" {
  // The basket at 20 has joined from beyond the limit, and the limit was chosen by width alone.
  create("store", tiny_layout(26), 3)
  var store = open_to_write("store"), lopsided = Summary.of_basket([20, 0])
  for _ in 0..99 { lopsided.add(Summary.of_basket([0, 0])) }
  for cluster in [lopsided, Summary.of_basket([-10, 0]), Summary.of_basket([-13, 0])] {
    expect store.try_to_add(cluster)
  }

  store.baskets = 102
  store.start_rebuild_at(4)
  store.step_rebuild()
  store.save()
  _ = take store
  expect open_to_read("store").is_rebuilding()

  resume([[0, 5], [0, -3]])
  expect saved_clusters().map(cluster => (Int(cluster.count), cluster.columns[0].sum)).sorted()
    == [(1, 0), (2, -23), (101, 20)]
}

test "the segments add up to the store's baskets at each step of a rebuild" {
  create("store", tiny_layout(60), 0)
  baskets = scattered(40, 1000)
  resume(baskets)
  var store = open_to_write("store")
  store.start_rebuild()
  expect store.is_rebuilding()
  while store.is_rebuilding() {
    store.step_rebuild()
    store.save()
    found = segments.of_store("store", segments.Options { count: 3, within: 400 })
    rest = found.rest else panic("some baskets are far from every group")
    expect totals_of_clusters(found.ranked + [rest]) == totals_of_baskets(baskets)
  }
}

// Enough baskets to rebuild a small tree twice, and what they come to if nothing goes wrong.
pub fn undisturbed_run() -> (List<[Amount; 2]>, List<Summary>) {
  baskets = scattered(45, 1000)
  create("undisturbed", tiny_layout(26), 0)
  resume(baskets, "undisturbed")
  expect open_to_read("undisturbed").rebuilds >= 2
  (baskets, saved_clusters("undisturbed"))
}

test "a damaged store is reported, unless the damage is to nothing that it needs" (
  at: u16,
  flipped: u8,
  is_cut: Bool,
) {
  (_, expected) = undisturbed_run()
  var bytes = Fs.files["undisturbed"]
  index = bytes.size - 1 - Int(at) % bytes.size
  if is_cut { bytes.truncate(index) } else { bytes[index] ^= flipped }
  Fs.files["store"] = bytes
  expect (saved_clusters() catch Damage(_) { expected }) == expected
}

// A cluster with any totals that a page can be read with, often the largest.
fn forged_cluster(edit rng: random.Rng) -> Summary {
  count = 1 << min(rng.below(60), 48)
  columns = List.filled_by(2, _ => Column {
    sum: i128(count) * ([i32.min_value(), i32.max_value()][rng.below(2)] >> rng.below(32)),
    squares: (i128(count) << rng.below(63)) * rng.below(2),
  })

  Summary(count, columns)
}

// Writes a leaf of them. Its entry has their total, if that can be counted.
fn forged_leaf(edit rng: random.Rng, edit pager: Pager) -> Entry {
  clusters = List.filled_by(1 + rng.below(4), _ => forged_cluster(edit rng))
  var total = clusters[0]
  for cluster in clusters[1..] {
    if total.count + cluster.count <= max_count { total.add(cluster) }
  }

  link = pager.write(Node { level: 0, entries: clusters.map(cluster => Entry.of_cluster(cluster)) })
  Entry.of_page(total, link)
}

// Writes a tree of such leaves, and returns its link and how many baskets it has.
fn forged_tree(edit rng: random.Rng, edit pager: Pager) -> (node.Link, Int) {
  entries = List.filled_by(1 + rng.below(3), _ => forged_leaf(edit rng, edit pager))
  (pager.write(Node { level: 1, entries }), entries.sum(entry => entry.summary.count))
}

test "whatever totals a file's two trees have, it's refused or has segments" (seed: u64) {
  var rng = random.new(seed), pager = helpers.tiny_pager(60)
  (new, older) = (forged_tree(edit rng, edit pager), forged_tree(edit rng, edit pager))
  forged = Header {
    layout: pager.layout,
    width: 2_000_000_000_000,
    baskets: new.1 + older.1,
    tree: new.0,
    old_tree: older.0,
  }

  header.write(pager.file, forged, 0)
  options = segments.Options { count: 1 + rng.below(3) }
  lines = report.segment_lines(segments.of_store("store", options), false) catch Damage(_) {
    return
  }

  expect lines.sum(line => line.split(',').get(1)?.to_int() else 0) == forged.baskets
}

test "whatever totals a file's pages have, it's refused or goes on counting" (seed: u64) {
  var rng = random.new(seed), pager = helpers.tiny_pager(13)
  entries = List.filled_by(1 + rng.below(3), _ => forged_leaf(edit rng, edit pager))
  forged = Header {
    layout: pager.layout,
    width: Width.units(2_000_000_000_000_000 >> (8 * rng.below(4))),
    baskets: entries.sum(entry => entry.summary.count),
    tree: pager.write(Node { level: 1, entries }),
  }

  header.write(pager.file, forged, 0)
  before = saved_clusters() catch Damage(_) { return }
  baskets = scattered(20, 2147483647)
  resume(baskets) catch TooManyBaskets(_) { return }
  (was, added) = (totals_of_clusters(before), totals_of_baskets(baskets))
  for at, total in totals_of_clusters(saved_clusters()) { expect total == was[at] + added[at] }
}

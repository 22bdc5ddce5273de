import random
import system { FakeDisk }
import tasks
import ./helpers { Contents, contents, scattered, tiny_layout }
import ./node { Entry, Node }
import ./recovery { Fault, is_interrupted }

with Fs, Disk, FileInfo, FileControl = FakeDisk.new()

fn resize_to(pages: Size) { resize("store", tiny_layout(pages).allowance, 0) }

fn saved_header() -> Header { header.read(io.open("store")).0 }

// All that a resize has to leave alone: both trees, and the header apart from its layout and links.
fn saved_contents() -> (Contents, Header) {
  store = open_to_read("store")
  nodes = contents(store.tree.root, store.pager) + contents(store.old_tree.root, store.pager)
  (nodes, Header { ..saved_header(), layout: tiny_layout(13), tree: none, old_tree: none })
}

// The fewest pages that have room for the saved trees' leaves and levels.
fn least_pages() -> Size {
  store = open_to_read("store")
  var pages = 13
  while tiny_layout(pages).max_leaves < store.pager.leaves
      or tiny_layout(pages).max_root_level()
        < max(store.tree.root.level, store.old_tree.root.level) {
    pages += 1
  }

  pages
}

// A real store has written every page before its last, so its file has no holes.
fn skip_pages(edit pager: Pager, is_skipped: fn() -> Bool) {
  pager.file.write_at(first_page_at, List.filled(100 * pager.layout.page_bytes, u8(0)))
  pager.set_used(List.filled_by(100, page => u32(page)).filter(_ => is_skipped()), 0)
}

// Makes a roomy store that has these baskets, in pages that are scattered far into its file. With
// some `steps`, it's that far into a rebuild.
fn make_sprawling_store(baskets: [[Amount; 2]], steps: Size = 0, seed: u8 = 1) {
  create("store", tiny_layout(200), 0)
  var store = open_to_write("store"), rng = random.new(seed)
  skip_pages(edit store.pager, () => rng.below(8) > 0)
  for at, basket in baskets { store.absorb(basket, Progress { lines: at + 1 }) }
  if steps > 0 { store.start_rebuild() }
  for _ in 0..steps {
    if not store.is_rebuilding() { break }
    store.step_rebuild()
  }

  store.save_and_settle()
}

// What fits, and what's kept

test "a store is resized just if its trees fit, keeps its contents, and goes on within its size" (
  count: u8,
  steps: u8,
  seed: u8,
  extra_pages: u8,
) {
  baskets = scattered(120, 10_000, seed)
  make_sprawling_store(baskets[..count % 60], steps % 64, seed)
  (bytes, before, least) = (Fs.files["store"], saved_contents(), least_pages())
  if least > 13 {
    needed = tiny_layout(least).allowance
    expect resize_to(least - 1) fails TooFull { least: needed }
    expect Fs.files["store"] == bytes
  }

  pages = least + if extra_pages % 2 == 0 { 0 } else { Int(extra_pages) }
  resize_to(pages)
  expect saved_header().layout == tiny_layout(pages) and saved_contents() == before
  expect_sound(baskets)

  resized = Fs.files["store"]
  resize_to(pages)
  expect Fs.files["store"] == resized

  Fs.max_file_size = tiny_layout(pages).allowance
  resume(baskets)
  expect_sound(baskets)
}

test "a full store that's given more room goes on as if it had always had it" {
  baskets = scattered(200, 10_000)
  create("twin", tiny_layout(120), 0)
  resume(baskets, "twin")
  expect open_to_read("twin").rebuilds > 0

  create("store", tiny_layout(26), 0)
  var store = open_to_write("store")
  for at, basket in baskets {
    if store.pager.leaves == store.pager.layout.leaves_for_baskets() { break }
    store.absorb(basket, Progress { lines: at + 1 })
  }

  store.save()
  _ = take store
  resize_to(120)
  resume(baskets)
  expect saved_clusters() == saved_clusters("twin")
}

test "a rebuild's old tree may be too tall for a size that has room for its leaves" {
  baskets = scattered(50, 10_000)
  make_sprawling_store(baskets)
  var store = open_to_write("store")
  store.start_rebuild_at(1_000_000)
  while store.pager.leaves > 3 { store.step_rebuild() }

  store.save()
  _ = take store
  least = least_pages()
  expect tiny_layout(least - 1).max_leaves > 3
  expect resize_to(least - 1) fails TooFull { .. }

  resize_to(least)
  expect_sound(baskets)
}

test "a damaged store isn't resized" {
  make_sprawling_store(scattered(20, 1000))
  var usage = Usage {}
  store = open_to_read("store")
  store.tree.add_usage(edit usage, store.pager)
  _ = take store

  page = usage.pages[each(0..usage.pages.size)]
  Fs.files["store"][tiny_layout(200).offset(page) + 10] ^= 1
  bytes = Fs.files["store"]
  expect resize_to(each(40, 400)) fails Damage.bad_page(page)
  expect Fs.files["store"] == bytes
}

// Kills, power cuts and disk errors

// Writes a tree with a leaf for each basket, and two entries in each branch.
fn thin_tree(baskets: [[Amount; 2]], edit for_leaves: Pager, edit for_branches: Pager) -> Entry {
  if baskets.size == 1 {
    cluster = Summary.of_basket(baskets[0])
    leaf = Node { level: 0, entries: [Entry.of_cluster(cluster)] }
    return Entry.of_page(cluster, for_leaves.write(leaf))
  }

  var entries = List<Entry>()
  for half in baskets.chunks(baskets.size / 2) {
    entries.push(thin_tree(half, edit for_leaves, edit for_branches))
  }

  branch = Node { level: [1, 2, 4, 8, 16, 32].count(size => size < baskets.size), entries }
  Entry.of_page(Entry.of_node(branch).summary, for_branches.write(branch))
}

// Its leaves all have to move, and at its least size there's no room to copy all of its branches.
fn make_thin_store(baskets: [[Amount; 2]]) {
  var for_leaves = helpers.tiny_pager(200), for_branches = helpers.tiny_pager(200)
  skip_pages(edit for_leaves, () => true)
  :stored(root) =
    thin_tree(baskets, edit for_leaves, edit for_branches).below else panic("it was written")
  progress = Progress { lines: baskets.size }
  saved = Header { layout: tiny_layout(200), width: 0, baskets: baskets.size, progress, tree: root }
  header.publish(for_leaves.file, saved)
}

// `saves` is how many it takes to move the pages.
table Resizing      | saves: Int {
  larger            | 0
  smaller           | 1
  during_a_rebuild  | 1
  with_little_spare | 2
}

test "a resize that's stopped at any write leaves the old size or the new, and can be run again" {
  set_time_limit(120s)
  baskets = scattered(32, 10_000)
  (fault, resizing) = (each(Fault.all), each(Resizing.all))
  var changes = 0, roots = Set<u32>()
  loop {
    io.remove("store")
    match resizing {
      :larger | :smaller => make_sprawling_store(baskets)
      :during_a_rebuild => make_sprawling_store(baskets, steps: 12)
      :with_little_spare => make_thin_store(baskets)
    }

    (before, pages) = (saved_contents(), if resizing is :larger { 400 } else { least_pages() })
    if not is_interrupted(fault, changes, () => resize_to(pages)) { break }

    found = saved_header()
    expect [tiny_layout(200), tiny_layout(pages)].has(found.layout) and saved_contents() == before
    expect_sound(baskets)
    if (found.old_tree else found.tree) is some(root) { roots.add(root.checksum) }

    resize_to(pages)
    Disk.restart(changes)
    expect saved_header().layout == tiny_layout(pages) and saved_contents() == before
    expect_sound(baskets)
    changes += 1
  }

  expect roots.size == 1 + resizing.saves
}

test "a resize that fails at any call leaves the store as it was" {
  set_time_limit(120s)
  baskets = scattered(12, 10_000)
  (pages, loses_power) = (each(30, 400), each(false, true))
  var calls = 0, failures = 0
  while calls < 150 {
    io.remove("store")
    make_sprawling_store(baskets)
    before = saved_contents()
    Fs.failing_calls = [calls]
    var expected = tiny_layout(pages)
    resize_to(pages) catch io.Error(_) {
      expected = tiny_layout(200)
      failures += 1
    }

    Fs.failing_calls = []
    if loses_power { Disk.restart(calls) }
    expect saved_header().layout == expected and saved_contents() == before
    expect_sound(baskets)
    calls += 1
  }

  expect 20 < failures < calls
}

test "a power cut while a failed resize puts the old size back loses nothing" {
  baskets = scattered(5, 100)
  create("store", tiny_layout(26), 0)
  resume(baskets)
  (failing, later) = (each(0..12), each(1..6))
  Fs.garbles_torn_writes = true
  Fs.failing_changes = [failing]
  Disk.power_loss_after = failing + later
  resize_to(40) catch io.Error(_) {}
  Fs.failing_changes = []
  Disk.restart(each(0..8))
  expect [tiny_layout(26), tiny_layout(40)].has(saved_header().layout)
  expect_sound(baskets)
}

// Readers

test "a reader keeps the save that it opened, while the store is made smaller" {
  make_sprawling_store(scattered(20, 1000))
  before = saved_clusters()
  (_, seen) = tasks.all(
    () => {
      _ = tasks.sleep(1s)
      resize_to(40)
    },
    () => {
      reader = open_to_read("store")
      _ = tasks.sleep(2s)
      reader.clusters()
    },
  )

  expect seen == before and saved_clusters() == before
}

test "a failed resize and a reader that's waiting for it don't wait for each other" {
  create("store", tiny_layout(26), 0)
  (file, was) = (io.open_to_write("store"), saved_header())
  attempted = Header { ..was, layout: tiny_layout(40) }
  header.write(file, attempted, 0)
  locks.lock_header(file, :exclusive)
  _ = tasks.all(
    () => {
      _ = tasks.sleep(1s)
      header.take_back("store", file, was, attempted)
    },
    () => open_to_read("store").baskets,
  )

  expect saved_header() == was
}

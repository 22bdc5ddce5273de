import system { FakeDisk }
import ./helpers { tiny_pager }
import ./node { Entry }
import ./summary { Amount, Summary }

with Fs, Disk, FileInfo, FileControl = FakeDisk.new()

fn leaf(amount: Amount) -> Node {
  Node { level: 0, entries: [Entry.of_cluster(Summary.of_basket([amount, 0]))] }
}

test "a node reads back, unless any byte of its page has changed" {
  var pager = tiny_pager(20)
  link = pager.write(leaf(5))
  expect pager.read(link) == Node { ..leaf(5), saved: link }

  at = pager.layout.offset(0) + each(0..pager.layout.page_bytes)
  pager.file.write_at(at, [Fs.files["store"][at] ^ 1])
  expect pager.read(link) fails :bad_page(0)
}

test "a page that's stale or missing is damage" {
  var pager = tiny_pager(20)
  (first, second) = (pager.write(leaf(1)), pager.write(leaf(2)))
  expect pager.read(Link { ..first, page: second.page }) fails :bad_page(1)
  expect pager.read(Link { ..first, page: 2 }) fails :bad_page(2)
}

test "a cluster that's wider than the limit is damage" {
  (low, high, width): (Amount, Amount, Width) = each((0, 5, 5), (-2147483648, -2147483641, 7))
  var pager = tiny_pager(20, width), cluster = Summary.of_basket([low, low])
  cluster.add(Summary.of_basket([high, low]))
  link = pager.write(Node { level: 0, entries: [Entry.of_cluster(cluster)] })
  expect pager.read(link) succeeds
  expect tiny_pager(20, width - 0.001).read(link) fails :bad_page(0)
}

test "a changed node's page is only reused after a save" {
  var pager = tiny_pager(20)
  var saved: Link? = pager.write(leaf(1))
  pager.note_changed(edit saved)
  expect saved is none and pager.write(leaf(2)).page == 1
  pager.note_saved()
  expect pager.write(leaf(3)).page == 0
}

test "the gaps between the used pages are free" {
  var pager = tiny_pager(20)
  expect pager.set_used([1, 1], 1) fails :bad_tree(_)
  expect pager.set_used([20], 1) fails :bad_tree(_)
  pager.set_used([2, 0], 1)
  expect pager.write(leaf(1)).page == 1 and pager.write(leaf(1)).page == 3
}

test "there's room for a step until the changes would fill the free pages" {
  var pager = tiny_pager(20)
  for _ in 0..20 - pager.layout.max_step_pages() { pager.note_new(1) }
  expect pager.has_room_for_step()
  pager.note_new(1)
  expect not pager.has_room_for_step()
}

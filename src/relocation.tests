import system { FakeDisk }
import ./helpers { add_basket, contents, scattered, tiny_pager }

with Fs, Disk, FileInfo, FileControl = FakeDisk.new()

// Saves a tree of three levels, in the pages from this one on.
fn saved_tree(first_page: Size) -> Link {
  var pager = tiny_pager(200, 0), tree = Tree.empty()
  pager.set_used(List.filled_by(first_page, page => u32(page)), 0)
  for basket in scattered(24, 1000) { expect add_basket(edit tree, basket, edit pager) }
  expect tree.root.level == 2
  tree.save(edit pager) else panic("the tree isn't empty")
}

fn pages(root: Link, pager: Pager) -> List<u32> {
  var usage = Usage {}
  Tree.open(root, pager).add_usage(edit usage, pager)
  usage.pages
}

test "a tree is moved to within the layout, and both links then lead to the same nodes" {
  root = saved_tree(each(25..=41))
  var pager = tiny_pager(40, 0)
  before = contents(pager.read(root), pager)
  pager.set_used(pages(root, pager).filter(page => page < 40), 0)

  moved = move(root, edit pager)
  expect pages(moved, pager).all(page => page < 40)
  expect contents(pager.read(moved), pager) == before
    and contents(pager.read(root), pager) == before
}

test "a tree that's within the layout isn't written" {
  root = saved_tree(0)
  var pager = tiny_pager(40, 0)
  pager.set_used(pages(root, pager), 0)
  before = Fs.changes_tried
  expect move(root, edit pager) == root and Fs.changes_tried == before
}

test "with too few free pages for the whole tree, they're all used for a part of it" {
  (root, free) = (saved_tree(40), each(0..10))
  var pager = tiny_pager(40, 0)
  before = contents(pager.read(root), pager)
  pager.set_used(List.filled_by(40 - free, page => u32(page)), 0)

  moved = move(root, edit pager)
  expect pages(moved, pager).count(page => page < 40) == free
  expect contents(pager.read(moved), pager) == before
}

import system { FakeDisk }
import ./helpers { add_basket, scattered, tiny_pager }
import ./model { Group }
import ./nearness
import ./node { Node }
import ./summary { Amount, Summary }

with Fs, Disk, FileInfo, FileControl = FakeDisk.new()

// The next width for a tree with these leaves of single baskets along a line.
fn width_after(leaves: [List<Amount>], width: Width = 0) -> Width {
  var pager = tiny_pager(100), tree = Tree.empty()
  for leaf in leaves {
    entries = leaf.map(amount => Entry.of_cluster(Summary.of_basket([amount, 0])))
    pager.note_new(0)
    tree.graft(Entry.of_node(Node { level: 0, entries }), edit pager)
  }

  next_width(tree, width, pager)
}

test "the new width lets half of a leaf's clusters join a neighbor" {
  expect width_after([[0, 8, 100, 300]]) == 8  // They need 8, 8, 92 and 200.
  expect width_after([[300, 0, 100]]) == 100   // They need 200, 100 and 100.
}

test "it does that for half of the leaves, leaving out those of one cluster" {
  expect width_after([[0, 90], [200, 210], [400, 440], [600], [700]]) == 40
  expect width_after([[0, 90], [200, 210], [400, 440], [600, 620]]) == 20
}

test "it allows for the distance between two clusters, if that's more than their joined width" {
  var pager = tiny_pager(100, 0), tree = Tree.empty()
  for basket in List.filled(100, [Amount(0), 0]) + [[30, 40]] {
    expect add_basket(edit tree, basket, edit pager)
  }

  expect next_width(tree, 0, pager) == 50  // Together they'd be about 7 wide.
}

test "it's raised by a thirty-second, however little the clusters need" {
  expect width_after([[0, 8]], 64) == 66.001
  expect width_after([[0], [8]], 64) == 66.001
  expect width_after([[0], [8]]) == 0.001
}

test "the limit can be raised until any two baskets join" {
  (low, high) = (List.filled(65_535, i32.min_value()), List.filled(65_535, i32.max_value()))
  widest: Width = 1_100_000_000_000
  expect Summary.of_basket(low).fits_with(Summary.of_basket(high), widest)
  expect nearness.is_within_reach(Summary.of_basket(low), Summary.of_basket(high), widest)
  expect raised(widest, 0.0) > widest
}

// Whether, in at least half of the leaves, at least half of the clusters could join a neighbor.
fn half_could_join(leaves: [List<Group>], width: Width) -> Bool {
  2 * leaves.count(leaf => {
    var joining = 0
    for at, cluster in leaf {
      var others = copy leaf
      others.remove(at)
      if others.any(other => cluster.can_join(other, width)) { joining += 1 }
    }

    2 * joining >= leaf.size
  }) >= leaves.size
}

test "it's the least width that does, to within a thousandth, for clusters of any size" (
  seed: u8,
  first_width: u8,
) {
  var pager = tiny_pager(400, Width(first_width)), tree = Tree.empty(), leaves = List<List<Group>>()
  for basket in scattered(120, 1500, seed) { expect add_basket(edit tree, basket, edit pager) }

  tree.each_leaf(pager, leaf => leaves.push(leaf.map(entry => model.of_summary(entry.summary))))
  width = next_width(tree, 0, pager)
  expect half_could_join(leaves, width + 0.001) and not half_could_join(leaves, width - 0.002)
}

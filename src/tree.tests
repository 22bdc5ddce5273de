import system { FakeDisk }
import ./helpers { add_basket, scattered, tiny_pager, totals_of_baskets, totals_of_clusters }
import ./summary { Amount, Width }

with Fs, Disk, FileInfo, FileControl = FakeDisk.new()

fn Tree.clusters(self, pager: Pager) -> List<Summary> {
  var clusters = List<Summary>()
  @each_leaf(pager, leaf => clusters.append(leaf.map(entry => entry.summary)))
  clusters
}

// The count and the first column's sum of each cluster, after adding baskets along a line.
fn clusters_of(amounts: [Amount], width: Width) -> List<(Int, i128)> {
  var pager = tiny_pager(100, width), tree = Tree.empty()
  for amount in amounts { expect add_basket(edit tree, [amount, 0], edit pager) }
  tree.clusters(pager).map(cluster => (Int(cluster.count), cluster.columns[0].sum)).sorted()
}

test "a basket joins the nearest cluster, if the width still holds" {
  expect clusters_of([0, 10, 6], 6) == [(1, 0), (2, 16)]
  expect clusters_of([0, 10, 6], 3.999) == [(1, 0), (1, 6), (1, 10)]
  expect clusters_of([0, 10, 5], 5) == [(1, 10), (2, 5)]  // The older cluster wins a tie.
}

test "the first cluster wins a tie between centers that no float holds" {
  // The centers are 17/3 and then 7/3, and the last basket is 5/3 from both.
  expect clusters_of([5, 7, 2, 5, 2, 3, 4], 3) == [(3, 7), (4, 21)]

  // The same anywhere on the line, and in a mirror.
  (shift, sign) = (each(0, -4, 1000, 1 << 30, 2147483640), each(1, -1))
  amounts = [5, 7, 2, 5, 2, 3, 4].map(amount => i32(sign * (shift + amount)))
  expect clusters_of(amounts, 3) == [(3, sign * (3 * shift + 7)), (4, sign * (4 * shift + 21))]
}

test "a basket that's too far from the nearest cluster doesn't join another" {
  // The nine at 0 could take in 6 and stay under 3 wide, but 10 is nearer.
  expect clusters_of([0, 0, 0, 0, 0, 0, 0, 0, 0, 10, 6], 3) == [(1, 6), (1, 10), (9, 0)]
}

test "a basket doesn't join a big cluster from farther away than the limit" {
  zeros = List.filled(100, Amount(0))
  expect clusters_of(zeros + [3], 3) == [(101, 3)]
  expect clusters_of(zeros + [3], 2.999) == [(1, 3), (100, 0)]

  // It's 3.03 from the center as it is, though it would be just 3 from the center after the join.
  expect clusters_of(zeros[1..] + [-3, 3], 3) == [(1, 3), (100, -3)]
}

test "a basket that would make the nearest cluster too wide doesn't join another in reach" {
  // 14 is 9 from the center of 0 and 10, and 10 from the nine at 24, which could take it in.
  nine = List.filled(9, Amount(24))
  expect clusters_of(nine + [0, 10, 14], 10) == [(1, 14), (2, 10), (9, 216)]
  expect clusters_of(nine + [14], 10) == [(10, 230)]
}

// Follows the nearest center down from this node, in exact fractions, along the first column.
fn nearest_candidate(node: Node, amount: Amount) -> Summary {
  var best = node.entries[0]
  for entry in node.entries {
    (a, b) = (entry.summary, best.summary)
    gap_a = (a.columns[0].sum - a.count * Int(amount)).abs()
    gap_b = (b.columns[0].sum - b.count * Int(amount)).abs()
    if gap_a * b.count < gap_b * a.count { best = entry }
  }

  if best.below is :loaded(child) { nearest_candidate(child, amount) } else { best.summary }
}

test "in a deep tree, a basket joins the nearest cluster of the leaf that it reaches" {
  var pager = tiny_pager(200, 1), tree = Tree.empty(), expected = List<(Int, i128)>()
  for at in 0..60 {
    expect add_basket(edit tree, [i32(at * 1000), 0], edit pager)
    expected.push((1, at * 1000))
  }

  for at in 0..60 {
    amount = i32(at * 1000 + 1)
    if nearest_candidate(tree.root, amount).columns[0].sum == amount - 1 {
      expected[at] = (2, 2 * amount - 1)
    } else {
      expected.push((1, amount))
    }

    expect add_basket(edit tree, [amount, 0], edit pager)
  }

  found = tree.clusters(pager).map(cluster => (Int(cluster.count), cluster.columns[0].sum))
  expect found.sorted() == expected.sorted()
  expect tree.root.level >= 3 and found.size == 64  // Four were sent down a neighboring branch.
}

test "a tree keeps its totals and its shape, whenever it's saved and read back" (
  seed: u8,
  width: u8,
  saves_every: u8,
) {
  var pager = tiny_pager(2000, Width(width)), tree = Tree.empty()
  baskets = scattered(100, 500, seed)
  for at, basket in baskets {
    expect add_basket(edit tree, basket, edit pager)
    if at % (Int(saves_every) + 1) == 0 {
      tree = Tree.open(tree.save(edit pager), pager)
      pager.note_saved()
    }
  }

  expect totals_of_clusters(tree.clusters(pager)) == totals_of_baskets(baskets)

  var sizes = List<Int>(), leaves = 0
  tree.root.walk(0, pager, node => {
    sizes.push(node.entries.size)
    if node.level == 0 { leaves += 1 }
  })

  expect leaves == pager.leaves
  expect sizes.all(size => size <= 4) and (leaves == 1 or sizes.all(size => size >= 2))
}

test "a full tree refuses a new cluster, and still lets a basket join one" {
  var pager = tiny_pager(20, 0), tree = Tree.empty(), amount: Amount = 0
  while add_basket(edit tree, [amount, 0], edit pager) { amount += 1 }
  expect pager.leaves == pager.layout.max_leaves
  expect tree.clusters(pager).size == amount
  expect add_basket(edit tree, [0, 0], edit pager)
}

test "a page that doesn't add up to its parent's entry is damage" {
  var pager = tiny_pager(20, 0)
  leaf = pager.write(Node { level: 0, entries: [Entry.of_cluster(Summary.of_basket([1, 2]))] })
  entry = Entry.of_page(Summary.of_basket([1, 3]), leaf)
  var tree = Tree.open(pager.write(Node { level: 1, entries: [entry] }), pager)
  expect tree.clusters(pager) fails :bad_page(0)
  expect add_basket(edit tree, [0, 0], edit pager) fails :bad_page(0)
}

test "a page with more baskets than a store can count is damage" {
  var pager = tiny_pager(20)
  most = Summary(summary.max_count, List.filled(2, summary.Column { sum: 0, squares: 0 }))
  leaf = pager.write(Node { level: 0, entries: [Entry.of_cluster(most), Entry.of_cluster(most)] })
  root = pager.write(Node { level: 1, entries: [Entry.of_page(most, leaf)] })
  expect Tree.open(root, pager).clusters(pager) fails :bad_page(0)
}

test "a page at the wrong level is damage" {
  var pager = tiny_pager(200)
  basket = Summary.of_basket([1, 2])
  leaf = pager.write(Node { level: 0, entries: [Entry.of_cluster(basket)] })
  expect Tree.open(leaf, pager) fails :bad_page(0)

  root = pager.write(Node { level: 2, entries: [Entry.of_page(basket, leaf)] })
  expect Tree.open(root, pager).clusters(pager) fails :bad_page(0)
}

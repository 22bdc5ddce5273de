import random
import system { FakeDisk }
import ./helpers { megabyte_layout, scattered, tiny_layout, totals_of_baskets, totals_of_clusters }
import ./model { Group }
import ./segments

with Fs, Disk, FileInfo, FileControl = FakeDisk.new()

// A full store goes on

fn expect_absorbed(baskets: [[Amount; 2]], pages: Pages) {
  create("store", tiny_layout(pages), 0)
  Fs.max_file_size = tiny_layout(pages).allowance
  resume(baskets)
  expect_sound(baskets)
  expect open_to_read("store").baskets == baskets.size
}

test "a full store widens its clusters and goes on" (pages: Pages, seed: u8) {
  expect_absorbed(scattered(300, 10_000, seed), pages)
  expect open_to_read("store").rebuilds > 0
}

test "any baskets are absorbed" (baskets: List<[Amount; 2]>) { expect_absorbed(baskets, 13) }

type Order = rising | falling | doubling | two_ends | all_alike

test "awkward orders are absorbed" {
  order = each(Order.all)
  amounts = List.filled_by(600, at => match order {
    :rising => at
    :falling => -at * at
    :doubling => (1 << (at / 20)) + at % 20
    :two_ends => if at % 2 == 0 { 2147483647 - at } else { -2147483648 + at }
    :all_alike => 7
  })

  expect_absorbed(amounts.map(amount => [i32(amount), i32(amount / 2)]), each(13, 30, 120))
}

test "a rebuild that merges nothing and has no leaf to spare still fits" {
  create("store", tiny_layout(each(13, 40, 120)), 0)
  var store = open_to_write("store")
  baskets = scattered(1000, 1_000_000)
  limits = Limits { width: 0, leaves: store.pager.layout.max_leaves }
  for at, basket in baskets {
    store.prepare_step()
    if not store.tree.insert(Summary.of_basket(basket), limits, edit store.pager) { break }
    store.baskets += 1
    store.advance(Progress { lines: at + 1 })
  }

  expect store.pager.leaves == store.pager.layout.max_leaves
  for _ in 0..3 {
    store.start_rebuild_at(0)
    while store.is_rebuilding() {
      store.step_rebuild()
      store.save()
      expect_sound(baskets)
    }
  }

  expect store.clusters().size == store.baskets
}

test "groups that are far apart stay apart" {
  create("store", tiny_layout(60), 0)
  var baskets = scattered(2000, 100)
  for at, edit basket in baskets { basket[0] += i32(at % 4 * 10_000) }
  resume(baskets)

  var sizes = [0; 4]
  for cluster in saved_clusters() {
    center = Int(cluster.columns[0].sum / cluster.count)
    group = (center + 5000) / 10_000
    expect (center - group * 10_000).abs() <= 100
    sizes[group] += cluster.count
  }

  expect sizes == [500; 4] and open_to_read("store").rebuilds > 0
}

// What a rebuild joins

test "a rebuild joins the clusters that the new limit allows" {
  // One leaf of pairs that are 3 apart, with 1,000 from one pair to the next.
  create("store", megabyte_layout(2), 0)
  var store = open_to_write("store")
  for at in 0..40 {
    store.absorb([i32(at / 2 * 1000), i32(at % 2 * 3)], Progress {})
  }

  expect store.clusters().size == 40 and store.rebuilds == 0

  store.start_rebuild()
  store.finish_rebuild()
  expect store.pager.width == 3
    and store.clusters().map(cluster => cluster.count) == List.filled(20, 2)

  // A basket is held to the new limit, no less and no more.
  store.absorb([0, 5], Progress {})
  expect store.clusters().size == 21
  store.absorb([19_000, 4], Progress {})
  expect store.clusters().size == 21
}

test "a rebuild only joins two clusters if their centers are within the new limit" {
  // The two pairs set the new limit at 10. The other two would be about 2 wide together.
  create("store", megabyte_layout(2), 0)
  var store = open_to_write("store")
  (distance, big_comes_first) = (each(10, 11), each(true, false))
  (big, small) = (List.filled(100, Amount(0)), List.filled(2, Amount(distance)))
  for amount in [1000, 1010, 2000, 2010] + if big_comes_first { big + small } else { small + big } {
    store.absorb([amount, 0], Progress {})
  }

  store.start_rebuild()
  store.finish_rebuild()
  expect store.pager.width == 10
  expect store.clusters().map(cluster => Int(cluster.count)).sorted()
    == if distance == 10 { [2, 2, 102] } else { [2, 2, 2, 100] }
}

// The middle of a rebuild

test "a store from before distances were limited goes on from the middle of a rebuild" {
  // The basket at 20 has joined from beyond the limit, and the limit was chosen by width alone.
  create("store", tiny_layout(26), 3)
  var store = open_to_write("store"), lopsided = Summary.of_basket([20, 0])
  for _ in 0..99 { lopsided.add(Summary.of_basket([0, 0])) }
  for cluster in [lopsided, Summary.of_basket([-10, 0]), Summary.of_basket([-13, 0])] {
    expect store.try_to_add(cluster)
  }

  store.baskets = 102
  store.start_rebuild_at(4)
  store.step_rebuild()
  store.save()
  _ = take store
  expect open_to_read("store").is_rebuilding()

  resume([[0, 5], [0, -3]])
  expect saved_clusters().map(cluster => (Int(cluster.count), cluster.columns[0].sum)).sorted()
    == [(1, 0), (2, -23), (101, 20)]
}

test "the segments add up to the store's baskets at each step of a rebuild" {
  create("store", tiny_layout(60), 0)
  baskets = scattered(40, 1000)
  resume(baskets)
  var store = open_to_write("store")
  store.start_rebuild()
  expect store.is_rebuilding()
  while store.is_rebuilding() {
    store.step_rebuild()
    store.save()
    found = segments.of_store("store", segments.Options { count: 3, within: 400 })
    rest = found.rest else panic("some baskets are far from every group")
    expect totals_of_clusters(found.ranked + [rest]) == totals_of_baskets(baskets)
  }
}

// Each step, against the model

fn Store.groups(self) -> List<Group> { model.clusters(@tree.root, @pager) }

// Does what `absorb` should, a step at a time, and compares each step with the model.
fn Store.absorb_by_the_model(edit self, amounts: [Amount]) {
  loop {
    @prepare_step()
    leaves = @pager.layout.leaves_for_baskets()
    expected =
      model.after_adding(@tree.root, model.of_basket(amounts), @pager.width, leaves, @pager)
    is_added =
      @tree.insert(Summary.of_basket(amounts), Limits { width: @pager.width, leaves }, edit @pager)
    expect is_added == (expected is not none)
    if expected is some(groups) {
      expect @groups().sorted() == groups
      return
    }

    @pager.widen(widening.next_width(@tree, @pager.width, @pager))
    @old_tree = replace(edit @tree, Tree.empty())
    @rebuilds += 1
    while @is_rebuilding() { @move_by_the_model() }
  }
}

// The old tree's last cluster is added as a basket would be. With no room, its leaf moves whole.
fn Store.move_by_the_model(edit self) {
  @prepare_step()
  leaf = model.last_leaf(@old_tree.root, @pager)
  leaves = @pager.layout.max_leaves
  expected = model.after_adding(@tree.root, leaf[leaf.size - 1], @pager.width, leaves, @pager)
    else (@groups() + leaf).sorted()
  @old_tree.move_last(edit @tree, @pager.width, edit @pager)
  expect @groups().sorted() == expected
}

// Baskets from a few values often tie, and floats are at their coarsest near the largest amounts.
table Spread   | columns: Int | values: Int | lowest: Int {
  on_a_line    | 1            | 200         | -100
  few_values   | 4            | 4           | 0
  few_and_huge | 3            | 7           | 2147483641
  many_values  | 5            | 100_000     | -50_000
}

test "each basket, and each cluster that a rebuild moves, goes where the model says" (
  spread: Spread,
  seed: u8,
) {
  set_time_limit(120s)
  planned = tiny_layout(if seed % 2 == 0 { 40 } else { 26 }, spread.columns)
  create("store", planned, 0)
  create("twin", planned, 0)
  var store = open_to_write("store", Int(seed % 3) * 1000), twin = open_to_write("twin")
  var rng = random.new(seed), since_rebuilt = 0, tallest = 0
  while since_rebuilt < 60 {
    amounts = List.filled_by(spread.columns, _ => i32(spread.lowest + rng.below(spread.values)))
    store.absorb(amounts, Progress {})
    twin.absorb_by_the_model(amounts)
    expect (store.pager.width, store.rebuilds) == (twin.pager.width, twin.rebuilds)
    expect store.groups() == twin.groups()
    if store.rebuilds > 0 { since_rebuilt += 1 }
    tallest = max(tallest, store.tree.root.level)
  }

  expect tallest >= 2
}

// What the tests of several modules share.
import io
import random
import ./layout { Columns, Layout, SparePercent }
import ./node { Limits, Node }
import ./pager { Pager }
import ./summary { Amount, Column, Summary, Width }
import ./tree { Tree }

pub fn megabyte_layout(columns: Columns, spare: SparePercent = 25) -> Layout {
  layout.plan(1 << 20, columns, spare) else panic("a megabyte is enough")
}

// Four entries fill a page and none is spare, so a few baskets make a deep tree or a full one.
pub fn tiny_layout(pages: Size, columns: Columns = 2) -> Layout {
  page_bytes = layout.page_head_bytes + 4 * layout.entry_bytes(columns)
  allowance = layout.first_page_at + pages * page_bytes
  layout.plan_with_pages(allowance, columns, 0, page_bytes) else panic("too few pages")
}

pub fn tiny_pager(pages: Size, width: Width = 1000) -> Pager {
  Pager(io.open_to_write("store"), tiny_layout(pages), width)
}

// `count` copies of a basket.
pub fn copies(count: Int, amounts: [Int]) -> Summary {
  Summary(count, amounts.map(x => Column { sum: i128(x) * count, squares: i128(x) * x * count }))
}

// A count and two columns' sums and squares, added up without any of the program's code.
pub type Totals = [i128; 5]

pub fn totals_of_baskets(baskets: [[Amount; 2]]) -> Totals {
  var totals: Totals = [0; 5]
  for basket in baskets {
    (x, y) = (i128(basket[0]), i128(basket[1]))
    for at, value in [i128(1), x, y, x * x, y * y] { totals[at] += value }
  }

  totals
}

pub fn totals_of_clusters(clusters: [Summary]) -> Totals {
  var totals: Totals = [0; 5]
  for cluster in clusters {
    (x, y) = (cluster.columns[0], cluster.columns[1])
    for at, value in [i128(cluster.count), x.sum, y.sum, x.squares, y.squares] {
      totals[at] += value
    }
  }

  totals
}

// Baskets that are spread evenly over a square, from `-reach` to `reach`.
pub fn scattered(count: Size, reach: Int, seed: u8 = 1) -> List<[Amount; 2]> {
  var rng = random.new(seed), baskets = List<[Amount; 2]>()
  for _ in 0..count {
    baskets.push([i32(rng.below(2 * reach + 1) - reach), i32(rng.below(2 * reach + 1) - reach)])
  }

  baskets
}

// Adds a basket within the pager's width limit. Returns false if the layout has no leaf for it.
pub fn add_basket(edit tree: Tree, basket: [Amount; 2], edit pager: Pager) -> Bool {
  limits = Limits { width: pager.width, leaves: pager.layout.max_leaves }
  tree.insert(Summary.of_basket(basket), limits, edit pager)
}

// Each node's level and totals, from the top down.
pub type Contents = List<(Size, List<Summary>)>

pub fn contents(root: Node, pager: Pager) -> Contents {
  var nodes: Contents = []
  root.walk(0, pager, node => nodes.push((node.level, node.entries.map(entry => entry.summary))))
  nodes
}

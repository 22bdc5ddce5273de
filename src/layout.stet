// How a store's allowance is shared out. The file begins with two copies of the header, and the
// rest is pages, each of which holds one node of the tree.
//
// A save writes changed nodes to free pages, so some always have to be free. The tree is limited by
// its number of leaves, which is chosen so that the worst tree still leaves room for one more step.
import bytes { Bytes }

// A disk can tear a write, but not outside the blocks that it touches.
pub const block_bytes = 4096
pub const first_page_at = 2 * block_bytes

// The sizes of a page's parts, which page.stet describes.
pub const page_head_bytes = 8
pub const entry_head_bytes = 16
pub const column_bytes = 24

// With fewer entries in a node, the branches would take up too much of the file.
const usual_min_capacity = 16

// A page's number has 32 bits, and the squares of all the columns have to add up in 128.
pub type Allowance = Int where 0 <= it <= 1 << 44, "has to be at most 16 TiB"
pub type Columns = Int where 1 <= it <= 65_535
pub type SparePercent = Int where 0 <= it <= 90

type PageBytes = Int where 128 <= it <= 1 << 25
type Capacity = Int where 4 <= it <= 1 << 25
type Leaves = Int where 0 <= it <= 1 << 32

pub type Layout {
  pub readonly allowance: Allowance,
  pub readonly columns: Columns,
  pub readonly page_bytes: PageBytes,
  pub readonly max_leaves: Leaves,
}

pub Layout is Bytes

// Returns none if the allowance is too small for a tree.
pub fn plan(allowance: Allowance, columns: Columns, spare: SparePercent) -> Layout? {
  claim if result is some(layout) { first_page_at < layout.allowance == allowance }

  plan_with_pages(allowance, columns, spare, usual_page_bytes(columns))
}

pub fn plan_with_pages(
  allowance: Allowance,
  columns: Columns,
  spare: SparePercent,
  page_bytes: PageBytes,
) -> Layout? {
  claim if result is some(layout) { first_page_at < layout.allowance == allowance }

  var layout = Layout { allowance, columns, page_bytes, max_leaves: 0 }

  // More leaves never need fewer pages, so the largest number can be found a bit at a time.
  for bit in reverse 0..32 {
    larger = Layout { ..layout, max_leaves: layout.max_leaves + (1 << bit) }
    if larger.has_room(spare) { layout = larger }
  }

  if layout.is_sound() { layout } else { none }
}

// The least allowance that `plan` accepts, in whole blocks.
pub fn least_allowance(columns: Columns, spare: SparePercent) -> Allowance {
  var allowance = first_page_at
  while plan(allowance, columns, spare) is none { allowance += usual_page_bytes(columns) }
  allowance
}

// The layout that this one's store would have, if it had been made with these options.
pub fn Layout.resized(self, allowance: Allowance, spare: SparePercent) -> Layout? {
  plan_with_pages(allowance, @columns, spare, @page_bytes)
}

// What a store's trees take up, and the level of the higher root.
pub data Extent { leaves: Size, pages: Size, level: Size }

// Whether a store can go on in this layout with its trees as they are. The leaves alone don't say,
// as a rebuild's old tree keeps its height while it empties.
pub fn Layout.can_hold(self, extent: Extent) -> Bool {
  extent.leaves <= @max_leaves
    and extent.pages <= @max_tree_pages()
    and extent.level <= @max_root_level()
}

// The least allowance at which this layout, resized, can hold the trees. It may be more than the
// format allows.
pub fn Layout.least_to_hold(self, extent: Extent, spare: SparePercent) -> Int {
  // More pages never hold less, so the most that are too few can be found a bit at a time.
  var too_few = 0
  for bit in reverse 0..32 {
    pages = too_few + (1 << bit)
    allowance = Allowance.of(@offset(pages)) else continue
    if not (@resized(allowance, spare)?.can_hold(extent) else false) { too_few = pages }
  }

  @offset(too_few + 1)
}

fn usual_page_bytes(columns: Columns) -> PageBytes {
  (page_head_bytes + usual_min_capacity * entry_bytes(columns)).round_up(block_bytes)
}

pub fn entry_bytes(columns: Columns) -> Int { entry_head_bytes + columns * column_bytes }

// Whether a store can work in this layout. One that's read from a file has to be asked.
pub fn Layout.is_sound(self) -> Bool {
  claim if result { @is_roomy() and first_page_at < @allowance }

  page_head_bytes + 4 * entry_bytes(@columns) <= @page_bytes and @max_leaves >= 3 and @has_room(0)
}

fn Layout.has_room(self, spare: SparePercent) -> Bool {
  @max_tree_pages() * 100 <= (@page_count() - @max_step_pages()) * (100 - spare)
}

pub fn Layout.page_count(self) -> Size { max(@allowance - first_page_at, 0) / @page_bytes }

pub fn Layout.offset(self, page: Size) -> Int { first_page_at + page * @page_bytes }

// The most entries in a node.
pub fn Layout.capacity(self) -> Capacity { (@page_bytes - page_head_bytes) / entry_bytes(@columns) }

// A split leaves at least this many entries on each side.
pub fn Layout.min_fill(self) -> Int { (@capacity() + 1) * 2 / 5 }

// New baskets can't split a leaf beyond this. The rest are for a rebuild, whose new tree needs
// leaves before the old one has given any up.
pub fn Layout.leaves_for_baskets(self) -> Int { @max_leaves - @max_leaves.ceil_div(16) }

// Leaves are at level 0, and a root is never a leaf.
pub fn Layout.max_root_level(self) -> Int {
  claim result == @top_level()

  var level = 1, least_leaves = 2 * @min_fill()
  while least_leaves <= @max_leaves {
    invariant least_leaves > 0 and @top_level() == level + @levels_from(least_leaves)

    level += 1
    least_leaves *= @min_fill()
  }

  level
}

// The most pages that the two trees of a rebuild take together. In each, only one branch on a level
// can have fewer than `min_fill` entries.
pub fn Layout.max_tree_pages(self) -> Int {
  claim result == @most_pages(@top_level())

  var pages: Int = @max_leaves, full_branches: Int = @max_leaves
  for _level in 0..@max_root_level() {
    invariant pages == @most_pages(_level) and full_branches == @most_full_nodes(_level)

    full_branches /= @min_fill()
    pages += full_branches + 2
  }

  pages
}

// The most nodes that one step changes or adds: a path in the old tree, a path in the new one, a
// split of each node on that path, and a new root.
pub fn Layout.max_step_pages(self) -> Int { 3 * (@max_root_level() + 1) + 1 }

// The same numbers for proofs, which need a value even for a layout that isn't sound. room.stet
// proves that they're enough for any trees.
pub spec fn Layout.most_entries(self) -> Int {
  (@page_bytes - page_head_bytes) / entry_bytes(@columns)
}

pub spec fn Layout.least_entries(self) -> Int { max((@most_entries() + 1) * 2 / 5, 2) }

pub spec fn Layout.top_level(self) -> Int { 1 + @levels_from(2 * @least_entries()) }

// How many times this many leaves can be multiplied by a branch's least entries, until it's too
// many.
pub spec fn Layout.levels_from(self, leaves: Int) -> Int {
  decreases max(@max_leaves + 1 - leaves, 0)

  claim 0 <= result <= max(@max_leaves + 1 - leaves, 0)

  if 0 < leaves <= @max_leaves { 1 + @levels_from(leaves * @least_entries()) } else { 0 }
}

pub spec fn Layout.most_pages(self, level: Int) -> Int {
  claim result >= 0

  if level <= 0 { @max_leaves } else { @most_pages(level - 1) + @most_full_nodes(level) + 2 }
}

pub spec fn Layout.most_full_nodes(self, level: Int) -> Int {
  claim result >= 0

  if level <= 0 { @max_leaves } else { @most_full_nodes(level - 1) / @least_entries() }
}

pub spec fn Layout.is_roomy(self) -> Bool {
  @most_entries() >= 4 and @most_pages(@top_level()) + 3 * (@top_level() + 1) + 1 <= @page_count()
}

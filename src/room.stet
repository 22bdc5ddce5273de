// The proof that a rebuild's two trees always leave room for another step. None of this runs.
//
// The leaves are limited, and a split leaves each half fairly full, so the branches are limited
// too. These terms only describe trees that are wholly in memory.
import ./layout { Layout }
import ./node { Entry, Node }
import ./pager { Pager }

// Whether all the nodes below this one are in memory and fit a page, and each branch among them has
// at least `min_fill` entries. A rebuild's old tree `tapers`: its last path may have fewer.
pub spec fn is_filled(node: Node, layout: Layout, tapers: Bool) -> Bool {
  node.level == 0 or every at, entry in node.entries {
    is_filled_in(entry, node.level - 1, layout, tapers and at == node.entries.size - 1)
  }
}

pub spec fn is_filled_in(entry: Entry, level: Int, layout: Layout, tapers: Bool) -> Bool {
  least = if tapers or level == 0 { 1 } else { layout.least_entries() }
  entry.below is :loaded(child)
    and child.level == level
    and least <= child.entries.size <= layout.most_entries()
    and is_filled(child, layout, tapers)
}

pub type Kind = at(level: Size) | up_to(level: Size) | saved

// How many nodes are of a kind, of this one and those in memory below it.
pub spec fn nodes(node: Node, kind: Kind) -> Int {
  claim result >= 0

  is_one = match kind {
    :at(level) => node.level == level
    :up_to(level) => node.level <= level
    :saved => node.saved is not none
  }

  Int(is_one) + if node.level == 0 { 0 } else { nodes_below(node.entries, kind) }
}

pub spec fn nodes_below(entries: [Entry], kind: Kind) -> Int {
  claim result >= 0

  entries.sum(entry => nodes_in(entry, kind))
}

pub spec fn nodes_in(entry: Entry, kind: Kind) -> Int {
  claim result >= 0

  if entry.below is :loaded(child) { nodes(child, kind) } else { 0 }
}

// Whether the pager's counts rose by just the nodes that were `added`.
pub spec fn is_counted(before: Pager, after: Pager, added: fn(Kind) -> Int) -> Bool {
  added(:at(0)) == after.leaves - before.leaves
    and added(:saved) == after.used_pages() - before.used_pages()
}

// Whether a node that has been added to is still filled, and the pager has kept count. `grafted` is
// the leaf that it was given, if any, which was counted already.
pub spec fn has_grown(was: Node, now: Node, grafted: Entry?, before: Pager, after: Pager) -> Bool {
  now.level == was.level
    and is_filled(now, after.layout, false)
    and was.entries.size <= now.entries.size <= was.entries.size + 1
    and is_counted(
      before,
      after,
      kind => nodes(now, kind)
        - nodes(was, kind)
        - if grafted is some(leaf) { nodes_in(leaf, kind) } else { 0 },
    )
}

// Whether a save has left a node as filled as it was, and the pager has kept count.
pub spec fn is_as_filled(was: Node, now: Node, before: Pager, after: Pager) -> Bool {
  now.level == was.level
    and now.entries.size == was.entries.size
    and (every tapers: Bool {
      not is_filled(was, after.layout, tapers) or is_filled(now, after.layout, tapers)
    })
    and is_counted(before, after, kind => nodes(now, kind) - nodes(was, kind))
}

// The leaves that there will be once this node has been split, if it needs that.
pub spec fn leaves_due(node: Node, pager: Pager) -> Int {
  pager.leaves + Int(node.level == 0 and node.entries.size > pager.layout.most_entries())
}

pub proof fn changes_one(was: [Entry], now: [Entry], at: Size) {
  require at < was.size == now.size, identical(now, was.with_item_at(at, now[at]))

  claim every kind: Kind {
    nodes_below(now, kind) - nodes_in(now[at], kind)
      == nodes_below(was, kind) - nodes_in(was[at], kind)
  }
}

pub proof fn may_taper(node: Node, layout: Layout) {
  require is_filled(node, layout, false)

  claim is_filled(node, layout, true)

  if node.level > 0 and node.entries.last() is some(last) and last.below is :loaded(child) {
    may_taper(child, layout)
  }
}

// The kinds of node add up, and there are none above the top.
proof fn kinds_add_up(node: Node, layout: Layout, tapers: Bool, level: Size) {
  require is_filled(node, layout, tapers), level > 0

  claim nodes(node, :up_to(0)) == nodes(node, :at(0))
  claim nodes(node, :up_to(level)) == nodes(node, :up_to(level - 1)) + nodes(node, :at(level))
  claim if level >= node.level { nodes(node, :saved) <= nodes(node, :up_to(level)) }
  claim if level >= node.level { nodes(node, :at(level)) == Int(level == node.level) }

  if node.level > 0 {
    prove every at, entry in node.entries {
      nodes_in(entry, :up_to(0)) == nodes_in(entry, :at(0))
        and nodes_in(entry, :up_to(level))
          == nodes_in(entry, :up_to(level - 1)) + nodes_in(entry, :at(level))
        and (level < node.level
          or (nodes_in(entry, :saved) <= nodes_in(entry, :up_to(level))
            and nodes_in(entry, :at(level)) == 0))
    } by {
      if entry.below is :loaded(child) {
        kinds_add_up(child, layout, tapers and at == node.entries.size - 1, level)
      }
    }
  }
}

// Each node on a level but one has `min_fill` nodes below it, and that one has at least one. If
// nothing tapers and the top is full enough, they all have.
proof fn levels_thin_out(node: Node, layout: Layout, tapers: Bool, level: Size) {
  require is_filled(node, layout, tapers), 0 < level <= node.level, node.entries.size > 0

  spec fill = layout.least_entries()
  spec upper = nodes(node, :at(level))
  spec lower = nodes(node, :at(level - 1))
  claim fill * (upper - 1) <= lower - 1
  claim if not tapers and (level < node.level or node.entries.size >= fill) {
    fill * upper <= lower
  }

  claim if level == node.level { upper == 1 and lower == node.entries.size }

  if level == node.level {
    kinds_add_up(node, layout, tapers, level)
    prove every at, entry in node.entries { nodes_in(entry, :at(level - 1)) == 1 } by {
      if entry.below is :loaded(child) and level > 1 {
        kinds_add_up(child, layout, tapers and at == node.entries.size - 1, level - 1)
      }
    }
  } else {
    last = node.entries.size - 1
    prove every at, entry in node.entries {
      fill * nodes_in(entry, :at(level))
        <= nodes_in(entry, :at(level - 1)) + if tapers and at == last { fill - 1 } else { 0 }
    } by {
      if entry.below is :loaded(child) {
        levels_thin_out(child, layout, tapers and at == last, level)
      }
    }

    scaled_sum(node.entries[..last], fill, :at(level), :at(level - 1))
  }
}

proof fn scaled_sum(entries: [Entry], fill: Int, upper: Kind, lower: Kind) {
  require every entry in entries { fill * nodes_in(entry, upper) <= nodes_in(entry, lower) }

  claim fill * nodes_below(entries, upper) <= nodes_below(entries, lower)

  if entries.size > 0 { scaled_sum(entries[..entries.size - 1], fill, upper, lower) }
}

// A tree's nodes of a kind. An empty tree's root doesn't count, as it takes no page.
pub spec fn tree_nodes(root: Node, kind: Kind) -> Int {
  if root.entries.is_empty() { 0 } else { nodes(root, kind) }
}

// The nodes on a level, apart from the one that may be nearly empty.
spec fn full_nodes(root: Node, level: Size) -> Int { max(tree_nodes(root, :at(level)) - 1, 0) }

proof fn one_level_up(root: Node, layout: Layout, level: Size) {
  require is_filled(root, layout, true), level > 0

  claim layout.least_entries() * full_nodes(root, level) <= full_nodes(root, level - 1)
  claim tree_nodes(root, :up_to(level))
    <= tree_nodes(root, :up_to(level - 1)) + full_nodes(root, level) + 1

  kinds_add_up(root, layout, true, level)
  if level <= root.level and root.entries.size > 0 { levels_thin_out(root, layout, true, level) }
}

proof fn levels_fit(a: Node, b: Node, layout: Layout, level: Size) {
  require is_filled(a, layout, true), is_filled(b, layout, true)
  require tree_nodes(a, :at(0)) + tree_nodes(b, :at(0)) <= layout.max_leaves

  claim full_nodes(a, level) + full_nodes(b, level) <= layout.most_full_nodes(level)
  claim tree_nodes(a, :up_to(level)) + tree_nodes(b, :up_to(level)) <= layout.most_pages(level)

  if level == 0 {
    kinds_add_up(a, layout, true, 1)
    kinds_add_up(b, layout, true, 1)
  } else {
    levels_fit(a, b, layout, level - 1)
    one_level_up(a, layout, level)
    one_level_up(b, layout, level)
  }
}

// Two trees that share the layout's leaves take no more pages than it sets aside for them.
pub proof fn trees_fit(a: Node, b: Node, layout: Layout) {
  require is_filled(a, layout, true), is_filled(b, layout, true)
  require tree_nodes(a, :at(0)) + tree_nodes(b, :at(0)) <= layout.max_leaves
  require max(a.level, b.level) <= layout.top_level()

  claim tree_nodes(a, :saved) + tree_nodes(b, :saved) <= layout.most_pages(layout.top_level())

  levels_fit(a, b, layout, layout.top_level())
  kinds_add_up(a, layout, true, layout.top_level())
  kinds_add_up(b, layout, true, layout.top_level())
}

// A tree that doesn't taper would need more leaves than the layout has to be any taller.
pub proof fn height_fits(root: Node, layout: Layout) {
  require is_filled(root, layout, false), root.level <= 1 or root.entries.size >= 2
  require tree_nodes(root, :at(0)) <= layout.max_leaves

  claim root.level <= layout.top_level()

  if root.level > 1 { levels_below(root, layout, root.level - 1, 2) }
}

// A level that has this many nodes can only be so far above the leaves.
proof fn levels_below(root: Node, layout: Layout, level: Size, count: Int) {
  require is_filled(root, layout, false), root.entries.size > 0, level < root.level
  require nodes(root, :at(0)) <= layout.max_leaves, 0 < count <= nodes(root, :at(level))

  claim count <= layout.max_leaves and level <= layout.levels_from(count * layout.least_entries())

  if level > 0 {
    levels_thin_out(root, layout, false, level)
    levels_below(root, layout, level - 1, count * layout.least_entries())
  }
}

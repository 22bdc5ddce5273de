// A whole tree of clusters. Its root is always in memory, and is never a leaf.
import ./census { is_noted, is_sound, is_sound_in, unsaved, unsaved_in }
import ./node { Entry, Limits, Link, Node, held, split_if_overfull }
import ./layout { Layout }
import ./pager { Damage, Pager }
import ./room { Kind, is_as_filled, is_counted, is_filled, is_filled_in, nodes_in, tree_nodes }
import ./summary { Part, Summary, Width }

// An empty tree's root has no entries, and takes no page.
pub type Tree { pub readonly root: Node }

pub spec fn Tree.amount(self, which: Part) -> Int { held(@root.entries, which) }

pub spec fn Tree.is_sound(self, limit: Width) -> Bool { @root.level > 0 and is_sound(@root, limit) }

pub spec fn Tree.unsaved(self) -> Int {
  if @root.entries.is_empty() { 0 } else { unsaved(@root) }
}

// Adding to the tree can change a path, split each node on it, and make a new root.
pub spec fn Tree.most_unsaved_by_step(self) -> Int { 2 * (@root.level + 1) + 1 }

// Whether the tree is wholly in memory, and its branches are as full as the layout expects.
pub spec fn Tree.is_filled(self, layout: Layout, tapers: Bool) -> Bool {
  layout.is_roomy()
    and is_filled(@root, layout, tapers)
    and @root.entries.size <= layout.most_entries()
    and (tapers or @root.level == 1 or @root.entries.size >= 2)
}

pub spec fn Tree.nodes(self, kind: Kind) -> Int { tree_nodes(@root, kind) }

pub fn Tree.empty() -> Tree { Tree { root: Node { level: 1, entries: [] } } }

pub fn Tree.open(root: Link?, pager: Pager) -> Tree {
  claim if succeeds { result.is_sound(pager.width) and result.unsaved() == 0 }
  claim if root is none { succeeds and identical(result, Tree.empty()) }

  link = root else return Tree.empty()
  node = pager.read(link)
  if node.level == 0 { fail Damage.bad_page(link.page) }
  Tree { root: node }
}

pub fn Tree.is_empty(self) -> Bool { @root.entries.is_empty() }

// Adds a basket, or a cluster from another tree. Returns false, with nothing added, if it would
// need a leaf that the limits don't allow.
pub fn Tree.insert(edit self, cluster: Summary, limits: Limits, edit pager: Pager) -> Bool {
  claim every which: Part {
    @amount(which)
      == (old self).amount(which) + if succeeds and result { cluster.amount(which) } else { 0 }
  }

  claim before node.place(_, placed, width, _) {
    identical(placed, cluster) and width == limits.width
  }

  claim if succeeds and not (old self).is_empty() { node.place called }

  proved require limits.width == pager.width and cluster.is_within(pager.width)
  proved require @is_sound(pager.width)
  claim @is_sound(pager.width)
  spec most = if succeeds and result { (old self).most_unsaved_by_step() } else { 0 }
  claim is_noted(@unsaved() - (old self).unsaved(), most, old pager, pager)
  claim if fails or not result { @root.level == old @root.level }

  claim if (old self).is_filled(pager.layout, false) {
    succeeds
      and @is_filled(pager.layout, false)
      and pager.leaves <= max(old pager.leaves, limits.leaves)
      and is_counted(old pager, pager, kind => @nodes(kind) - (old self).nodes(kind))
  }

  if @is_empty() {
    if pager.leaves >= limits.leaves { return false }
    leaf = Entry.of_node(Node { level: 0, entries: [Entry.of_cluster(cluster)] })
    pager.note_new(0)
    @plant(leaf, edit pager)
    return true
  }

  if not @root.insert(cluster, limits, edit pager) { return false }
  @grow_if_overfull(edit pager)
  true
}

// Adds a whole leaf from another tree.
pub fn Tree.graft(edit self, take leaf: Entry, edit pager: Pager) {
  claim every which: Part {
    @amount(which)
      == (old self).amount(which) + if succeeds { (old leaf).summary.amount(which) } else { 0 }
  }

  proved require @is_sound(pager.width) and is_sound_in(leaf, 0, pager.width)
  claim @is_sound(pager.width)
  claim if fails {
    is_noted(@unsaved() - (old self).unsaved(), 0, old pager, pager)
      and @root.level == old @root.level
  }

  claim if succeeds {
    is_noted(
      @unsaved() - (old self).unsaved() - unsaved_in(old leaf),
      (old self).most_unsaved_by_step(),
      old pager,
      pager,
    )
  }

  claim pager.leaves == old pager.leaves
  claim if (old self).is_filled(pager.layout, false)
      and is_filled_in(old leaf, 0, pager.layout, false) {
    succeeds
      and @is_filled(pager.layout, false)
      and is_counted(
        old pager,
        pager,
        kind => @nodes(kind) - (old self).nodes(kind) - nodes_in(old leaf, kind),
      )
  }

  if @is_empty() { return @plant(leaf, edit pager) }

  @root.graft(leaf, edit pager)
  @grow_if_overfull(edit pager)
}

// One step of a rebuild. It moves at least one cluster, and stays within the layout's leaves.
pub fn Tree.move_last(edit self, edit into: Tree, width: Width, edit pager: Pager) {
  require not @is_empty()

  claim every which: Part {
    @amount(which) + into.amount(which) == (old self).amount(which) + (old into).amount(which)
  }

  claim if succeeds { @amount(:count) < (old self).amount(:count) }

  proved require width == pager.width and @is_sound(width) and into.is_sound(width)
  claim @is_sound(width) and into.is_sound(width)
  claim is_noted(
    @unsaved() + into.unsaved() - (old self).unsaved() - (old into).unsaved(),
    old @root.level + 1 + (old into).most_unsaved_by_step(),
    old pager,
    pager,
  )

  claim if (old self).is_filled(pager.layout, true) and (old into).is_filled(pager.layout, false) {
    succeeds
      and @is_filled(pager.layout, true)
      and into.is_filled(pager.layout, false)
      and @root.level == old @root.level
      and pager.leaves <= max(old pager.leaves, pager.layout.max_leaves)
      and is_counted(
        old pager,
        pager,
        kind => @nodes(kind) + into.nodes(kind) - (old self).nodes(kind) - (old into).nodes(kind),
      )
  }

  _ = @root.move_last(edit into, Limits { width, leaves: pager.layout.max_leaves }, edit pager)
}

// Gives an empty tree its first leaf.
fn Tree.plant(edit self, take leaf: Entry, edit pager: Pager) {
  @root = Node { level: 1, entries: [leaf] }
  pager.note_new(1)
}

fn Tree.grow_if_overfull(edit self, edit pager: Pager) {
  claim every which: Part { @amount(which) == (old self).amount(which) }

  proved require @is_sound(pager.width)
  claim @is_sound(pager.width)
  proved require @root.saved is none
  claim is_noted(@unsaved() - (old self).unsaved(), 2, old pager, pager)

  claim pager.leaves == old pager.leaves
  claim is_counted(old pager, pager, kind => @nodes(kind) - (old self).nodes(kind))
  claim if pager.layout.is_roomy()
      and is_filled(old @root, pager.layout, false)
      and old @root.entries.size <= pager.layout.most_entries() + 1
      and (old @root.level == 1 or old @root.entries.size >= 2) {
    @is_filled(pager.layout, false)
  }

  if @root.entries.size <= pager.layout.capacity() { return }

  level = @root.level + 1
  var entries: List<Entry> = [Entry.of_node(@root)]
  split_if_overfull(edit entries, 0, edit pager)
  @root = Node { level, entries }
  pager.note_new(level)
}

// Calls `visit` with the clusters of each leaf.
pub fn Tree.each_leaf(self, pager: Pager, visit: fn([Entry])) {
  proved require @is_sound(pager.width)

  @root.walk(0, pager, node => if node.level == 0 { visit(node.entries) })
}

// What saved trees take up and hold.
pub data Usage { pages: List<u32> = [], leaves: Size = 0, baskets: i128 = 0 }

// This reads the branches of a tree that was just opened, but not its leaves.
pub fn Tree.add_usage(self, edit usage: Usage, pager: Pager) {
  proved require @is_sound(pager.width)

  claim if @is_empty() { identical(usage, old usage) }

  if @is_empty() { return }
  if @root.saved is some(link) { usage.pages.push(link.page) }
  @root.walk(1, pager, node => {
    for entry in node.entries {
      if entry.below is :stored(link) { usage.pages.push(link.page) }
      if node.level == 1 {
        usage.leaves += 1
        usage.baskets += entry.summary.count
      }
    }
  })
}

// Writes what has changed, and returns the root's link.
pub fn Tree.save(edit self, edit pager: Pager) -> Link? {
  claim every which: Part { @amount(which) == (old self).amount(which) }

  proved require @is_sound(pager.width)
  claim @is_sound(pager.width)
  proved require @unsaved() <= pager.free_pages()
  claim pager.free_pages() - @unsaved() == (old pager).free_pages() - (old self).unsaved()
  claim @unsaved() <= if succeeds { 0 } else { (old self).unsaved() }
  claim is_as_filled(old @root, @root, old pager, pager)
  claim if (old self).is_empty() { pager.used_pages() == (old pager).used_pages() }

  if @is_empty() { none } else { @root.save(edit pager) }
}

// Drops all that's saved from memory, apart from the root.
pub fn Tree.unload(edit self) {
  claim every which: Part { @amount(which) == (old self).amount(which) }

  claim every limit: Width {
    if (old self).is_sound(limit) { @is_sound(limit) }
  }

  claim @unsaved() <= (old self).unsaved()

  for edit entry in @root.entries { entry.unload() }
}

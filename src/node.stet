// A node of the tree, as it's held in memory. Its children are read from their pages when they're
// first needed.
import bytes { Bytes }
import ./census {
  has_unsaved_child, is_noted, is_sound, is_sound_in, unsaved, unsaved_below, unsaved_in,
}
import ./layout { Layout }
import ./nearness { are_alike, are_close, close_means_alike, is_within_reach }
import ./pager { Damage, Pager }
import ./room {
  Kind, changes_one, has_grown, is_as_filled, is_counted, is_filled, is_filled_in, leaves_due,
  may_taper, nodes, nodes_below, nodes_in,
}
import ./routing { nearest, only_nearest_changed }
import ./summary { Part, Summary, Width, fit_together }
import ./tree { Tree }

// Where a node is saved. The checksum is kept here and not in the page, so that a page that's stale
// or in the wrong place fails it too.
pub data Link { page: u32, checksum: u32 }

pub Link is Bytes

// What an entry sums up. In a leaf the entry is a cluster, and has nothing below it.
pub type Below = nothing | stored(Link) | loaded(Node)

pub type Entry { pub readonly summary: Summary, pub readonly below: Below }
  // A child that's still on its page is held to the same rule as it's read.
  claim if @below is :loaded(child) {
    every which: Part { @summary.amount(which) == held(child.entries, which) }
  }

// A leaf is at level 0. `saved` is none if the node has changed since the last save.
pub data Node { level: Size, entries: List<Entry>, saved: Link? = none }

// What a cluster may do as it's added: join another within this width and distance, and split a
// leaf if there are fewer than this many.
pub data Limits { width: Width, leaves: Int }

// What these entries hold together of one count, sum or sum of squares.
pub spec fn held(entries: [Entry], which: Part) -> Int {
  entries.sum(entry => entry.summary.amount(which))
}

pub fn Entry.of_cluster(take summary: Summary) -> Entry { Entry { summary, below: :nothing } }

pub fn Entry.of_page(take summary: Summary, link: Link) -> Entry {
  Entry { summary, below: :stored(link) }
}

pub fn Entry.of_node(take node: Node) -> Entry {
  claim every which: Part {
    result.summary.amount(which) == held((old node).entries, which)
  }

  Entry { summary: total(node.entries), below: :loaded(node) }
}

fn total(entries: [Entry]) -> Summary {
  require entries.size > 0

  claim every which: Part { result.amount(which) == held(entries, which) }

  var sum = entries[0].summary
  for at in 1..entries.size { sum.add(entries[at].summary) }
  sum
}

// Joins the cluster to the nearest of a leaf's, if their joined width and the distance between them
// are both within the limit. Otherwise it becomes one more, if there's room. Returns false if it
// did neither.
fn place(edit clusters: List<Entry>, cluster: Summary, width: Width, has_room: Bool) -> Bool {
  claim every which: Part {
    held(clusters, which)
      == held(old clusters, which) + if result { cluster.amount(which) } else { 0 }
  }

  spec chosen = nearest(old clusters, cluster)
  spec joins = fit_together((old clusters)[chosen].summary, cluster, width)
    and are_close((old clusters)[chosen].summary, cluster, width)
  claim result == (joins or has_room)
  claim if joins {
    clusters.size == (old clusters).size
      and every at, entry in clusters { at == chosen or identical(entry, (old clusters)[at]) }
  } else if has_room {
    identical(clusters, old clusters + [Entry.of_cluster(cluster)])
  } else {
    identical(clusters, old clusters)
  }

  // No cluster is left too wide.
  claim if (old clusters).all(entry => entry.summary.is_within(width))
      and cluster.is_within(width) {
    clusters.all(entry => entry.summary.is_within(width))
  }

  // However big a cluster is, it never swallows a group that's unlike it.
  claim every at, entry in old clusters {
    identical(clusters[at], entry) or are_alike(entry.summary, cluster, width)
  }

  at = nearest(clusters, cluster)
  candidate = clusters[at].summary
  if candidate.fits_with(cluster, width) and is_within_reach(candidate, cluster, width) {
    proof close_means_alike(candidate, cluster, width)
    clusters[at].join(cluster)
  } else if has_room {
    clusters.push(Entry.of_cluster(cluster))
  } else {
    return false
  }

  true
}

fn Entry.join(edit self, cluster: Summary) {
  require @below is :nothing

  @summary.add(cluster)
}

// Sends a cluster down to the nearest leaf. Returns false, with nothing added, if it would need a
// leaf that the limits don't allow. The node may be left with one entry too many, for its parent to
// split.
pub fn Node.insert(edit self, cluster: Summary, limits: Limits, edit pager: Pager) -> Bool {
  claim every which: Part {
    held(@entries, which)
      == held(old @entries, which) + if succeeds and result { cluster.amount(which) } else { 0 }
  }

  // At every level, the cluster goes to the nearest entry, and the leaf is given this limit.
  claim only_nearest_changed(old @entries, @entries, cluster)
  claim before place(_, placed, width, _) { identical(placed, cluster) and width == limits.width }
  claim if succeeds { place called }

  // No cluster gets too wide, and the pager is told of each node that changes (census.stet).
  proved require limits.width == pager.width and cluster.is_within(pager.width)
  proved require is_sound(self, pager.width)
  claim is_sound(self, pager.width)
  spec most = if succeeds and result { 2 * (old @level) + 1 } else { 0 }
  claim is_noted(unsaved(self) - unsaved(old self), most, old pager, pager)
  claim if succeeds and result { @saved is none }

  // The branches stay filled, and the leaves stay within their limit (room.stet).
  claim if is_filled(old self, pager.layout, false)
      and old @entries.size <= pager.layout.most_entries() {
    succeeds
      and has_grown(old self, self, none, old pager, pager)
      and leaves_due(self, pager) <= max(old pager.leaves, limits.leaves)
      and (result or @entries.size == old @entries.size and pager.leaves == old pager.leaves)
  }

  if @level == 0 {
    has_room = @entries.size < pager.layout.capacity() or pager.leaves < limits.leaves
    if not place(edit @entries, cluster, limits.width, has_room) { return false }
  } else {
    at = nearest(@entries, cluster)
    if not @entries[at].insert(cluster, @level - 1, limits, edit pager) { return false }

    // This step keeps the proof quick.
    proof changes_one(old @entries, @entries, at)
    split_if_overfull(edit @entries, at, edit pager)
  }

  pager.note_changed(edit @saved)
  true
}

fn Entry.insert(
  edit self,
  cluster: Summary,
  level: Size,
  limits: Limits,
  edit pager: Pager,
) -> Bool {
  claim every which: Part {
    @summary.amount(which)
      == (old @summary).amount(which) + if succeeds and result { cluster.amount(which) } else { 0 }
  }

  claim before place(_, placed, width, _) { identical(placed, cluster) and width == limits.width }
  claim if succeeds { place called }

  proved require limits.width == pager.width and cluster.is_within(pager.width)
  proved require is_sound_in(self, level, pager.width)
  claim is_sound_in(self, level, pager.width)
  spec most = if succeeds and result { 2 * level + 1 } else { 0 }
  claim is_noted(unsaved_in(self) - unsaved_in(old self), most, old pager, pager)
  claim if succeeds and result { has_unsaved_child(self) }

  claim if is_filled_in(old self, level, pager.layout, false) and old @below is :loaded(was) {
    succeeds
      and @below is :loaded(now)
      and has_grown(was, now, none, old pager, pager)
      and leaves_due(now, pager) <= max(old pager.leaves, limits.leaves)
      and (result or now.entries.size == was.entries.size and pager.leaves == old pager.leaves)
  }

  @load(level, edit pager)
  :loaded(child) = edit @below else panic("it was just loaded")
  if not child.insert(cluster, limits, edit pager) { return false }
  @summary.add(cluster)
  true
}

// Hangs a whole leaf from the nearest branch. As with `insert`, the node may be left overfull.
pub fn Node.graft(edit self, take leaf: Entry, edit pager: Pager) {
  claim every which: Part {
    held(@entries, which)
      == held(old @entries, which) + if succeeds { (old leaf).summary.amount(which) } else { 0 }
  }

  claim only_nearest_changed(old @entries, @entries, (old leaf).summary)

  proved require @level > 0 and is_sound(self, pager.width) and is_sound_in(leaf, 0, pager.width)
  claim is_sound(self, pager.width)
  claim if fails {
    is_noted(unsaved(self) - unsaved(old self), 0, old pager, pager)
  }

  claim if succeeds {
    @saved is none
      and is_noted(
        unsaved(self) - unsaved(old self) - unsaved_in(old leaf),
        2 * @level + 1,
        old pager,
        pager,
      )
  }

  claim pager.leaves == old pager.leaves
  claim if is_filled(old self, pager.layout, false)
      and is_filled_in(old leaf, 0, pager.layout, false) {
    succeeds and has_grown(old self, self, old leaf, old pager, pager)
  }

  if @level == 1 {
    @entries.push(leaf)
  } else {
    at = nearest(@entries, leaf.summary)
    @entries[at].graft(leaf, @level - 1, edit pager)

    // This step keeps the proof quick.
    proof changes_one(old @entries, @entries, at)
    split_if_overfull(edit @entries, at, edit pager)
  }

  pager.note_changed(edit @saved)
}

fn Entry.graft(edit self, take leaf: Entry, level: Size, edit pager: Pager) {
  claim every which: Part {
    @summary.amount(which)
      == (old @summary).amount(which) + if succeeds { (old leaf).summary.amount(which) } else { 0 }
  }

  proved require level > 0
    and is_sound_in(self, level, pager.width)
    and is_sound_in(leaf, 0, pager.width)
  claim is_sound_in(self, level, pager.width)
  claim if fails {
    is_noted(unsaved_in(self) - unsaved_in(old self), 0, old pager, pager)
  }

  claim if succeeds {
    has_unsaved_child(self)
      and is_noted(
        unsaved_in(self) - unsaved_in(old self) - unsaved_in(old leaf),
        2 * level + 1,
        old pager,
        pager,
      )
  }

  claim pager.leaves == old pager.leaves
  claim if is_filled_in(old self, level, pager.layout, false)
      and is_filled_in(old leaf, 0, pager.layout, false)
      and old @below is :loaded(was) {
    succeeds and @below is :loaded(now) and has_grown(was, now, old leaf, old pager, pager)
  }

  @load(level, edit pager)
  :loaded(child) = edit @below else panic("it was just loaded")
  added = leaf.summary
  child.graft(leaf, edit pager)
  @summary.add(added)
}

// One step of a rebuild: moves the last cluster below this node into the new tree, and gives up the
// page of each node that this empties. If there's no room for the cluster, its whole leaf moves,
// which takes no more leaves than before. So a rebuild never runs out of pages.
//
// Returns false if this node is a leaf that has to be moved whole.
pub fn Node.move_last(edit self, edit into: Tree, limits: Limits, edit pager: Pager) -> Bool {
  claim every which: Part {
    held(@entries, which) + into.amount(which)
      == held(old @entries, which) + (old into).amount(which)
  }

  claim if fails or not result {
    every which: Part { into.amount(which) == (old into).amount(which) }
  }

  claim if succeeds and result { into.amount(:count) > (old into).amount(:count) }
  claim before Tree.insert(_, _, given, _) { given == limits }

  proved require limits.width == pager.width
  proved require is_sound(self, pager.width) and into.is_sound(pager.width)
  claim is_sound(self, pager.width) and into.is_sound(pager.width)
  claim if succeeds {
    if result { @saved is none } else { @level == 0 }
  }

  spec most = if succeeds and result {
    (old @level) + 1 + (old into).most_unsaved_by_step()
  } else {
    0
  }

  claim is_noted(
    unsaved(self) + into.unsaved() - unsaved(old self) - (old into).unsaved(),
    most,
    old pager,
    pager,
  )
  claim if fails or not result {
    unsaved(self) <= unsaved(old self) and into.root.level == old into.root.level
  }

  claim if is_filled(old self, pager.layout, true) and (old into).is_filled(pager.layout, false) {
    succeeds
      and is_filled(self, pager.layout, true)
      and into.is_filled(pager.layout, false)
      and old @entries.size - Int(result) <= @entries.size <= old @entries.size
      and pager.leaves <= max(old pager.leaves, limits.leaves)
      and is_counted(
        old pager,
        pager,
        kind => nodes(self, kind)
          + into.nodes(kind)
          - nodes(old self, kind)
          - (old into).nodes(kind),
      )
  }

  last = @entries.size - 1
  if @level == 0 {
    if not into.insert(@entries[last].summary, limits, edit pager) { return false }
    @entries.truncate(last)
  } else {
    match @entries[last].move_last(edit into, @level - 1, limits, edit pager) {
      :moved => {}
      :emptied => @entries.truncate(last)
      :refused => {
        into.graft(@entries[last], edit pager)
        @entries.truncate(last)
      }
    }

    proof if @entries.last() is some(next)
        and next.below is :loaded(child)
        and is_filled(child, pager.layout, false) {
      may_taper(child, pager.layout)
    }
  }

  pager.note_changed(edit @saved)
  true
}

type Move = moved | emptied | refused

// After `:emptied`, the entry is stale, and its node has to drop it.
fn Entry.move_last(
  edit self,
  edit into: Tree,
  level: Size,
  limits: Limits,
  edit pager: Pager,
) -> Move {
  claim every which: Part {
    into.amount(which) + (if succeeds and result is :emptied { 0 } else { @summary.amount(which) })
      == (old into).amount(which) + (old @summary).amount(which)
  }

  claim if fails or result is :refused {
    every which: Part { into.amount(which) == (old into).amount(which) }
  }

  claim if succeeds and result is not :refused { into.amount(:count) > (old into).amount(:count) }
  claim before Tree.insert(_, _, given, _) { given == limits }

  proved require limits.width == pager.width
  proved require is_sound_in(self, level, pager.width) and into.is_sound(pager.width)
  claim is_sound_in(self, level, pager.width) and into.is_sound(pager.width)
  claim if succeeds and result is :refused { level == 0 }
  spec most = if succeeds and result is not :refused {
    level + 1 + (old into).most_unsaved_by_step()
  } else {
    0
  }

  claim is_noted(
    unsaved_in(self) + into.unsaved() - unsaved_in(old self) - (old into).unsaved(),
    most,
    old pager,
    pager,
  )
  claim if fails or result is :refused {
    unsaved_in(self) <= unsaved_in(old self) and into.root.level == old into.root.level
  }

  claim if is_filled_in(old self, level, pager.layout, true)
      and (old into).is_filled(pager.layout, false) {
    succeeds
      and (result is :emptied or is_filled_in(self, level, pager.layout, true))
      and into.is_filled(pager.layout, false)
      and (result is not :emptied or @below is :nothing)
      and pager.leaves <= max(old pager.leaves, limits.leaves)
      and is_counted(
        old pager,
        pager,
        kind => nodes_in(self, kind)
          + into.nodes(kind)
          - nodes_in(old self, kind)
          - (old into).nodes(kind),
      )
  }

  @load(level, edit pager)
  :loaded(child) = edit @below else panic("it was just loaded")
  if not child.move_last(edit into, limits, edit pager) { return :refused }
  if child.entries.is_empty() {
    @below = :nothing
    pager.note_emptied(level)
    return :emptied
  }

  @summary = total(child.entries)
  :moved
}

// Replaces an entry by two, if its child has outgrown a page.
pub fn split_if_overfull(edit entries: List<Entry>, at: Size, edit pager: Pager) {
  claim every which: Part { held(entries, which) == held(old entries, which) }
  claim (old entries).size <= entries.size
    and every other, entry in old entries { other == at or identical(entries[other], entry) }

  claim every level: Size {
    if every entry in old entries { is_sound_in(entry, level, pager.width) } {
      every entry in entries { is_sound_in(entry, level, pager.width) }
    }
  }

  proved require at < entries.size and has_unsaved_child(entries[at])
  claim is_noted(unsaved_below(entries) - unsaved_below(old entries), 1, old pager, pager)

  // A child that's one over gives two that are filled, and the pager keeps count.
  claim is_counted(
    old pager,
    pager,
    kind => nodes_below(entries, kind) - nodes_below(old entries, kind),
  )
  claim if (old entries)[at].below is :loaded(child) {
    excess = child.entries.size - pager.layout.most_entries()
    pager.leaves == leaves_due(child, old pager)
      and (if excess > 0 {
        entries.size == (old entries).size + 1
      } else {
        identical(entries, old entries)
      })
      and if excess == 1 and is_filled(child, pager.layout, false) {
        is_filled_in(entries[at], child.level, pager.layout, false)
          and is_filled_in(entries[entries.size - 1], child.level, pager.layout, false)
      }
  }

  :loaded(seen) = entries[at].below else return
  if seen.entries.size <= pager.layout.capacity() { return }

  pager.note_new(seen.level)
  (first, second) = entries.remove(at).split(pager.layout)
  entries.insert(at, first)
  prove identical(entries, (old entries).with_item_at(at, entries[at]))
  entries.push(second)
}

fn Entry.split(take self, layout: Layout) -> (Entry, Entry) {
  proved require has_unsaved_child(self)

  claim every which: Part {
    result.0.summary.amount(which) + result.1.summary.amount(which) == (old @summary).amount(which)
  }

  claim unsaved_in(result.0) + unsaved_in(result.1) == unsaved_in(old self) + 1
  claim every level: Size {
    every limit: Width {
      if is_sound_in(old self, level, limit) {
        is_sound_in(result.0, level, limit) and is_sound_in(result.1, level, limit)
      }
    }
  }

  claim if old @below is :loaded(child) {
    nodes_in(result.0, :saved) + nodes_in(result.1, :saved) == nodes(child, :saved)
      and nodes_in(result.0, :at(0)) + nodes_in(result.1, :at(0))
        == nodes(child, :at(0)) + Int(child.level == 0)
  }

  claim if old @below is :loaded(child)
      and child.entries.size == layout.most_entries() + 1
      and is_filled(child, layout, false) {
    is_filled_in(result.0, child.level, layout, false)
      and is_filled_in(result.1, child.level, layout, false)
  }

  :loaded(child) = take @below else panic("only a child in memory can be overfull")
  level = child.level
  (first, second) = divide(take child.entries, layout.min_fill())
  (Entry.of_node(Node { level, entries: first }), Entry.of_node(Node { level, entries: second }))
}

// Picks two entries that are far apart, and gives each the entries that are nearer to it, as far as
// `min_fill` allows.
fn divide(take entries: List<Entry>, min_fill: Int) -> (List<Entry>, List<Entry>) {
  claim every which: Part {
    held(result.0, which) + held(result.1, which) == held(old entries, which)
  }

  claim is_permutation(result.0 + result.1, old entries)
  claim unsaved_below(result.0) + unsaved_below(result.1) == unsaved_below(old entries)
  claim every kind: Kind {
    nodes_below(result.0, kind) + nodes_below(result.1, kind) == nodes_below(old entries, kind)
  }

  claim result.0.size >= min_fill and result.1.size >= min_fill

  one = farthest(entries, entries[0].summary)
  other = farthest(entries, one)
  var first = entries
  first.sort_by(
    entry => entry.summary.squared_distance(one) - entry.summary.squared_distance(other)
  )

  // These steps keep the proof quick.
  proof {
    permutation_sum(first, old entries, entry => unsaved_in(entry))
    prove every kind: Kind { nodes_below(first, kind) == nodes_below(old entries, kind) } by {
      permutation_sum(first, old entries, entry => nodes_in(entry, kind))
    }
  }

  nearer = first.count(
    entry => entry.summary.squared_distance(one) < entry.summary.squared_distance(other)
  )
  second = first.split_off(nearer.clamp(min_fill, first.size - min_fill))
  (first, second)
}

fn farthest(entries: [Entry], from: Summary) -> Summary {
  entry = entries.max_by(each => each.summary.squared_distance(from)) else panic("no node is empty")
  entry.summary
}

// Brings the child, which is at this level, into memory.
fn Entry.load(edit self, level: Size, edit pager: Pager) {
  claim identical(@summary, old @summary)

  claim if is_sound_in(old self, level, pager.width) { is_sound_in(self, level, pager.width) }
  claim unsaved_in(self) == unsaved_in(old self)
  claim if old @below is :loaded(_) { succeeds and identical(self, old self) }

  :stored(link) = @below else return
  @below = :loaded(read_child(@summary, link, level, pager))
  pager.note_cached()
}

fn read_child(summary: Summary, link: Link, level: Size, pager: Pager) -> Node {
  claim if succeeds {
    every which: Part { held(result.entries, which) == summary.amount(which) }
  }

  claim if succeeds { result.level == level and is_sound(result, pager.width) }
  claim if succeeds { unsaved(result) == 0 }

  child = pager.read(link)
  if child.level != level or not total(child.entries).has_same_totals(summary) {
    fail Damage.bad_page(link.page)
  }

  child
}

// Calls `visit` on this node and on each below it, down to the level `lowest`. It adds nothing to
// the cache.
pub fn Node.walk(self, lowest: Size, pager: Pager, visit: fn(Node)) {
  proved require is_sound(self, pager.width)

  visit(self)
  if @level <= lowest { return }

  for entry in @entries {
    match entry.below {
      :nothing => panic("a branch's entries have children")
      :stored(link) => read_child(entry.summary, link, @level - 1, pager).walk(lowest, pager, visit)
      :loaded(child) => child.walk(lowest, pager, visit)
    }
  }
}

// Writes the nodes that have changed, children first.
pub fn Node.save(edit self, edit pager: Pager) -> Link {
  claim every which: Part { held(@entries, which) == held(old @entries, which) }

  proved require is_sound(self, pager.width)
  claim is_sound(self, pager.width)
  proved require unsaved(self) <= pager.free_pages()
  claim pager.free_pages() - unsaved(self) == (old pager).free_pages() - unsaved(old self)
  claim unsaved(self) <= if succeeds { 0 } else { unsaved(old self) }
  claim is_as_filled(old self, self, old pager, pager)

  if @saved is some(link) { return link }

  if @level > 0 {
    for at in 0..@entries.size {
      invariant @entries.size == (old @entries).size and unsaved(self) <= unsaved(old self)
      invariant every entry in @entries { is_sound_in(entry, @level - 1, pager.width) }
      invariant is_as_filled(old self, self, old pager, pager)
      invariant every done in 0..at { unsaved_in(@entries[done]) == 0 }
      invariant pager.free_pages() - unsaved(self) == (old pager).free_pages() - unsaved(old self)

      prove unsaved_in(@entries[at]) <= unsaved_below(@entries)
      @entries[at].save(@level - 1, edit pager)
    }
  }

  link = pager.write(self)
  @saved = link
  link
}

fn Entry.save(edit self, level: Size, edit pager: Pager) {
  claim identical(@summary, old @summary)

  proved require is_sound_in(self, level, pager.width)
  claim is_sound_in(self, level, pager.width)
  proved require unsaved_in(self) <= pager.free_pages()
  claim pager.free_pages() - unsaved_in(self) == (old pager).free_pages() - unsaved_in(old self)
  claim unsaved_in(self) <= if succeeds { 0 } else { unsaved_in(old self) }
  claim if old @below is :loaded(was) {
    @below is :loaded(now) and is_as_filled(was, now, old pager, pager)
  } else {
    identical(self, old self) and pager.used_pages() == (old pager).used_pages()
  }

  if edit @below is :loaded(child) { _ = child.save(edit pager) }
}

// Drops the child from memory, if it's saved.
pub fn Entry.unload(edit self) {
  if @below is :loaded(child) and child.saved is some(link) { @below = :stored(link) }
}

// The child's page has been copied to this one.
pub fn Entry.relink(edit self, link: Link) { @below = :stored(link) }

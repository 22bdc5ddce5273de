// Terms for the proofs that no cluster is too wide, and that a save finds a free page for each node
// that has changed. None of this runs.
import ./node { Entry, Node }
import ./pager { Pager }
import ./summary { Width }

// Whether the clusters below this node are all at level 0, and none is wider than the limit. That's
// about what's in memory. A child that's still on its page is held to it as it's read.
pub spec fn is_within(node: Node, limit: Width) -> Bool {
  every entry in node.entries {
    if node.level == 0 {
      entry.below is :nothing and entry.summary.is_within(limit)
    } else {
      is_within_in(entry, node.level - 1, limit)
    }
  }
}

pub spec fn is_within_in(entry: Entry, level: Int, limit: Width) -> Bool {
  if entry.below is :loaded(child) {
    child.level == level and is_within(child, limit)
  } else {
    true
  }
}

pub spec fn has_unsaved_child(entry: Entry) -> Bool {
  entry.below is :loaded(child) and child.saved is none
}

pub proof fn stays_within(node: Node, limit: Width, higher: Width) {
  require limit <= higher, is_within(node, limit)

  claim is_within(node, higher)

  prove every entry in node.entries {
    if node.level > 0 { is_within_in(entry, node.level - 1, higher) }
  } by {
    if entry.below is :loaded(child) { stays_within(child, limit, higher) }
  }
}

// How many nodes have changed since the last save, of this one and those in memory below it.
pub spec fn unsaved(node: Node) -> Int {
  claim result >= 0

  Int(node.saved is none) + unsaved_below(node.entries)
}

pub spec fn unsaved_below(entries: [Entry]) -> Int {
  claim result >= 0

  entries.sum(entry => unsaved_in(entry))
}

pub spec fn unsaved_in(entry: Entry) -> Int {
  claim result >= 0

  if entry.below is :loaded(child) { unsaved(child) } else { 0 }
}

// Whether each node above an unsaved one is unsaved too. A save would miss it otherwise.
spec fn is_marked(node: Node) -> Bool {
  (node.saved is none or unsaved_below(node.entries) == 0)
    and every entry in node.entries { is_marked_in(entry) }
}

spec fn is_marked_in(entry: Entry) -> Bool {
  if entry.below is :loaded(child) { is_marked(child) } else { true }
}

// What holds of every node, all the time.
pub spec fn is_sound(node: Node, limit: Width) -> Bool {
  is_within(node, limit) and is_marked(node)
}

pub spec fn is_sound_in(entry: Entry, level: Int, limit: Width) -> Bool {
  is_within_in(entry, level, limit) and is_marked_in(entry)
}

// Whether the pager was told of the nodes that became unsaved, and they were at most so many.
pub spec fn is_noted(added: Int, most: Int, before: Pager, after: Pager) -> Bool {
  added <= most and added <= after.changed - before.changed
}

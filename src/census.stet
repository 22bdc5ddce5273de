// Terms for the proof that a save always finds a free page. None of this runs.
import ./node { Entry, Node }
import ./pager { Pager }
import ./summary { Width }

// How many nodes have changed since the last save, of this one and those in memory below it.
pub spec fn unsaved(node: Node) -> Int {
  claim result >= 0

  Int(node.saved is none) + unsaved_below(node.entries)
}

pub spec fn unsaved_below(entries: [Entry]) -> Int {
  claim result >= 0

  entries.sum(entry => unsaved_in(entry))
}

pub spec fn unsaved_in(entry: Entry) -> Int {
  claim result >= 0

  if entry.below is :loaded(child) { unsaved(child) } else { 0 }
}

// Whether each node above an unsaved one is unsaved too. A save would miss it otherwise.
spec fn is_marked(node: Node) -> Bool {
  (node.saved is none or unsaved_below(node.entries) == 0)
    and every entry in node.entries { is_marked_in(entry) }
}

spec fn is_marked_in(entry: Entry) -> Bool {
  if entry.below is :loaded(child) { is_marked(child) } else { true }
}

// What holds of every node, all the time.
pub spec fn is_sound(node: Node, limit: Width) -> Bool { node.is_within(limit) and is_marked(node) }

pub spec fn is_sound_in(entry: Entry, level: Int, limit: Width) -> Bool {
  entry.child_is_within(level, limit) and is_marked_in(entry)
}

// Whether the pager was told of the nodes that became unsaved, and they were at most so many.
pub spec fn is_noted(added: Int, most: Int, before: Pager, after: Pager) -> Bool {
  added <= most and added <= after.changed - before.changed
}

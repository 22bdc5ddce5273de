// A node of the tree, as it's held in memory.
import bytes { Bytes }
import ./summary { Summary }

// Where a node is saved. The checksum is kept here and not in the page, so that a page that's stale
// or in the wrong place fails it too.
pub data Link { page: u32, checksum: u32 }

pub Link is Bytes

// What an entry sums up. In a leaf the entry is a cluster, and has nothing below it.
pub type Below = nothing | stored(Link) | loaded(Node)

pub data Entry { summary: Summary, below: Below = :nothing }

// A leaf is at level 0. `saved` is none if the node has changed since the last save.
pub data Node { level: Size, entries: List<Entry>, saved: Link? = none }

// The bytes of a page. Every entry has the same size, so a cluster never outgrows its place.
//
//     page:   level (4), number of entries (4), the entries, zeros
//     entry:  count (8), child's page (4), child's checksum (4), the columns
//     column: sum (10), sum of squares (14)
//
// Numbers are little-endian, and only sums have a sign. A leaf has zeros in place of a child.
import ./layout { Layout, column_bytes, entry_bytes, entry_head_bytes, page_head_bytes }
import ./node { Entry, Link, Node }
import ./summary { Column, Count, Summary }

// The node's children have to be saved already.
pub fn encode(node: Node, layout: Layout) -> List<u8> {
  claim result.size == layout.page_bytes

  var page = List.filled(layout.page_bytes, u8(0))
  page.store_le32(0, u32(node.level))
  page.store_le32(4, u32(node.entries.size))
  size = entry_bytes(layout.columns)
  for index, entry in node.entries {
    at = page_head_bytes + index * size
    encode_entry(entry, edit page[at..at + size])
  }

  page
}

fn encode_entry(entry: Entry, edit out: [u8]) {
  link = match entry.below {
    :nothing => Link { page: 0, checksum: 0 }
    :stored(stored) => stored
    :loaded(child) => child.saved else panic("a child is saved before its parent")
  }

  out.store_le64(0, u64(entry.summary.count))
  out.store_le32(8, link.page)
  out.store_le32(12, link.checksum)
  for index, column in entry.summary.columns {
    at = entry_head_bytes + index * column_bytes
    out.store_le64(at, u64.wrap(column.sum))
    out.store_le16(at + 8, u16.wrap(i16(column.sum >> 64)))
    out.store_le64(at + 10, u64.wrap(column.squares))
    out.store_le32(at + 18, u32.wrap(column.squares >> 64))
    out.store_le16(at + 22, u16(column.squares >> 96))
  }
}

// Returns none if no tree could have such a node.
pub fn decode(page: [u8], layout: Layout, saved: Link) -> Node? {
  require page.size == layout.page_bytes

  claim if result is some(node) {
    node.saved == saved and every entry in node.entries {
      if node.level == 0 { entry.below is :nothing } else { entry.below is :stored(_) }
    }
  }

  (level, count) = (Int(page.load_le32(0)), Int(page.load_le32(4)))
  if level > layout.max_root_level() or not (1 <= count <= layout.capacity()) { return none }

  var entries = List<Entry>()
  size = entry_bytes(layout.columns)
  for index in 0..count {
    at = page_head_bytes + index * size
    entries.push(try decode_entry(page[at..at + size], level))
  }

  Node { level, entries, saved }
}

fn decode_entry(bytes: [u8], level: Int) -> Entry? {
  count = try Count.of(bytes.load_le64(0))
  link = Link { page: bytes.load_le32(8), checksum: bytes.load_le32(12) }
  columns = bytes[entry_head_bytes..].chunks(column_bytes).map(chunk => decode_column(chunk))
  if not columns.all(column => is_possible(column, count)) { return none }

  summary = Summary(count, columns)
  if level == 0 { Entry.of_cluster(summary) } else { Entry.of_page(summary, link) }
}

fn decode_column(bytes: [u8]) -> Column {
  sum = (i128(i16.wrap(bytes.load_le16(8))) << 64) + bytes.load_le64(0)
  high = (i128(bytes.load_le16(22)) << 32) + bytes.load_le32(18)
  Column { sum, squares: (high << 64) + bytes.load_le64(10) }
}

// Whether `count` amounts are enough to reach these totals.
fn is_possible(column: Column, count: Count) -> Bool {
  column.sum.abs() <= (i128(count) << 31) and column.squares <= (i128(count) << 62)
}

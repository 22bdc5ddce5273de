// The header says which pages hold the tree, and how much of the input is in it. Writing it is what
// makes a save happen, so those two always change together.
//
//     block: "CLUSTERS", size of the body (4), the body's checksum (4), the body, zeros
import bytes { Bytes }
import crc
import ./layout { Layout, block_bytes }
import ./node { Link }
import ./summary { Width }

const magic = "CLUSTERS"
const body_at = 16

// How much of which input has been read.
pub data Progress {
  batch: Size = 1,
  lines: Size = 0,
  bytes: Size = 0,
  checksum: u64 = 0,  // of those bytes
  is_finished: Bool = true,
}

pub data Header {
  layout: Layout,
  width: Width,
  baskets: Size = 0,
  progress: Progress = Progress {},
  tree: Link? = none,
  old_tree: Link? = none,  // what a rebuild has yet to move
  rebuilds: Size = 0,
}

Header is Bytes { is_saved = true }

pub fn encode(header: Header) -> List<u8> {
  claim result.size == block_bytes

  body = bytes.encode(header)
  var block = List.filled(block_bytes, u8(0))
  block[..magic.size].copy_from(magic)
  block.store_le32(8, u32(body.size))
  block.store_le32(12, crc.crc32c(0, body))
  block[body_at..body_at + body.size].copy_from(body)
  block
}

// Returns none if the block is torn or damaged.
pub fn decode(block: [u8]) -> Header? {
  claim if result is some(header) { header.layout.is_roomy() }

  if not block.starts_with(magic) { return none }
  body = try block.slice(body_at, body_at + Int(try block.le32(8)))
  if block.le32(12) != crc.crc32c(0, body) { return none }

  header = try bytes.try_decode<Header>(body)
  if header.layout.is_sound() { header } else { none }
}

test "a header reads back" (width: Width, baskets: Size, progress: Progress, tree: Link?) {
  planned = layout.plan(1 << 20, 3, 25) else panic("a megabyte is enough")
  header = Header { layout: planned, width, baskets, progress, tree }
  expect decode(encode(header)) == header
}

test "a header with any bit changed is refused, or is the same header" {
  planned = layout.plan(1 << 20, 3, 25) else panic("a megabyte is enough")
  header = Header { layout: planned, width: 2.5, baskets: 9, tree: Link { page: 1, checksum: 2 } }
  for bit in 0..8 * 128 {
    var block = encode(header)
    is_padding = bit / 8 >= body_at + bytes.encode(header).size
    block[bit / 8] ^= u8(1 << (bit % 8))
    expect decode(block) == if is_padding { header } else { none }
  }
}

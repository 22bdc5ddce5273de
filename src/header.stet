// The header says which pages hold the tree, and how much of the input is in it. Writing it is what
// makes a save happen, so those two always change together.
//
// The file begins with two copies of it, a block each. One is only written while the other is
// safely on the disk.
//
//     block: "CLUSTERS", size of the body (4), the body's checksum (4), the body, zeros
import bytes { Bytes }
import crc
import io
import ./layout { Layout, block_bytes, first_page_at }
import ./locks
import ./node { Link }
import ./pager { Damage }
import ./summary { Width }

const magic = "CLUSTERS"
const body_at = 16

// How much of which input has been read.
pub data Progress {
  batch: Size = 1,
  lines: Size = 0,
  bytes: Size = 0,
  checksum: u64 = 0,  // of those bytes
  is_finished: Bool = true,
}

pub data Header {
  layout: Layout,
  width: Width,
  baskets: Size = 0,
  progress: Progress = Progress {},
  tree: Link? = none,
  old_tree: Link? = none,  // what a rebuild has yet to move
  rebuilds: Size = 0,
}

Header is Bytes { is_saved = true }

// Whether two headers differ in nothing but their layouts and where their roots are.
pub spec fn is_same_store(one: Header, other: Header) -> Bool {
  Header { ..one, layout: other.layout, tree: other.tree, old_tree: other.old_tree } == other
    and (one.tree is none) == (other.tree is none)
    and (one.old_tree is none) == (other.old_tree is none)
}

pub fn encode(header: Header) -> List<u8> {
  claim result.size == block_bytes

  body = bytes.encode(header)
  var block = List.filled(block_bytes, u8(0))
  block[..magic.size].copy_from(magic)
  block.store_le32(8, u32(body.size))
  block.store_le32(12, crc.crc32c(0, body))
  block[body_at..body_at + body.size].copy_from(body)
  block
}

// Returns none if the block is torn or damaged.
pub fn decode(block: [u8]) -> Header? {
  claim if result is some(header) { header.layout.is_roomy() }

  if not block.starts_with(magic) { return none }
  body = try block.slice(body_at, body_at + Int(try block.le32(8)))
  if block.le32(12) != crc.crc32c(0, body) { return none }

  header = try bytes.try_decode<Header>(body)
  if header.layout.is_sound() { header } else { none }
}

pub type HeaderCopy = Int where 0 <= it <= 1

// A save writes the first copy first, so that one is never the older.
pub fn read(file: io.File) -> (Header, HeaderCopy) {
  claim if succeeds { result.0.layout.is_roomy() }
  claim if succeeds {
    last io.File.read_exact(_, at, _) returned _ and at == result.1 * block_bytes
  }

  for number in 0..=1 {
    block = file.read_exact(number * block_bytes, block_bytes) else break
    if decode(block) is some(saved) { return (saved, number) }
  }

  fail Damage.bad_header
}

pub fn write(file: io.File, saved: Header, first: HeaderCopy) {
  claim before io.File.write_at(_, at, data) { at + data.size <= first_page_at }
  claim never uses files except [io.File.write_at, io.File.sync, locks.try_lock]

  // It begins with the copy that it's told to, and never has both unsynced.
  claim before io.File.write_at(_, at, _) {
    (io.File.write_at called or at == first * block_bytes)
      and after io.File.write_at(_, _, _) returned _ { io.File.sync returned _ }
  }

  block = encode(saved)
  locks.lock_header(file, :exclusive)
  file.write_at(first * block_bytes, block)
  file.sync()
  file.write_at((1 - first) * block_bytes, block)
  locks.unlock_header(file)
}

// Finishes what the last writer may have left unsynced.
pub fn take_over(path: Path, file: io.File, saved: Header, good_copy: HeaderCopy) {
  // Whatever made the file may have been stopped before its name was on the disk.
  io.sync_parent(path)

  // The last run may have been stopped before its header was on the disk twice, or even once. Until
  // it is, the pages that it freed aren't safe to reuse.
  file.sync()
  write(file, saved, 1 - good_copy)
  file.sync()
}

// Makes this the store's header, once all that came before it is on the disk.
pub fn publish(file: io.File, saved: Header) {
  claim before write(_, written, _) { written == saved and io.File.sync returned _ }

  file.sync()
  write(file, saved, 0)
  file.sync()
}

// A write or a sync that fails may still take effect. If it has, this puts the header back as it
// `was`. That takes another handle, as nothing can be written through one whose sync has failed.
pub fn take_back(path: Path, failed: io.File, was: Header, attempted: Header) {
  file = io.open_to_write(path, create: false)
  if read(file).0 != attempted { return }
  locks.unlock_header(failed)

  // The first copy was synced if the second has been touched. If not, only the second is safe.
  is_second_safe = file.read_exact(block_bytes, block_bytes) == encode(was)
  write(file, was, if is_second_safe { 0 } else { 1 })
  file.sync()
}

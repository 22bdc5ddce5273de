// Reads and writes the pages of a store's file, and keeps track of which are free.
//
// No page that the last save used is overwritten. A node that changes gives up its page, which
// becomes free once the next save is safely on the disk.
import crc
import io
import ./census { is_sound, is_within, unsaved }
import ./layout { Layout, first_page_at }
import ./node { Link, Node }
import ./page
import ./summary { Width, max_count }

pub type Damage = bad_page(u32) | bad_header | bad_tree(LogLine)

pub Damage is Shown {
  fn text(self) -> LogLine {
    match self {
      :bad_page(number) => "the store is damaged, at page {number}"
      :bad_header => "it isn't a store, or its header is damaged"
      :bad_tree(reason) => "the store is damaged: {reason}"
    }
  }
}

pub type Pager {
  pub readonly file: io.File,
  pub readonly layout: Layout,
  pub readonly width: Width,       // the limit, which each cluster that's read has to be within
  pub readonly leaves: Size = 0,   // in both trees
  pub readonly cached: Size = 0,   // the nodes that were read or made since the cache was emptied
  pub readonly changed: Size = 0,  // at least the number of pages that the next save will write
  end: Size = 0,                   // the pages from here on are free
  free: List<u32> = [],            // the other free pages
  released: List<u32> = [],        // free after the next save
}
  claim @end <= @layout.page_count()
  claim every number in @free { number < @end }
  claim every number in @released { number < @end }

pub fn Pager.new(take file: io.File, layout: Layout, width: Width) -> Pager {
  Pager { file, layout, width }
}

// A new pager for the same file, which has yet to be told what's used.
pub fn Pager.with_layout(take self, layout: Layout) -> Pager { Pager(take @file, layout, @width) }

pub fn Pager.widen(edit self, width: Width) { @width = width }

// Says what the saved trees use. This has to come before any write.
pub fn Pager.set_used(edit self, pages: [u32], leaves: Size) {
  used = Set.of(pages)
  if used.size < pages.size { fail Damage.bad_tree("a page is used twice") }

  end = if pages.max() is some(last) { Int(last) + 1 } else { 0 }
  if end > @layout.page_count() or leaves > @layout.max_leaves {
    fail Damage.bad_tree("it's over its allowance")
  }

  @end = end
  @leaves = leaves
  @free = []
  @released = []
  for number in 0..end {
    if not used.has(u32(number)) { @free.push(u32(number)) }
  }
}

// Cuts off the free pages at the end of the file, such as those of an interrupted save.
pub fn Pager.trim(self) {
  claim before io.File.resize(_, size) {
    any io.File.size(_) returned was { size < was }
  }

  // It leaves the file within the allowance.
  claim if succeeds and first_page_at <= @layout.allowance {
    (any io.File.size(_) returned was { was <= @layout.allowance })
      or any io.File.resize(_, size) returned _ { size <= @layout.allowance }
  }

  claim never uses files except [files.read, io.File.resize]

  if @file.size() > @layout.offset(@end) { @file.resize(@layout.offset(@end)) }
}

pub fn Pager.read(self, link: Link) -> Node {
  claim if succeeds { is_sound(result, @width) and unsaved(result) == 0 }

  damage = Damage.bad_page(link.page)
  bytes = @file.read_exact(@layout.offset(link.page), @layout.page_bytes) else fail damage
  if crc.crc32c(0, bytes) != link.checksum { fail damage }
  node = page.decode(bytes, @layout, link) else fail damage
  if node.entries.sum(entry => i128(entry.summary.count)) > max_count { fail damage }
  if node.level == 0 and not node.entries.all(entry => entry.summary.is_no_wider_than(@width)) {
    fail damage
  }

  node
}

// Writes a changed node to a free page.
pub fn Pager.write(edit self, node: Node) -> Link {
  claim before io.File.write_at(_, at, data) {
    first_page_at <= at and at + data.size <= old @layout.allowance
  }

  claim never uses files except [io.File.write_at]

  proved require is_within(node, @width)

  // The first makes every caller prove that there's a free page, but never runs. The second does,
  // so that even a build without proofs would stop before it wrote beyond the allowance.
  proved require @free_pages() > 0
  require @free_pages() > 0
  claim @free_pages() == (old self).free_pages() - Int(succeeds)
  claim @used_pages() == (old self).used_pages() + Int(succeeds)

  number = @free.last() else u32(@end)
  bytes = page.encode(node, @layout)
  @file.write_at(@layout.offset(number), bytes)
  if @free.pop() is none { @end += 1 }
  Link { page: number, checksum: crc.crc32c(0, bytes) }
}

// The pages that hold a node which hasn't changed since it was saved.
pub spec fn Pager.used_pages(self) -> Int { @end - @free.size - @released.size }

pub spec fn Pager.released_pages(self) -> Int { @released.size }

pub fn Pager.free_pages(self) -> Int { @free.size + @layout.page_count() - @end }

// Whether the changes so far, and those of one more step, would fit in the free pages.
pub fn Pager.has_room_for_step(self) -> Bool {
  @changed + @layout.max_step_pages() <= @free_pages()
}

pub fn Pager.note_new(edit self, level: Size) {
  @changed += 1
  @cached += 1
  if level == 0 { @leaves += 1 }
}

// Takes a node's `saved` field, and clears it.
pub fn Pager.note_changed(edit self, edit saved: Link?) {
  link = saved.take() else return
  if link.page >= @end { panic("a saved node is on a used page") }
  @released.push(link.page)
  @changed += 1
}

// The node was emptied, so it has changed and given up its page already.
pub fn Pager.note_emptied(edit self, level: Size) {
  if level == 0 { @leaves -= 1 }
}

pub fn Pager.note_cached(edit self) { @cached += 1 }

pub fn Pager.note_cache_emptied(edit self) { @cached = 0 }

// The new header is on the disk, so nothing needs the old pages any more.
pub fn Pager.note_saved(edit self) {
  @free.extend(@released)
  @released.clear()
  @changed = 0
}

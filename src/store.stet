// The storage engine: a tree of clusters in one file.
//
// A save writes the changed nodes to free pages, syncs, and then writes the header (header.stet).
//
// This file opens a store, absorbs baskets and saves them. Making room when it's full is in
// rebuilding.stet, and changing its size is in resizing.stet.
part rebuilding, resizing

import io
import ./header { Header, Progress }
import ./layout { Layout, first_page_at }
import ./locks
import ./node { Limits }
import ./pager { Damage, Pager }
import ./room { height_fits, may_taper, trees_fit }
import ./summary { Amount, Part, Summary, Width, basket_amount, max_count }
import ./tree { Tree, Usage }

// The cache is emptied when it holds this many bytes of pages.
const usual_cache_bytes = 64 << 20

pub type TooManyBaskets {}

pub TooManyBaskets is Shown {
  fn text(self) -> LogLine { "the store can't count any more baskets" }
}

pub type Store {
  pub readonly pager: Pager,
  pub readonly baskets: Size,
  pub readonly progress: Progress,
  pub readonly rebuilds: Size,
  tree: Tree,
  old_tree: Tree,  // empty, except during a rebuild
  cache_bytes: Size,
  is_saved: Bool = true,
  is_in_memory: ProofOnly<Bool>,  // It was opened empty, and the cache hasn't been emptied since.
}
  // No cluster is ever wider than the limit, even in the middle of a rebuild.
  claim @tree.is_sound(@pager.width) and @old_tree.is_sound(@pager.width)
  // There's always a free page for each node that a save has to write.
  claim @tree.unsaved() + @old_tree.unsaved() <= min(@pager.changed, @pager.free_pages())
  claim if @is_saved {
    @tree.unsaved() + @old_tree.unsaved() == 0
      and @pager.changed == 0
      and @pager.released_pages() == 0
  }
  // The trees have the shape that the layout plans for, and the pager's counts of them are right.
  claim if @is_in_memory {
    @tree.is_filled(@pager.layout, false)
      and @old_tree.is_filled(@pager.layout, true)
      and @old_tree.root.level <= @pager.layout.top_level()
      and @tree.nodes(:at(0)) + @old_tree.nodes(:at(0)) == @pager.leaves
      and @tree.nodes(:saved) + @old_tree.nodes(:saved) == @pager.used_pages()
      and @pager.leaves <= @pager.layout.max_leaves
  }

// What the store's clusters hold together of one count, sum or sum of squares.
pub spec fn Store.amount(self, which: Part) -> Int { @tree.amount(which) + @old_tree.amount(which) }

// Makes an empty store. It fails if the name is taken.
pub fn create(path: Path, layout: Layout, width: Width) {
  claim before io.save_new(_, data) { data.size == first_page_at }
  claim before header.encode(written) { written.layout == layout }
  claim never uses files except [io.save_new]

  block = header.encode(Header { layout, width })
  io.save_new(path, block + block)
}

// A writer's next save waits until the result is dropped.
pub fn open_to_read(path: Path) -> Store {
  file = io.open(path)
  locks.lock_header(file, :shared)
  (saved, _) = header.read(file)
  load(file, saved, usual_cache_bytes)
}

pub fn open_to_write(path: Path, cache_bytes: Size = usual_cache_bytes) -> Store {
  // The copy of the header that was read is on the disk before the other is written over, and both
  // are before any page can be reused.
  claim before header.write(_, written, first) {
    io.File.sync returned _
      and any header.read(_) returned found { written == found.0 and first != found.1 }
  }

  claim if succeeds {
    header.write returned _ and after header.write(_, _, _) returned _ { io.File.sync returned _ }
  }

  claim if succeeds { io.sync_parent(path) returned _ }

  file = io.open_to_write(path, create: false)
  locks.become_writer(file)
  (saved, good_copy) = header.read(file)
  store = load(file, saved, cache_bytes)
  header.take_over(path, store.pager.file, saved, good_copy)
  store.pager.trim()
  store
}

// The free pages aren't listed in the file. They're the ones that no branch links to.
fn load(take file: io.File, saved: Header, cache_bytes: Size) -> Store {
  proved require saved.layout.is_roomy()
  claim if succeeds {
    result.pager.layout == saved.layout
      and result.pager.width == saved.width
      and result.progress == saved.progress
      and result.baskets == saved.baskets
      and result.is_in_memory == (saved.tree is none and saved.old_tree is none)
  }

  var pager = Pager(file, saved.layout, saved.width), usage = Usage {}
  tree = Tree.open(saved.tree, pager)
  old_tree = Tree.open(saved.old_tree, pager)
  tree.add_usage(edit usage, pager)
  old_tree.add_usage(edit usage, pager)
  if usage.baskets != saved.baskets { fail Damage.bad_tree("its counts don't add up") }
  pager.set_used(usage.pages, usage.leaves)

  Store {
    pager,
    baskets: saved.baskets,
    progress: saved.progress,
    rebuilds: saved.rebuilds,
    tree,
    old_tree,
    cache_bytes,
    is_in_memory: proof_only(saved.tree is none and saved.old_tree is none),
  }
}

// Adds a basket. `progress` is how much of the input has been read once it's in, and no save has
// one without the other.
pub fn Store.absorb(edit self, amounts: [Amount], progress: Progress) {
  require amounts.size == @pager.layout.columns

  // The basket is counted once, and nothing else is gained or lost, however many rebuilds it takes.
  claim every which: Part {
    @amount(which)
      == (old self).amount(which) + if succeeds { basket_amount(amounts, which) } else { 0 }
  }

  claim @baskets == (old @baskets) + Int(succeeds)
  claim if succeeds { @progress == progress } else { @progress == old @progress }

  claim @pager.width >= old @pager.width
  claim never uses Tree.insert except [Store.try_to_add, Store.finish_rebuild]

  if @baskets >= max_count { fail TooManyBaskets {} }

  // This ends because each rebuild raises the width, and in the end any cluster can be joined.
  basket = Summary.of_basket(amounts)
  loop {
    @finish_rebuild()
    if @try_to_add(basket) { break }
    @start_rebuild()
  }

  @baskets += 1
  @advance(progress)
}

// Returns false, with nothing added, if the tree is full.
fn Store.try_to_add(edit self, basket: Summary) -> Bool {
  claim every which: Part {
    @amount(which)
      == (old self).amount(which) + if succeeds and result { basket.amount(which) } else { 0 }
  }

  // The basket is held to the store's current limit.
  claim @pager.width == old @pager.width
  claim before Tree.insert(_, added, limits, _) {
    identical(added, basket) and limits.width == old @pager.width
  }

  proved require basket.is_within(@pager.width)

  @prepare_step()
  limits = Limits { width: @pager.width, leaves: @pager.layout.leaves_for_baskets() }
  @tree.insert(basket, limits, edit @pager)
}

// Moves on in the input without adding a basket.
pub fn Store.advance(edit self, progress: Progress) {
  if progress != @progress { @is_saved = false }
  @progress = progress
}

// Saves if one more step might not fit in the free pages, or if the cache is full.
fn Store.prepare_step(edit self) {
  claim every which: Part { @amount(which) == (old self).amount(which) }

  claim if succeeds { @has_room_for_step() and not @is_saved }

  // While the trees stay in memory, a save always leaves room for the next step.
  claim if @is_in_memory { old @is_in_memory and not fails Damage }

  is_cache_full = @pager.cached * @pager.layout.page_bytes > @cache_bytes
  if is_cache_full or not @pager.has_room_for_step() { @save() }
  if is_cache_full {
    @tree.unload()
    @old_tree.unload()
    @pager.note_cache_emptied()
    @is_in_memory = proof_only(false)
  }

  proof if @is_in_memory {
    height_fits(@tree.root, @pager.layout)
    may_taper(@tree.root, @pager.layout)
    trees_fit(@tree.root, @old_tree.root, @pager.layout)
  }

  // Only a file that this program didn't write can hold a tree that leaves no room after a save.
  if not @has_room_for_step() { fail Damage.bad_tree("it's over its allowance") }
  @is_saved = false
}

fn Store.has_room_for_step(self) -> Bool {
  @pager.has_room_for_step()
    and max(@tree.root.level, @old_tree.root.level) <= @pager.layout.max_root_level()
}

// Makes all the changes so far durable. After it fails, the store has to be opened again.
pub fn Store.save(edit self) {
  claim every which: Part { @amount(which) == (old self).amount(which) }

  // No changed node is left out.
  claim if succeeds { @tree.unsaved() + @old_tree.unsaved() == 0 }
  claim if succeeds { @is_saved }

  // The header has the store's limit and place in the input, and only follows its synced pages.
  claim before header.write(_, written, _) {
    written.layout == old @pager.layout
      and written.width == old @pager.width
      and written.progress == old @progress
      and written.baskets == old @baskets
      and after Pager.write(_, _) returned _ { io.File.sync returned _ }
  }

  if @is_saved { return }

  saved = Header {
    layout: @pager.layout,
    width: @pager.width,
    baskets: @baskets,
    progress: @progress,
    tree: @tree.save(edit @pager),
    old_tree: @old_tree.save(edit @pager),
    rebuilds: @rebuilds,
  }

  @pager.file.sync()
  header.write(@pager.file, saved, 0)
  @pager.note_saved()
  @is_saved = true
}

// A run's last save. Any other leaves the header's second copy for the next to sync.
pub fn Store.save_and_settle(edit self) {
  @save()
  @pager.file.sync()
}

pub fn Store.each_cluster(self, visit: fn(Summary)) {
  @tree.each_leaf(@pager, leaf => for entry in leaf { visit(entry.summary) })
  @old_tree.each_leaf(@pager, leaf => for entry in leaf { visit(entry.summary) })
}

// The clusters of both trees, in the order that they're stored.
pub fn Store.clusters(self) -> List<Summary> {
  var clusters = List<Summary>()
  @each_cluster(cluster => clusters.push(cluster))
  clusters
}

// Changes a store's size in place, and none of its clusters.
//
// A resize is a writer like any other. It first moves any pages that are beyond the new size
// (relocation.stet), then cuts the file, and only then writes a header with the new size. So
// wherever it's stopped, the store is whole and within the size that its header gives.
part of store

import ./header { is_same_store }
import ./layout { Allowance, Columns, Extent, SparePercent }
import ./relocation

// No store of this many columns can have the size that was asked for.
pub data BelowLeast { columns: Columns }

// The store's clusters need a larger size than was asked for.
pub data TooFull { least: Int }

pub TooFull is Shown {
  fn text(self) -> LogLine {
    "the clusters don't fit. With this --spare, they need at least {@least / 1024}K"
  }
}

// Gives a store the layout that it would have if it had been made with these options. Nothing is
// written until the store is known to be whole, and to fit.
pub fn resize(path: Path, allowance: Allowance, spare: SparePercent) {
  // Each header that's written has the old layout or the size that's asked for, and all the rest
  // of what was read, apart from where the roots are.
  claim before header.write(_, written, _) {
    any header.read(_) returned found {
      is_same_store(written, found.0)
        and (written.layout == found.0.layout or written.layout.allowance == allowance)
    }
  }

  // It starts as any writer does, and its pages are all within the new size.
  claim before header.take_over(_, _, kept, kept_copy) {
    any header.read(_) returned found { kept == found.0 and kept_copy == found.1 }
  }

  claim before Pager.write(writer, _) {
    header.take_over returned _ and writer.layout.allowance == allowance
  }

  claim before Pager.trim(_) { header.take_over returned _ }

  // A header only follows its synced pages, and a new size only follows the synced cut.
  claim before header.write(_, _, _) {
    after Pager.write(_, _) returned _ { io.File.sync returned _ }
  }

  claim before header.publish(_, written) {
    (any header.read(_) returned found { written.layout == found.0.layout })
      or any Pager.trim(trimmed) returned _ { trimmed.layout == written.layout }
  }

  claim if succeeds {
    any header.publish(_, written) returned _ { written.layout.allowance == allowance }
      and after header.write(_, _, _) returned _ { io.File.sync returned _ }
  }

  claim if fails locks.InUse(_) or fails BelowLeast(_) or fails TooFull(_) {
    io.File.write_at never called and io.File.resize never called
  }

  file = io.open_to_write(path, create: false)
  locks.become_writer(file)
  (saved, good_copy) = header.read(file)
  layout = saved.layout.resized(allowance, spare)
    else fail BelowLeast { columns: saved.layout.columns }

  store = load(file, saved, usual_cache_bytes)
  extent = store.extent()
  if not layout.can_hold(extent) { fail TooFull { least: layout.least_to_hold(extent, spare) } }
  store.each_cluster(_ => {})  // This checks every page.

  var pager = (take store.pager).with_layout(layout)
  header.take_over(path, pager.file, saved, good_copy)
  moved = relocation.move_trees(saved, edit pager)

  // The file is cut before the header changes, so that it's never larger than its header allows.
  pager.trim()
  resized = Header { ..moved, layout }
  header.publish(pager.file, resized) catch e {
    if resized != moved { header.take_back(path, pager.file, moved, resized) }
    fail e
  }
}

fn Store.extent(self) -> Extent {
  Extent {
    leaves: @pager.leaves,
    pages: @pager.layout.page_count() - @pager.free_pages(),
    level: max(@tree.root.level, @old_tree.root.level),
  }
}

// Moves the saved trees' pages away from the end of the file, so that a resize can cut it shorter.
//
// The pager has the smaller layout, so it reads any page but only writes those that will stay. As
// in a save, nothing in use is overwritten, and the move only happens once a header links to it.
import ./census { is_within }
import ./header { Header, is_same_store }
import ./node { Link, Node }
import ./pager { Pager }
import ./tree { Tree, Usage }

// Moves the trees to within the pager's layout, and returns the header that then links to them.
// Each round is saved at the old size, which frees the pages of the branches that it copied.
pub fn move_trees(saved: Header, edit pager: Pager) -> Header {
  var latest = saved

  // This ends because a layout that can hold the trees has free pages for a whole path.
  loop {
    invariant is_same_store(latest, saved) and latest.layout == saved.layout

    var usage = Usage {}
    Tree.open(latest.tree, pager).add_usage(edit usage, pager)
    Tree.open(latest.old_tree, pager).add_usage(edit usage, pager)
    staying = usage.pages.filter(page => page < pager.layout.page_count())
    pager.set_used(staying, usage.leaves)
    if staying.size == usage.pages.size { return latest }

    if latest.tree is some(root) { latest.tree = move(root, edit pager) }
    if latest.old_tree is some(root) { latest.old_tree = move(root, edit pager) }
    header.publish(pager.file, latest)
  }
}

// Copies the nodes that are beyond the pager's layout to free pages, along with the branches above
// them, and returns the link to use from now on. It moves as many as it can while leaving
// `reserved` pages free, for the branches above this one. Only one path is in memory at a time.
fn move(link: Link, edit pager: Pager, reserved: Size = 0) -> Link {
  // A page that's written has just the clusters, or the totals, of one that was read.
  claim before Pager.write(_, written) {
    any Pager.read(_, _) returned found { has_same_totals(written, found) }
  }

  claim before Pager.write(writer, _) { writer.layout == old pager.layout }
  claim pager.free_pages() >= min((old pager).free_pages(), reserved)

  if pager.free_pages() <= reserved { return link }

  var node = pager.read(link)
  has_changed = node.level > 0 and move_children(edit node, edit pager, reserved + 1)
  if has_changed or is_beyond(link, pager) { pager.write(node) } else { link }
}

// Returns whether any of the branch's links has changed.
fn move_children(edit branch: Node, edit pager: Pager, reserved: Size) -> Bool {
  claim has_same_totals(branch, old branch)
  claim before Pager.write(_, written) {
    any Pager.read(_, _) returned found { has_same_totals(written, found) }
  }

  claim before Pager.write(writer, _) { writer.layout == old pager.layout }

  proved require branch.level > 0 and is_within(branch, pager.width)
  claim is_within(branch, pager.width)
  claim pager.free_pages() >= min((old pager).free_pages(), reserved)

  var has_changed = false
  for at in 0..branch.entries.size {
    :stored(link) = branch.entries[at].below else panic("the branch was just read")
    if branch.level == 1 and not is_beyond(link, pager) { continue }

    moved = move(link, edit pager, reserved)
    branch.entries[at].relink(moved)
    if moved != link { has_changed = true }
  }

  has_changed
}

spec fn has_same_totals(one: Node, other: Node) -> Bool {
  one.level == other.level
    and one.entries.size == other.entries.size
    and every at, entry in one.entries { identical(entry.summary, other.entries[at].summary) }
}

fn is_beyond(link: Link, pager: Pager) -> Bool { link.page >= pager.layout.page_count() }

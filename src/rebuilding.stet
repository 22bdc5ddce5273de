// Makes room in a full store, by raising its width limit and joining the clusters that then fit.
//
// A rebuild sets the tree aside, and moves its clusters into a new one a step at a time. Each is in
// just one of the two trees after any step, so a rebuild is saved and resumed like other work.
part of store

import ./census { stays_within }
import ./widening

pub fn Store.is_rebuilding(self) -> Bool { not @old_tree.is_empty() }

fn Store.start_rebuild(edit self) {
  require not @is_rebuilding()

  claim if succeeds { 32 * @pager.width.units > 33 * (old @pager.width).units }
  claim every which: Part { @amount(which) == (old self).amount(which) }
  claim @pager.width >= old @pager.width

  @start_rebuild_at(widening.next_width(@tree, @pager.width, @pager))
}

// Raises the limit to `width`, and sets the tree aside.
fn Store.start_rebuild_at(edit self, width: Width) {
  proved require not @is_rebuilding() and width >= @pager.width

  claim @pager.width == width
  claim every which: Part { @amount(which) == (old self).amount(which) }

  proof stays_within(@tree.root, @pager.width, width)
  proof if @is_in_memory {
    height_fits(@tree.root, @pager.layout)
    may_taper(@tree.root, @pager.layout)
  }

  @pager.widen(width)
  @old_tree = replace(edit @tree, Tree.empty())
  @rebuilds += 1
}

fn Store.finish_rebuild(edit self) {
  claim every which: Part { @amount(which) == (old self).amount(which) }

  // The clusters that move are held to the new limit, so those that fit together are joined.
  claim @pager.width == old @pager.width
  claim before Tree.insert(_, _, limits, _) { limits.width == old @pager.width }

  while @is_rebuilding() {
    // Each basket is in just one of the two trees between steps, which is when they're saved.
    invariant every which: Part { @amount(which) == (old self).amount(which) }

    @step_rebuild()
  }
}

// Moves the old tree's last cluster into the new tree, or its last leaf if there's no room.
fn Store.step_rebuild(edit self) {
  require @is_rebuilding()

  claim every which: Part { @amount(which) == (old self).amount(which) }
  claim @pager.width == old @pager.width
  claim before Tree.insert(_, _, limits, _) { limits.width == old @pager.width }

  @prepare_step()
  @old_tree.move_last(edit @tree, @pager.width, edit @pager)
}

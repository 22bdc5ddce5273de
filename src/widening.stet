// Chooses the width limit for a rebuild. Any higher limit would be safe, so this only has to be a
// good guess: too low means another rebuild soon, and too high loses detail for good.
import ./node { Entry }
import ./pager { Pager }
import ./summary { Width }
import ./tree { Tree }

// Aims for a width at which half of the clusters could join a neighbor in their leaf. That's the
// median over the leaves of each one's median.
pub fn next_width(tree: Tree, width: Width, pager: Pager) -> Width {
  claim if succeeds { 32 * result.units > 33 * width.units }

  proved require tree.is_sound(pager.width)

  var medians = List<F64>()
  tree.each_leaf(pager, leaf => if leaf.size > 1 { medians.push(median(narrowest_joins(leaf))) })
  raised(width, if medians.is_empty() { 0.0 } else { median(medians) })
}

// The least raise is a fixed share, so that a store is only ever rebuilt a limited number of times.
fn raised(width: Width, wanted: F64) -> Width {
  units = (wanted * 1000.0).ceil().to_int() else panic("a cluster's width is finite")
  Width.units(max(units, width.units + width.units / 32 + 1))
}

// For each of a leaf's clusters, the least limit at which it could join another. That has to cover
// both their joined width and the distance between their centers.
fn narrowest_joins(leaf: [Entry]) -> List<F64> {
  var widths = List.filled(leaf.size, F64.infinity())
  for a in 0..leaf.size {
    for b in 0..a {
      (one, other) = (leaf[a].summary, leaf[b].summary)
      width = max(one.joined_width(other), one.squared_distance(other).sqrt())
      widths[a] = min(widths[a], width)
      widths[b] = min(widths[b], width)
    }
  }

  widths
}

fn median(values: [F64]) -> F64 {
  require values.size > 0

  values.sorted_by(value => value)[(values.size - 1) / 2]
}

expect raised(0, 0.0) == 0.001
expect raised(32, 7.5) == 33.001
expect raised(2, 7.5) == 7.5
expect raised(0, 1.4142) == 1.415  // Rounding down would let none of them join.

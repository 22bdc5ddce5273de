// Finds the entry of a node that a basket or a cluster goes to.
import ./nearness { compare_exactly, is_nearer, margin_is_enough, with_margin }
import ./node { Entry }
import ./summary { Summary }

// Whether one entry's center is nearer than another's, or is as near and comes first.
pub spec fn beats(entries: [Entry], one: Int, other: Int, to: Summary) -> Bool {
  0 <= one < entries.size
    and 0 <= other < entries.size
    and if one < other {
      not is_nearer(entries[other].summary, entries[one].summary, to)
    } else {
      is_nearer(entries[one].summary, entries[other].summary, to)
    }
}

pub spec fn is_first_nearest(entries: [Entry], chosen: Int, to: Summary) -> Bool {
  0 <= chosen < entries.size and every at in 0..entries.size { not beats(entries, at, chosen, to) }
}

// The one thing that's supposed, and not proved.
pub spec fn floats_are_right(entries: [Entry], to: Summary) -> Bool {
  every a in entries {
    every b in entries { margin_is_enough(a.summary, b.summary, to) }
  }
}

// Whether every entry but the nearest is still as it was, in the same place.
pub spec fn only_nearest_changed(before: [Entry], after: [Entry], to: Summary) -> Bool {
  not floats_are_right(before, to)
    or (before.size <= after.size and every at, entry in before {
      identical(after[at], entry) or is_first_nearest(before, at, to)
    })
}

// The position of the entry whose center is nearest. The first wins a tie.
pub fn nearest(entries: [Entry], to: Summary) -> Size {
  require entries.size > 0

  claim result < entries.size
  claim if floats_are_right(entries, to) { is_first_nearest(entries, result, to) }

  // This is the hot loop, and these `if`s compile to no branches.
  var best = 0, least = entries[0].summary.squared_distance(to), runner_up = F64.infinity()
  for at in 1..entries.size {
    invariant 0 <= best < at and identical(least, entries[best].summary.squared_distance(to))
    invariant if floats_are_right(entries, to) {
      every other in 0..at {
        other == best or runner_up <= entries[other].summary.squared_distance(to)
      }
    }

    distance = entries[at].summary.squared_distance(to)
    loser = if distance < least { least } else { distance }
    spec earlier = runner_up
    runner_up = if loser < runner_up { loser } else { runner_up }
    prove if floats_are_right(entries, to) {
      not loser.is_nan() and runner_up <= loser and runner_up <= earlier
    }

    best = if distance < least { at } else { best }
    least = if distance < least { distance } else { least }
  }

  reach = with_margin(least, to.columns.size)
  if reach < runner_up { best } else { settle_close_call(entries, to, best) }
}

// Compares exactly all the entries that the floats can't tell from the one that seems nearest.
fn settle_close_call(entries: [Entry], to: Summary, favorite: Size) -> Size {
  require favorite < entries.size

  claim result < entries.size
  claim if floats_are_right(entries, to) { is_first_nearest(entries, result, to) }

  reach = with_margin(entries[favorite].summary.squared_distance(to), to.columns.size)
  var best = favorite
  for at, entry in entries {
    invariant if floats_are_right(entries, to) {
      not is_nearer(entries[favorite].summary, entries[best].summary, to)
        and every other in 0..at { not beats(entries, other, best, to) }
    }

    if at == best or reach < entry.summary.squared_distance(to) { continue }
    order = compare_exactly(entry.summary, entries[best].summary, to)
    if order < 0 or (order == 0 and at < best) { best = at }
  }

  best
}

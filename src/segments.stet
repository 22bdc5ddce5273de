// Boils a store's clusters down to a few segments.
import parallel
import ./merging { GroupCount }
import ./nearness { are_alike, are_close, close_means_alike, is_within_reach }
import ./node { Entry }
import ./pager { Damage }
import ./routing { floats_are_right, is_first_nearest, nearest }
import ./sampling { MinSize }
import ./store
import ./summary { Part, Summary, Width, max_count }

pub data Options { count: GroupCount, min_size: MinSize = 1, within: Width? = none }

// `ranked` begins with segment 1. `rest` is segment 0, unless that's empty.
pub data Segments { ranked: List<Summary>, rest: Summary? }

// What the segments hold together of one count, sum or sum of squares, with segment 0.
pub spec fn Segments.amount(self, which: Part) -> Int {
  @ranked.sum(segment => segment.amount(which)) + amount_in(@rest, which)
}

pub spec fn amount_in(segment: Summary?, which: Part) -> Int {
  if segment is some(total) { total.amount(which) } else { 0 }
}

// The store is closed before the work begins, so that a save only waits while it's read.
pub fn of_store(path: Path, options: Options) -> Segments {
  of_clusters(read_clusters(path), options)
}

fn read_clusters(path: Path) -> List<Summary> {
  opened = store.open_to_read(path)
  if opened.baskets > max_count {
    fail Damage.bad_tree("it has more baskets than it can count")
  }

  opened.clusters()
}

fn of_clusters(clusters: [Summary], options: Options) -> Segments {
  claim every which: Part {
    result.amount(which) == clusters.sum(cluster => cluster.amount(which))
  }

  claim result.ranked.size <= options.count

  var groups = sampling.starting_groups(clusters, options.min_size)
  merging.merge_down(edit groups, options.count)
  share_out(clusters, groups.map(group => Entry.of_cluster(group)), options.within)
}

// The groups' centers stay as they are, and only what each group receives is kept.
fn share_out(clusters: [Summary], groups: [Entry], within: Width?) -> Segments {
  claim every which: Part {
    result.amount(which) == clusters.sum(cluster => cluster.amount(which))
  }

  claim result.ranked.size <= groups.size

  // This is most of the work, above all for clusters that are about as far from every group.
  destinations = parallel.map(clusters, cluster => destination(cluster, groups, within))

  var received = List<Summary?>.filled(groups.size, none), rest: Summary? = none
  for index, cluster in clusters {
    invariant every which: Part {
      received.sum(segment => amount_in(segment, which)) + amount_in(rest, which)
        == clusters[..index].sum(each => each.amount(which))
    }

    if destinations[index] is some(at) {
      add_to(edit received[at], cluster)
    } else {
      add_to(edit rest, cluster)
    }
  }

  Segments { ranked: rank_received(received), rest }
}

// Drops the groups that received nothing.
fn rank_received(received: [Summary?]) -> List<Summary> {
  claim result.size <= received.size
  claim every which: Part {
    result.sum(segment => segment.amount(which))
      == received.sum(segment => amount_in(segment, which))
  }

  var ranked = List<Summary>()
  for segment in received {
    if segment is some(total) { ranked.push(total) }
  }

  ranked.sort_with((a, b) => a.outranks(b))
  ranked
}

// The position of the group that a cluster goes to, or none for segment 0.
fn destination(cluster: Summary, groups: [Entry], within: Width?) -> Size? {
  claim if groups.is_empty() { result is none }
  claim if not groups.is_empty() and floats_are_right(groups, cluster) {
    any at in 0..groups.size {
      is_first_nearest(groups, at, cluster)
        and if within is some(limit) and not are_close(groups[at].summary, cluster, limit) {
          result is none
        } else {
          result == at
        }
    }
  }

  // However the floats round, a bulk order is kept from a group that's too far off in any column.
  claim if result is some(at) and within is some(limit) {
    at < groups.size and are_alike(groups[at].summary, cluster, limit)
  }

  if groups.is_empty() { return none }

  at = nearest(groups, cluster)
  if within is some(limit) and not is_within_reach(groups[at].summary, cluster, limit) {
    return none
  }

  proof if within is some(limit) { close_means_alike(groups[at].summary, cluster, limit) }
  at
}

fn add_to(edit segment: Summary?, cluster: Summary) {
  claim every which: Part {
    amount_in(segment, which) == amount_in(old segment, which) + cluster.amount(which)
  }

  if edit segment is some(total) { total.add(cluster) } else { segment = cluster }
}

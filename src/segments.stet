// Boils a store's clusters down to a few segments.
import ./merging { GroupCount, MinSize, rank }
import ./nearness { is_within_reach }
import ./node { Entry }
import ./routing { nearest }
import ./summary { Summary, Width }

pub data Options { count: GroupCount, min_size: MinSize = 1, within: Width? = none }

// `ranked` begins with segment 1. `rest` is segment 0, unless that's empty.
pub data Segments { ranked: List<Summary>, rest: Summary? }

pub fn of_clusters(clusters: [Summary], options: Options) -> Segments {
  var groups = merging.starting_groups(clusters, options.min_size)
  merging.merge_down(edit groups, options.count)
  share_out(clusters, groups.map(group => Entry.of_cluster(group)), options.within)
}

// The groups' centers stay as they are, and only what each group receives is kept.
fn share_out(clusters: [Summary], groups: [Entry], within: Width?) -> Segments {
  var received = List<Summary?>.filled(groups.size, none), rest: Summary? = none
  for cluster in clusters {
    if destination(cluster, groups, within) is some(at) {
      add_to(edit received[at], cluster)
    } else {
      add_to(edit rest, cluster)
    }
  }

  var ranked = received.filter_map(segment => segment)
  ranked.sort_by(segment => rank(segment))
  Segments { ranked, rest }
}

// The position of the group that a cluster goes to, or none for segment 0.
fn destination(cluster: Summary, groups: [Entry], within: Width?) -> Size? {
  if groups.is_empty() { return none }

  at = nearest(groups, cluster)
  if within is some(limit) and not is_within_reach(groups[at].summary, cluster, limit) {
    return none
  }

  at
}

fn add_to(edit segment: Summary?, cluster: Summary) {
  if edit segment is some(total) { total.add(cluster) } else { segment = cluster }
}

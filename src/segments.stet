// Boils a store's clusters down to a few segments.
import parallel
import ./merging { GroupCount, MinSize, rank }
import ./nearness { is_within_reach }
import ./node { Entry }
import ./pager { Damage }
import ./routing { nearest }
import ./store
import ./summary { Summary, Width, max_count }

pub data Options { count: GroupCount, min_size: MinSize = 1, within: Width? = none }

// `ranked` begins with segment 1. `rest` is segment 0, unless that's empty.
pub data Segments { ranked: List<Summary>, rest: Summary? }

// The store is closed before the work begins, so that a save only waits while it's read.
pub fn of_store(path: Path, options: Options) -> Segments {
  of_clusters(read_clusters(path), options)
}

fn read_clusters(path: Path) -> List<Summary> {
  opened = store.open_to_read(path)
  if opened.baskets > max_count {
    fail Damage.bad_tree("it has more baskets than it can count")
  }

  var clusters = List<Summary>()
  opened.each_cluster(cluster => clusters.push(cluster))
  clusters
}

fn of_clusters(clusters: [Summary], options: Options) -> Segments {
  var groups = merging.starting_groups(clusters, options.min_size)
  merging.merge_down(edit groups, options.count)
  share_out(clusters, groups.map(group => Entry.of_cluster(group)), options.within)
}

// The groups' centers stay as they are, and only what each group receives is kept.
fn share_out(clusters: [Summary], groups: [Entry], within: Width?) -> Segments {
  // This is most of the work, above all for clusters that are about as far from every group.
  destinations = parallel.map(clusters, cluster => destination(cluster, groups, within))

  var received = List<Summary?>.filled(groups.size, none), rest: Summary? = none
  for index, cluster in clusters {
    if destinations[index] is some(at) {
      add_to(edit received[at], cluster)
    } else {
      add_to(edit rest, cluster)
    }
  }

  var ranked = received.filter_map(segment => segment)
  ranked.sort_by(segment => rank(segment))
  Segments { ranked, rest }
}

// The position of the group that a cluster goes to, or none for segment 0.
fn destination(cluster: Summary, groups: [Entry], within: Width?) -> Size? {
  if groups.is_empty() { return none }

  at = nearest(groups, cluster)
  if within is some(limit) and not is_within_reach(groups[at].summary, cluster, limit) {
    return none
  }

  at
}

fn add_to(edit segment: Summary?, cluster: Summary) {
  if edit segment is some(total) { total.add(cluster) } else { segment = cluster }
}

// What the commands print about a store.
import ./pager { Damage }
import ./segments { Segments }
import ./store { Store }
import ./summary { Count, Summary }

// An average as it's printed.
type RoundedMean = Decimal(3)

pub fn ranked_clusters(store: Store) -> List<Summary> {
  var clusters = store.clusters()
  clusters.sort_with((a, b) => a.outranks(b))
  clusters
}

// The size and the center, or with `is_exact`, the size, the sums and the sums of squares.
pub fn cluster_line(cluster: Summary, is_exact: Bool) -> Text {
  if is_exact { sums_line(cluster) } else { "{cluster.count},{center(cluster)}\n" }
}

// A line for each segment, with segment 0 last. After its number, it has the size, the width and
// the center, or with `is_exact`, the size, the sums and the sums of squares.
pub fn segment_lines(found: Segments, is_exact: Bool) -> List<Text> {
  var lines = List<Text>()
  for at, segment in found.ranked { lines.push(segment_line(at + 1, segment, is_exact)) }
  if found.rest is some(rest) { lines.push(segment_line(0, rest, is_exact)) }
  lines
}

fn segment_line(number: Size, segment: Summary, is_exact: Bool) -> Text {
  width = segment.width() else fail Damage.bad_tree("its squares are too small for its sums")
  if is_exact { return "{number},{sums_line(segment)}" }
  "{number},{segment.count},{width},{center(segment)}\n"
}

fn center(group: Summary) -> Text {
  group.columns.map(column => "{mean(column.sum, group.count)}").join(",")
}

fn mean(sum: i128, count: Count) -> RoundedMean {
  RoundedMean.units(Int((sum * 1000).div_round(count, :half_even) else panic("a count isn't zero")))
}

fn sums_line(cluster: Summary) -> Text {
  sums = cluster.columns.map(column => "{column.sum}")
  squares = cluster.columns.map(column => "{column.squares}")
  "{cluster.count},{sums.join(",")},{squares.join(",")}\n"
}

// Counting the clusters reads every page, so this also finds any damage.
pub fn status(store: Store) -> Text {
  var clusters = 0
  store.each_cluster(_ => clusters += 1)
  (layout, progress) = (store.pager.layout, store.progress)
  """
    columns: {layout.columns}
    baskets: {store.baskets}
    clusters: {clusters}
    width limit: {store.pager.width}
    rebuilds: {store.rebuilds}{if store.is_rebuilding() { ", the last unfinished" } else { "" }}
    leaves: {store.pager.leaves} of {layout.leaves_for_baskets()}
    bytes: {store.pager.file.size()} of {layout.allowance}
    batch: {progress.batch}{if progress.is_finished { "" } else { ", unfinished" }}
    lines read: {progress.lines}

    """
}

expect mean(2, 3) == 0.667 and mean(-2, 3) == -0.667 and mean(-1, 10_000) == 0
expect mean(1, 2000) == 0 and mean(3, 2000) == 0.002 and mean(-5, 2000) == -0.002

// Finds the groups that segments form around, by merging the largest clusters until few are left.
import big { Integer }
import ./nearness
import ./summary { Summary }

// The most clusters that start a group.
pub const max_groups = 500

pub type GroupCount = Int where 1 <= it <= max_groups
pub type MinSize = Int where it >= 1

// The largest comes first, and then the lowest center. At one size, sums are in their centers'
// order.
pub fn rank(group: Summary) -> (Int, List<i128>) {
  (-group.count, group.columns.map(column => column.sum))
}

// The first of the clusters by rank, of those that are large enough.
pub fn starting_groups(clusters: [Summary], min_size: MinSize) -> List<Summary> {
  var large = List.filled_by(clusters.size, at => at).filter(at => clusters[at].count >= min_size)
  large.sort_by(at => rank(clusters[at]))
  large.first_items(max_groups).map(at => clusters[at])
}

// Merges the cheapest pair until there are at most `count` groups. A merged group takes the earlier
// of the two places.
pub fn merge_down(edit groups: List<Summary>, count: GroupCount) {
  // There's a row for each group, with the cost of merging it with each earlier one.
  var costs = List.filled_by(groups.size, at => earlier_costs(groups, at))
  while groups.size > count {
    (first, second) = cheapest_pair(costs)
    merged = groups.remove(second)
    groups[first].add(merged)

    costs.remove(second)
    for edit row in costs[second..] { row.remove(second) }
    costs[first] = earlier_costs(groups, first)
    for later in first + 1..groups.size { costs[later][first] = cost(groups[first], groups[later]) }
  }
}

fn earlier_costs(groups: [Summary], at: Size) -> List<Integer> {
  groups[..at].map(earlier => cost(earlier, groups[at]))
}

// A tie goes to the earliest first member, and then to the earliest second.
fn cheapest_pair(costs: [List<Integer>]) -> (Size, Size) {
  var first = 0, second = 1
  for later, row in costs {
    for earlier, pair_cost in row {
      order = pair_cost.compare(costs[second][first])
      if order < 0 or (order == 0 and earlier < first) {
        first = earlier
        second = later
      }
    }
  }

  (first, second)
}

// A cost is a fraction whose denominator is at most 2^145, so two that differ do so by at least
// 2^-290. With this many binary places, costs compare just as their fractions do.
const cost_places = 290

// For sizes m and n, it's m * n / (m + n) times the square of the distance between the centers.
fn cost(a: Summary, b: Summary) -> Integer {
  denominator = Integer.from_i128(i128(a.count) * b.count).mul_int(a.count + b.count)
  division = nearness.exact_gap(a, b).shl(cost_places).div_rem_floor(denominator)
    else panic("a count isn't zero")
  division.quotient
}

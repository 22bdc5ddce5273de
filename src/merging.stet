// Finds the groups that segments form around, by merging those that sampling.stet starts until few
// are left.
import big { Integer, power }
import ./nearness { gap }
import ./sampling { max_groups }
import ./summary { Part, Summary }

pub type GroupCount = Int where 1 <= it <= max_groups

// Whether merging the groups at `first` and `second` costs no more than any other pair, and less
// than any that has an earlier first member, or the same one and an earlier second.
pub spec fn is_cheapest(groups: [Summary], first: Int, second: Int) -> Bool {
  0 <= first < second < groups.size and every later in 0..groups.size {
    every earlier in 0..later {
      ours = scaled_cost(groups[first], groups[second])
      theirs = scaled_cost(groups[earlier], groups[later])
      ours < theirs
        or (ours == theirs and (first < earlier or (first == earlier and second <= later)))
    }
  }
}

// Whether there's a row for each group, with the cost of merging it with each earlier one.
spec fn are_costs_of(costs: [List<Integer>], groups: [Summary]) -> Bool {
  costs.size == groups.size and every later, row in costs {
    row.size == later and every earlier in 0..later {
      row[earlier].value() == scaled_cost(groups[earlier], groups[later])
    }
  }
}

// Merges the cheapest pair until there are at most `count` groups.
pub fn merge_down(edit groups: List<Summary>, count: GroupCount) {
  claim groups.size == min((old groups).size, count)

  var costs = List.filled_by(groups.size, at => earlier_costs(groups, at))
  while groups.size > count {
    invariant are_costs_of(costs, groups)

    (first, second) = cheapest_pair(costs)
    merge(edit groups, first, second)
    update_costs(edit costs, groups, first, second)
  }
}

// The merged group takes the earlier of the two places.
fn merge(edit groups: List<Summary>, first: Size, second: Size) {
  proved require is_cheapest(groups, first, second)

  claim groups.size == (old groups).size - 1
  claim every which: Part {
    groups[first].amount(which)
      == (old groups)[first].amount(which) + (old groups)[second].amount(which)
  }

  claim every at, group in groups {
    at == first or identical(group, (old groups)[if at < second { at } else { at + 1 }])
  }

  removed = groups.remove(second)
  groups[first].add(removed)
}

// Brings the costs up to date once the group at `second` has been merged into the one at `first`.
fn update_costs(edit costs: List<List<Integer>>, groups: [Summary], first: Size, second: Size) {
  proved require first < second < costs.size == groups.size + 1
  proved require every later, row in costs { row.size == later }

  claim costs.size == groups.size and every later, row in costs {
    row.size == later and every earlier in 0..later {
      row[earlier].value()
        == if earlier == first or later == first {
          scaled_cost(groups[earlier], groups[later])
        } else {
          (old costs)[later + Int(later >= second)][earlier + Int(earlier >= second)].value()
        }
    }
  }

  costs.remove(second)
  for edit row in costs[second..] { row.remove(second) }
  costs[first] = earlier_costs(groups, first)
  for later in first + 1..groups.size { costs[later][first] = cost(groups[first], groups[later]) }
}

fn earlier_costs(groups: [Summary], at: Size) -> List<Integer> {
  require at < groups.size

  claim result.size == at
  claim every earlier in 0..at {
    result[earlier].value() == scaled_cost(groups[earlier], groups[at])
  }

  groups[..at].map(earlier => cost(earlier, groups[at]))
}

// Whether the pair at `first` and `second` goes before the one at `earlier` and `later`, or is that
// one.
spec fn goes_first(
  costs: [List<Integer>],
  first: Int,
  second: Int,
  earlier: Int,
  later: Int,
) -> Bool {
  0 <= second < costs.size
    and 0 <= first < costs[second].size
    and 0 <= later < costs.size
    and 0 <= earlier < costs[later].size
    and {
      (ours, theirs) = (costs[second][first].value(), costs[later][earlier].value())
      ours < theirs
        or (ours == theirs and (first < earlier or (first == earlier and second <= later)))
    }
}

// A tie goes to the earliest first member, and then to the earliest second.
fn cheapest_pair(costs: [List<Integer>]) -> (Size, Size) {
  proved require costs.size >= 2 and every later, row in costs { row.size == later }

  claim result.0 < result.1 < costs.size
  claim every later in 0..costs.size {
    every earlier in 0..later { goes_first(costs, result.0, result.1, earlier, later) }
  }

  var first = 0, second = 1
  for later, row in costs {
    for earlier, pair_cost in row {
      invariant 0 <= first < second < costs.size and second <= max(later, 1)

      order = pair_cost.compare(costs[second][first])
      if order < 0 or (order == 0 and earlier < first) {
        first = earlier
        second = later
      }
    }
  }

  (first, second)
}

// A cost is a fraction whose denominator is at most 2^145, so two that differ do so by at least
// 2^-290. With this many binary places, costs compare just as their fractions do.
const cost_places = 290

// For sizes m and n, it's m * n / (m + n) times the square of the distance between the centers.
fn cost(a: Summary, b: Summary) -> Integer {
  require a.columns.size == b.columns.size

  claim result.value() == scaled_cost(a, b)

  denominator = Integer.from_i128(i128(a.count) * b.count).mul_int(a.count + b.count)
  division = nearness.exact_gap(a, b).shl(cost_places).div_rem_floor(denominator)
    else panic("a count isn't zero")
  proof quotient_is_unique(
    gap(a, b, b.columns.size) * power(2, cost_places),
    divisor(a, b),
    division.quotient.value(),
    division.remainder.value(),
  )
  division.quotient
}

// A gap is a squared distance times the squares of both sizes, so a cost is the gap over this.
spec fn divisor(a: Summary, b: Summary) -> Int { a.count * b.count * (a.count + b.count) }

spec fn scaled_cost(a: Summary, b: Summary) -> Int {
  opaque
  (gap(a, b, b.columns.size) * power(2, cost_places)).floor_div(divisor(a, b))
}

// Rounding never puts two costs in the wrong order, and never makes or breaks a tie.
pub proof fn costs_are_exact(a: Summary, b: Summary, c: Summary, d: Summary) {
  claim (scaled_cost(a, b) < scaled_cost(c, d))
    == (gap(a, b, b.columns.size) * divisor(c, d) < gap(c, d, d.columns.size) * divisor(a, b))

  scaling_keeps_order(
    gap(a, b, b.columns.size),
    divisor(a, b),
    gap(c, d, d.columns.size),
    divisor(c, d),
    power(2, cost_places),
  )
}

proof fn scaling_keeps_order(a: Int, p: Int, b: Int, q: Int, scale: Int) {
  require p > 0, q > 0, p * q <= scale

  claim ((a * scale).floor_div(p) < (b * scale).floor_div(q)) == (a * q < b * p)

  (x, y) = ((a * scale).floor_div(p), (b * scale).floor_div(q))
  prove x * p <= a * scale < x * p + p and y * q <= b * scale < y * q + q

  // Fractions that differ do so by at least 1 / (p * q), which the scale makes a whole unit.
  prove if a * q < b * p { a * scale * q + scale <= b * scale * p }
}

proof fn quotient_is_unique(n: Int, d: Int, quotient: Int, remainder: Int) {
  require quotient * d + remainder == n, 0 <= remainder < d

  claim quotient == n.floor_div(d)
}

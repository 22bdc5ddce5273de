// The steps that make segments, written plainly in fractions. It shares no arithmetic with the
// program, and works out every cost again for each merge.
import big { Integer }
import random
import ./helpers { copies }
import ./model { Group }
import ./summary { Summary, Width }

data Fraction { above: Integer, below: Integer }

fn fraction(above: i128, below: i128) -> Fraction {
  Fraction { above: Integer.from_i128(above), below: Integer.from_i128(below) }
}

fn Fraction.plus(self, other: Fraction) -> Fraction {
  above = @above.mul(other.below).add(other.above.mul(@below))
  Fraction { above, below: @below.mul(other.below) }
}

fn Fraction.times(self, other: Fraction) -> Fraction {
  Fraction { above: @above.mul(other.above), below: @below.mul(other.below) }
}

fn Fraction.is_below(self, other: Fraction) -> Bool {
  @above.mul(other.below).compare(other.above.mul(@below)) < 0
}

fn squared_distance(a: Group, b: Group) -> Fraction {
  var total = fraction(0, 1)
  for at, sum in a.sums {
    difference = fraction(sum, a.count).plus(fraction(-b.sums[at], b.count))
    total = total.plus(difference.times(difference))
  }

  total
}

fn cost(a: Group, b: Group) -> Fraction {
  fraction(a.count * b.count, a.count + b.count).times(squared_distance(a, b))
}

fn outranks(a: Group, b: Group) -> Bool {
  if a.count != b.count { return a.count > b.count }
  for at, sum in a.sums {
    (ours, theirs) = (fraction(sum, a.count), fraction(b.sums[at], b.count))
    if ours.is_below(theirs) { return true }
    if theirs.is_below(ours) { return false }
  }

  a.squares < b.squares
}

// The groups before any is merged.
pub fn starting_groups(clusters: [Group], min_size: Int) -> List<Group> {
  var ranked = clusters.filter(cluster => cluster.count >= min_size)
  ranked.sort_with((a, b) => outranks(a, b))
  if ranked.size <= 500 { return ranked }

  total = ranked.sum(cluster => cluster.count)
  chosen = List.filled_by(500, i => total * i / 500)
  var started = List<Group>(), first: i128 = 0
  for cluster in ranked {
    if chosen.any(basket => first <= basket < first + cluster.count) {
      var group = copy cluster
      for _ in 1..Int(total / (500 * cluster.count)) { group = group.plus(cluster) }
      started.push(group)
    }

    first += cluster.count
  }

  started
}

// The groups as merging leaves them.
pub fn groups(clusters: [Group], count: Int, min_size: Int) -> List<Group> {
  var left = starting_groups(clusters, min_size)
  while left.size > count {
    var best = (0, 1)
    for first in 0..left.size {
      for second in first + 1..left.size {
        if cost(left[first], left[second]).is_below(cost(left[best.0], left[best.1])) {
          best = (first, second)
        }
      }
    }

    left[best.0] = left[best.0].plus(left[best.1])
    left.remove(best.1)
  }

  left
}

// The number of the group that a cluster goes to, from 0, or none for segment 0.
fn destination(cluster: Group, merged: [Group], within: Width?) -> Int? {
  distances = merged.map(group => squared_distance(group, cluster))
  at = try distances.find_where(distance => not distances.any(other => other.is_below(distance)))
  limit = fraction((within else return at).units, 1000)
  if limit.times(limit).is_below(distances[at]) { none } else { at }
}

fn total(clusters: [Group]) -> Group? {
  var sum = try clusters.first()
  for cluster in clusters[1..] { sum = sum.plus(cluster) }
  sum
}

// The segments from 1 on, and segment 0.
pub fn segments(
  clusters: [Group],
  count: Int,
  min_size: Int,
  within: Width?,
) -> (List<Group>, Group?) {
  merged = groups(clusters, count, min_size)
  var ranked = List<Group>()
  for at in 0..merged.size {
    received = clusters.filter(cluster => destination(cluster, merged, within) == at)
    if total(received) is some(segment) { ranked.push(segment) }
  }

  ranked.sort_with((a, b) => outranks(a, b))
  (ranked, total(clusters.filter(cluster => destination(cluster, merged, within) is none)))
}

// Up to a dozen clusters of two columns. They're on a small grid, so that ties are common, and it's
// sometimes stretched or weighted until floats can't tell them apart and 128 bits can't hold them.
pub fn random_clusters(edit rng: random.Rng) -> List<Summary> {
  (step, weight) = ([1, 1, 1_000_000_000][rng.below(3)], [1, 1, 1 << 42][rng.below(3)])
  List.filled_by(rng.below(13), _ => {
    (x, y) = ((rng.below(5) - 2) * step, (rng.below(3) - 1) * step)
    var cluster = copies((1 + rng.below(3)) * weight, [x, y])
    if rng.below(3) == 0 { cluster.add(copies(1, [x + rng.below(3) - 1, y])) }
    cluster
  })
}

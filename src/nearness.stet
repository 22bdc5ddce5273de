// Which of two groups has its center nearer to a third's. Floats settle that quickly, unless it's
// too close to call. Then it's worked out exactly, so that rounding never breaks a tie. Whether two
// centers are near enough to join is always worked out exactly.
import big { Integer }
import ./summary { Summary, Width }

// Whether a's center is strictly nearer than b's.
pub spec fn is_nearer(a: Summary, b: Summary, to: Summary) -> Bool {
  opaque
  columns = to.columns.size
  gap(a, to, columns) * (b.count * b.count) < gap(b, to, columns) * (a.count * a.count)
}

// Whether the distance between the centers is at most the limit, whose units are thousandths.
pub spec fn are_close(a: Summary, b: Summary, limit: Width) -> Bool {
  reach = limit.units * a.count * b.count
  1_000_000 * gap(a, b, b.columns.size) <= reach * reach
}

// Whether the two groups' average amounts differ by at most the limit, in every column.
pub spec fn are_alike(a: Summary, b: Summary, limit: Width) -> Bool {
  reach = limit.units * a.count * b.count
  a.columns.size == b.columns.size and every at, column in a.columns {
    -reach <= 1000 * (column.sum * b.count - b.columns[at].sum * a.count) <= reach
  }
}

// The square of the distance between two centers over the first `columns` columns. It's multiplied
// by the squares of both counts, which makes it a whole number.
pub spec fn gap(a: Summary, b: Summary, columns: Int) -> Int {
  if not (0 < columns <= a.columns.size and columns <= b.columns.size) { return 0 }
  difference = a.columns[columns - 1].sum * b.count - b.columns[columns - 1].sum * a.count
  gap(a, b, columns - 1) + difference * difference
}

// A `Summary.squared_distance`, raised by more than rounding can explain.
//
// A center is off by at most 2^-21 in each column, and a sum of 65,535 squares by at most 2^-36 of
// itself. So two floats for the same exact distance differ by less than 1.1e-6 of either, plus
// 3.7e-6 for each column.
pub fn with_margin(distance: F64, columns: Size) -> F64 {
  distance * 1.000002 + F64(columns) * 1e-5
}

// If b is as near as a, the floats put it within a's margin. Proofs suppose this, and tests try it.
pub spec fn margin_is_enough(a: Summary, b: Summary, to: Summary) -> Bool {
  columns = to.columns.size
  a.columns.size == columns
    and b.columns.size == columns
    and (is_nearer(a, b, to)
      or b.squared_distance(to) <= with_margin(a.squared_distance(to), columns))
}

// Negative if a is nearer, positive if b is, and zero for a tie.
pub fn compare_exactly(a: Summary, b: Summary, to: Summary) -> Int {
  require a.columns.size == to.columns.size, b.columns.size == to.columns.size

  claim (result < 0) == is_nearer(a, b, to) and (result > 0) == is_nearer(b, a, to)

  if small_gap(a, to, b.count) is some(first) and small_gap(b, to, a.count) is some(second) {
    return Int(first > second) - Int(first < second)
  }

  large_gap(a, to, b.count).compare(large_gap(b, to, a.count))
}

// Whether the two centers are no farther apart than the limit.
pub fn is_within_reach(a: Summary, b: Summary, limit: Width) -> Bool {
  require a.columns.size == b.columns.size

  claim result == are_close(a, b, limit)

  counts = i128(a.count) * b.count
  if small_gap(a, b, 1000) is some(scaled)
      and counts.checked_mul(limit.units) is some(product)
      and Int.of(product) is some(reach) {
    return scaled <= i128(reach) * reach
  }

  large_reach = Integer.from_i128(counts).mul_int(limit.units)
  large_gap(a, b, 1000).compare(large_reach.mul(large_reach)) <= 0
}

// The gap over all the columns.
pub fn exact_gap(a: Summary, b: Summary) -> Integer {
  require a.columns.size == b.columns.size

  claim result.value() == gap(a, b, b.columns.size)

  if small_gap(a, b, 1) is some(small) { Integer.from_i128(small) } else { large_gap(a, b, 1) }
}

// The gap times the square of `scale`, or none if that takes more than 128 bits.
fn small_gap(a: Summary, b: Summary, scale: Int) -> i128? {
  require a.columns.size == b.columns.size

  claim if result is some(scaled) { scaled == gap(a, b, b.columns.size) * (scale * scale) }

  var total: i128 = 0
  for at, column in a.columns {
    invariant total == gap(a, b, at)

    (x, y) = (try Int.of(column.sum), try Int.of(b.columns[at].sum))
    difference = try Int.of(i128(x) * b.count - i128(y) * a.count)
    total = try total.checked_add(i128(difference) * difference)
  }

  total.checked_mul(i128(scale) * scale)
}

fn large_gap(a: Summary, b: Summary, scale: Int) -> Integer {
  require a.columns.size == b.columns.size

  claim result.value() == gap(a, b, b.columns.size) * (scale * scale)

  var total = Integer.from_int(0)
  for at, column in a.columns {
    (x, y) = (Integer.from_i128(column.sum), Integer.from_i128(b.columns[at].sum))
    difference = x.mul_int(b.count).sub(y.mul_int(a.count))
    total = total.add(difference.mul(difference))
  }

  total.mul(Integer.from_i128(i128(scale) * scale))
}

pub proof fn close_means_alike(a: Summary, b: Summary, limit: Width) {
  require a.columns.size == b.columns.size, are_close(a, b, limit)

  claim are_alike(a, b, limit)

  gap_covers_each_column(a, b, b.columns.size)
  reach = limit.units * a.count * b.count
  prove every at, column in a.columns {
    -reach <= 1000 * (column.sum * b.count - b.columns[at].sum * a.count) <= reach
  } by {
    roots_are_ordered(column.sum * b.count - b.columns[at].sum * a.count, reach)
  }
}

proof fn roots_are_ordered(difference: Int, reach: Int) {
  require reach >= 0, 1_000_000 * (difference * difference) <= reach * reach

  claim -reach <= 1000 * difference <= reach
}

proof fn gap_covers_each_column(a: Summary, b: Summary, columns: Size) {
  require columns <= a.columns.size == b.columns.size

  claim gap(a, b, columns) >= 0
  claim every at in 0..columns {
    difference = a.columns[at].sum * b.count - b.columns[at].sum * a.count
    difference * difference <= gap(a, b, columns)
  }

  if columns > 0 { gap_covers_each_column(a, b, columns - 1) }
}

// Nearness is an order: if a is nearer than c, then any b is farther than a or nearer than c.
pub proof fn nearness_is_an_order(a: Summary, b: Summary, c: Summary, to: Summary) {
  about is_nearer(a, c, to), is_nearer(a, b, to)
  claim not (is_nearer(a, c, to) and is_nearer(c, a, to))
  claim if is_nearer(a, c, to) { is_nearer(a, b, to) or is_nearer(b, c, to) }

  columns = to.columns.size
  fractions_are_ordered(
    gap(a, to, columns),
    a.count * a.count,
    gap(b, to, columns),
    b.count * b.count,
    gap(c, to, columns),
    c.count * c.count,
  )
}

// If a/p >= b/q >= c/r, then a/p >= c/r.
proof fn fractions_are_ordered(a: Int, p: Int, b: Int, q: Int, c: Int, r: Int) {
  require p > 0, q > 0, r > 0

  claim if b * p <= a * q and c * q <= b * r { c * p <= a * r }
}

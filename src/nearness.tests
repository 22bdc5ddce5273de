import random
import ./summary { Amount, Column, Count, max_count }

// A group whose center is `whole + part / count` in every column. Its squares don't matter here.
fn centered(count: Count, whole: Int, part: Int = 0, columns: Size = 1) -> Summary {
  Summary(count, List.filled(columns, Column { sum: i128(whole) * count + part, squares: 0 }))
}

fn is_within_margin(a: Summary, b: Summary, to: Summary) -> Bool {
  b.squared_distance(to) <= with_margin(a.squared_distance(to), to.columns.size)
}

test "thirds on either side of a basket tie, though their floats differ" {
  (high, low, basket) = (centered(3, 5, 2), centered(3, 2, 1), centered(1, 4))
  expect low.squared_distance(basket) < high.squared_distance(basket)
  expect compare_exactly(high, low, basket) == 0
}

test "centers that no float can tell apart are put in order" {
  (near, far) = (centered(max_count, 2147483646, 1), centered(max_count - 1, 2147483646, 1))
  to = centered(each(1, max_count), -2147483648)
  expect near.squared_distance(to) == far.squared_distance(to)
    and small_gap(near, to, far.count) is none
  expect compare_exactly(near, far, to) < 0 and compare_exactly(far, near, to) > 0
}

// Rounding is worst for large amounts, and adds up if it goes the same way in each column.
test "the margin covers a tie, at any size and any distance" (seed: u64) {
  var rng = random.new(seed)
  for _ in 0..100 {
    columns = 1 + rng.below(12)
    offset = rng.below(1 << rng.below(31))
    middle = (2147483646 - offset) >> (rng.below(2) * rng.below(31))
    count = 1 + rng.below(1 << rng.below(47))
    (part, shift) = (rng.below(count), rng.below(count))
    to = centered(count, middle - 1, shift, columns)
    above = centered(count, middle - 1 + offset, shift + part, columns)
    below = centered(2 * count, middle - 1 - offset, 2 * (shift - part), columns)
    expect compare_exactly(above, below, to) == 0
    expect is_within_margin(above, below, to) and is_within_margin(below, above, to)
  }
}

test "the margin covers a tie in the most columns" {
  // Just above 2^30, a float's steps are twice those just below.
  (offset, count) = (each(0, 1, 1000, (1 << 30) - 2), each(3, 7, 1_000_003))
  to = centered(1, 1 << 30, 0, 65_535)
  above = centered(count, (1 << 30) + offset, 1, 65_535)
  below = centered(count, (1 << 30) - offset, -1, 65_535)
  expect is_within_margin(above, below, to) and is_within_margin(below, above, to)
}

test "the margin covers any two groups" (
  baskets: [[Amount; 3]; 3],
  extras: List<(u8, [Amount; 3])>,
) {
  var groups = baskets.map(basket => Summary.of_basket(basket))
  for (group, basket) in extras { groups[group % 3].add(Summary.of_basket(basket)) }
  [a, b, to] = groups else panic("there are three")
  expect compare_exactly(a, b, to) < 0 or is_within_margin(a, b, to)
}

test "a distance that equals the limit is within reach, and the least bit more isn't" {
  (count, other_count) = (each(1, 3, 1 << 20, max_count), each(1, 7, max_count))
  distance = each(0, 5, 2_000_000_000)

  // In four columns, the distance is twice that in each.
  to = centered(other_count, 2147483646 - distance, 0, 4)
  limit = Width(2 * distance)
  expect is_within_reach(centered(count, 2147483646, 0, 4), to, limit)
  expect not is_within_reach(centered(count, 2147483646, 1, 4), to, limit)
  expect distance == 0 or not is_within_reach(centered(count, 2147483646, 0, 4), to, limit - 0.001)
}

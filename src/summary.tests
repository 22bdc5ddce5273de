import ./helpers { copies }

type Pair = [i8; 2]

fn summarize(first: [Amount], rest: [List<Amount>]) -> Summary {
  var total = Summary.of_basket(first)
  for basket in rest { total.add(Summary.of_basket(basket)) }
  total
}

fn amounts(pair: Pair) -> List<Amount> { [pair[0], pair[1]] }

test "a summary has the count, sums and squares of its baskets" {
  total = summarize([1, -2], [[3, 4], [5, 1]])
  expect total.count == 3
  expect total.columns == [Column { sum: 9, squares: 35 }, Column { sum: 3, squares: 21 }]
  expect total.squared_distance(Summary.of_basket([0, 5])) == 25.0
}

test "groups rank by size, then by center, and only then by their squares" {
  ranked = [
    summarize([9, 9], [[9, 9], [9, 9]]),
    summarize([-10, 7], [[-10, 7]]),
    summarize([-9, 1], [[9, 1]]),
    summarize([0, -7], [[0, 11]]),
    summarize([-1, 2], [[1, 2]]),
    summarize([-1, 1], [[1, 3]]),
    summarize([-99, -99], []),
  ]

  (a, b) = (each(0..ranked.size), each(0..ranked.size))
  expect ranked[a].outranks(ranked[b]) == (a < b)
}

test "centers that print alike, and are one float, are still ranked exactly" {
  var lower = copies(1 << 47, [2_000_000_000]), higher = copies(1 << 47, [2_000_000_000])
  lower.add(copies(1, [-1]))
  higher.add(copies(1, [0]))
  expect lower.outranks(higher) and not higher.outranks(lower)
}

test "two baskets are as wide as the distance between them" {
  (a, b) = (Summary.of_basket([0, 0]), Summary.of_basket([3, 4]))
  expect a.fits_with(b, 5) and not a.fits_with(b, 4.999)
  expect a.fits_with(a, 0)
  expect a.joined_width(b) == 5.0
}

test "the width is the root mean square distance over all pairs of baskets" (
  first: Pair,
  rest: List<Pair>,
  added: Pair,
) {
  all = [first] + rest + [added]
  var total = 0
  for a in all {
    for b in all {
      total += (Int(a[0]) - b[0]).pow(2) + (Int(a[1]) - b[1]).pow(2)
    }
  }

  // The least limit that holds, in thousandths.
  pairs = all.size * (all.size - 1)
  var least = (total * 1_000_000 / pairs).isqrt()
  if least * least * pairs < total * 1_000_000 { least += 1 }

  cluster = summarize(amounts(first), rest.map(pair => amounts(pair)))
  basket = Summary.of_basket(amounts(added))
  expect cluster.fits_with(basket, Width.units(least))
  expect least == 0 or not cluster.fits_with(basket, Width.units(least - 1))
  expect (cluster.joined_width(basket) * 1000.0 - F64(least)).abs() <= 1.001

  // The rounded width is within half a thousandth.
  var joined = cluster
  joined.add(basket)
  halves = 2 * (joined.width() else panic("these are real baskets")).units
  expect max(halves - 1, 0).pow(2) * pairs <= total * 4_000_000 <= (halves + 1).pow(2) * pairs
}

test "a width that's halfway between two thousandths goes to the even one" {
  // One basket in 512 makes the width a sixteenth of its distance from the rest.
  (count, distance, width) = each(
    (511, 1, Width(0.062)),
    (511, 3, Width(0.188)),
    (510, 1, Width(0.063)),
    (512, 3, Width(0.187)),
    (511, 2_000_000_001, Width(125_000_000.062)),
  )

  var group = copies(count, [0])
  group.add(copies(1, [Amount(distance)]))
  expect group.width() == width
}

test "baskets that are alike have a width of 0, and the largest group's is exact" {
  expect copies(each(1, max_count), [-2147483648]).width() == 0
  var group = copies(1 << 47, [-2147483648])
  group.add(copies(1 << 47, [2147483647]))
  expect group.width() == 3_037_000_499.269
  expect Summary(2, [Column { sum: 10, squares: 49 }]).width() is none
}

test "the test is exact for numbers that overflow 128 bits" {
  (low, high) = (copies(1 << 47, [-2147483648]), copies(1 << 47, [2147483647]))
  expect low.fits_with_quickly(high, 1) is none

  // Half of the pairs are 2^32 - 1 apart, so the width is about that over the root of two.
  expect low.fits_with(high, 3_037_000_499.269) and not low.fits_with(high, 3_037_000_499.268)
  expect high.fits_with(high, 0)
}

test "the rough width is as good for large amounts as for small ones" {
  base: Amount = each(0, 2_000_000_001, -1_999_999_873)
  cluster = summarize([base], [[base + 1], [base + 2]])
  width = cluster.joined_width(Summary.of_basket([base + 3]))
  expect (width - (20.0 / 6.0).sqrt()).abs() < 0.001
}

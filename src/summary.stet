// What is kept of a group of baskets: their count, and each column's sum and sum of squares. That
// is enough to work out the group's center and width, and to join it with another.
import big { Integer }

// These two limits set the size of a summary on disk.
pub type Amount = i32
pub const max_count = 1 << 48

pub type Count = Int where 1 <= it <= max_count

// The root mean square distance between two of a group's baskets, in the units of the amounts. No
// group of baskets is as wide as the largest Width.
pub type Width = Decimal(3) where 0 <= it <= 2_000_000_000_000

pub data Column { sum: i128, squares: i128 }

pub type Summary {
  pub readonly count: Count,
  pub readonly columns: List<Column>,
  center: List<F64>,  // Kept because each basket is compared with many summaries.
}
  claim identical(@center, @columns.map(column => mean(column, @count)))

// One of the numbers in a summary. A claim about every Part covers them all.
pub type Part = count | sum(column: Size) | squares(column: Size)

pub spec fn Summary.amount(self, which: Part) -> Int {
  match which {
    :count => @count
    :sum(at) => if at < @columns.size { @columns[at].sum } else { 0 }
    :squares(at) => if at < @columns.size { @columns[at].squares } else { 0 }
  }
}

// What one basket should add to that number.
pub spec fn basket_amount(amounts: [Amount], which: Part) -> Int {
  match which {
    :count => 1
    :sum(at) => if at < amounts.size { amounts[at] } else { 0 }
    :squares(at) => if at < amounts.size { amounts[at] * amounts[at] } else { 0 }
  }
}

// Whether the group is within the limit. For n amounts, n * squares - sum * sum is the
// total of the squared differences over all n * (n - 1) / 2 pairs. A Width's units are thousandths.
pub spec fn Summary.is_within(self, limit: Width) -> Bool {
  spread = @columns.sum(column => @count * column.squares - column.sum * column.sum)
  2_000_000 * spread <= limit.units * limit.units * @count * (@count - 1)
}

// Whether the two groups would be, once they were added up.
pub spec fn fit_together(a: Summary, b: Summary, limit: Width) -> Bool {
  count = a.count + b.count
  2_000_000 * joined_spread(a, b, a.columns.size) <= limit.units * limit.units * count * (count - 1)
}

// Their total of squared differences, over the first `columns` columns.
pub spec fn joined_spread(a: Summary, b: Summary, columns: Int) -> Int {
  if not (0 < columns <= a.columns.size and columns <= b.columns.size) { return 0 }
  (x, y) = (a.columns[columns - 1], b.columns[columns - 1])
  spread = (a.count + b.count) * (x.squares + y.squares) - (x.sum + y.sum) * (x.sum + y.sum)
  joined_spread(a, b, columns - 1) + spread
}

pub fn Summary.new(count: Count, take columns: List<Column>) -> Summary {
  center = columns.map(column => mean(column, count))
  Summary { count, columns, center }
}

pub fn Summary.of_basket(amounts: [Amount]) -> Summary {
  claim every which: Part { result.amount(which) == basket_amount(amounts, which) }
  claim every limit: Width { result.is_within(limit) }

  Summary(1, amounts.map(amount => Column { sum: amount, squares: i128(amount) * amount }))
}

fn mean(column: Column, count: Count) -> F64 { F64(column.sum) / F64(count) }

pub fn Summary.add(edit self, other: Summary) {
  require other.columns.size == @columns.size

  claim every which: Part {
    @amount(which) == (old self).amount(which) + other.amount(which)
  }

  claim every limit: Width { @is_within(limit) == fit_together(old self, other, limit) }

  spec before = self
  @count += other.count
  for at, column in other.columns {
    @columns[at].sum += column.sum
    @columns[at].squares += column.squares
    @center[at] = mean(@columns[at], @count)
  }

  prove every n in 0..=@columns.size {
    @columns[..n].sum(column => @count * column.squares - column.sum * column.sum)
      == joined_spread(before, other, n)
  }
}

// That many copies of the group, taken together.
pub fn Summary.times(self, copies: Count) -> Summary {
  Summary(@count * copies, @columns.map(column => Column {
    sum: column.sum * copies,
    squares: column.squares * copies,
  }))
}

pub fn Summary.has_same_totals(self, other: Summary) -> Bool {
  @count == other.count and @columns == other.columns
}

// The largest comes first, then the lowest center, and then the lowest sums of squares, each column
// by column. At one size, sums are in their centers' order.
pub fn Summary.outranks(self, other: Summary) -> Bool {
  require other.columns.size == @columns.size

  if @count != other.count { return @count > other.count }
  for at, column in @columns {
    if column.sum != other.columns[at].sum { return column.sum < other.columns[at].sum }
  }

  for at, column in @columns {
    if column.squares != other.columns[at].squares {
      return column.squares < other.columns[at].squares
    }
  }

  false
}

// The square of the distance between the two centers.
pub fn Summary.squared_distance(self, other: Summary) -> F64 {
  require other.center.size == @center.size

  var total = 0.0
  for at, value in @center {
    gap = value - other.center[at]
    total += gap * gap
  }

  total
}

// Whether the two groups together would be no wider than the limit. The answer is exact.
pub fn Summary.fits_with(self, other: Summary, limit: Width) -> Bool {
  require other.columns.size == @columns.size

  claim result == fit_together(self, other, limit)

  if @fits_with_quickly(other, limit) is some(answer) { return answer }

  var joined = copy self
  joined.add(other)
  joined.is_no_wider_than(limit)
}

// The same test in 128 bits. Returns none if the numbers are too large for that.
fn Summary.fits_with_quickly(self, other: Summary, limit: Width) -> Bool? {
  require other.columns.size == @columns.size

  claim if result is some(answer) { answer == fit_together(self, other, limit) }

  count = i128(@count) + other.count
  var spread: i128 = 0
  for at, column in @columns {
    invariant spread == joined_spread(self, other, at)

    sum = column.sum + other.columns[at].sum
    squares = column.squares + other.columns[at].squares
    term = try (try squares.checked_mul(count)).checked_sub(try sum.checked_mul(sum))
    spread = try spread.checked_add(term)
  }

  allowed = try (i128(limit.units) * limit.units).checked_mul(count * (count - 1))
  (try spread.checked_mul(2_000_000)) <= allowed
}

pub fn Summary.is_no_wider_than(self, limit: Width) -> Bool {
  claim result == @is_within(limit)

  if @is_no_wider_quickly(limit) is some(answer) { return answer }

  allowed = Integer.from_int(limit.units).mul_int(limit.units).mul_int(@count).mul_int(@count - 1)
  @large_spread().mul_int(2_000_000).compare(allowed) <= 0
}

// The total of the squared distances over all pairs of baskets.
fn Summary.large_spread(self) -> Integer {
  claim result.value() == @columns.sum(each => @count * each.squares - each.sum * each.sum)

  var spread = Integer.from_int(0)
  for column in @columns {
    sum = Integer.from_i128(column.sum)
    spread = spread.add(Integer.from_i128(column.squares).mul_int(@count).sub(sum.mul(sum)))
  }

  spread
}

fn Summary.is_no_wider_quickly(self, limit: Width) -> Bool? {
  claim if result is some(answer) { answer == @is_within(limit) }

  var spread: i128 = 0
  for at, column in @columns {
    invariant spread == @columns[..at].sum(each => @count * each.squares - each.sum * each.sum)

    spread = try spread.checked_add(try column.spread(@count))
  }

  allowed = try (i128(limit.units) * limit.units).checked_mul(i128(@count) * (@count - 1))
  (try spread.checked_mul(2_000_000)) <= allowed
}

// This runs for all that's read from a leaf, so it skips the slow checks where it can.
fn Column.spread(self, count: Count) -> i128? {
  if Int.of(@sum) is some(sum) and Int.of(@squares) is some(squares) {
    return i128(squares) * count - i128(sum) * sum
  }

  (try @squares.checked_mul(count)).checked_sub(try @sum.checked_mul(@sum))
}

// The group's width, rounded exactly, with a tie going to the even digit. Returns none if its
// squares are too small for its sums, which no baskets' are.
pub fn Summary.width(self) -> Width? {
  spread = @large_spread()
  if spread.negative { return none }
  if @count == 1 { return 0 }

  // Counted in halves of a thousandth, a tie is a width that's exactly an odd number.
  pairs = Integer.from_i128(i128(@count) * (@count - 1) / 2)
  square = spread.mul_int(4_000_000).div_rem_floor(pairs) else panic("there's a pair")
  root = square.quotient.magnitude.sqrt().to_integer()
  halves = root.to_i128() else panic("no group is as wide as the largest Width")
  is_exact = square.remainder.is_zero() and root.mul(root) == square.quotient
  rounded = halves.div_round(2, if is_exact { :half_even } else { :half_up })
  Width.units(Int(rounded else panic("two isn't zero")))
}

// Roughly how wide the two groups would be together. It only guides the choice of a new limit.
pub fn Summary.joined_width(self, other: Summary) -> F64 {
  count = F64(@count + other.count)
  between = @squared_distance(other) * F64(@count) * F64(other.count) / count
  (2.0 * (@scatter() + other.scatter() + between) / (count - 1.0)).sqrt()
}

// The sum of the baskets' squared distances from the center. It's first measured exactly from a
// whole number beside the center, since floats would lose a small scatter among large squares.
fn Summary.scatter(self) -> F64 {
  var total = 0.0
  for at, column in @columns {
    origin = i128(@center[at].to_int() else panic("a center is among the amounts"))
    offset = column.sum - origin * @count
    total += F64(column.squares - origin * (column.sum + offset))
      - F64(offset).powi(2) / F64(@count)
  }

  max(total, 0.0)  // Rounding could take it just below zero.
}

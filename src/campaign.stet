// A campaign's segments, as `segments` printed them, and which of them a basket belongs to.
import io
import ./summary { Amount, Width }

type Printed = Decimal(3)

// An average of amounts.
type Mean = Printed where -2_147_483_648 <= it <= 2_147_483_647

pub data Segment { number: Size, center: List<Mean> }

// Segment 0 isn't among them.
pub type Campaign { pub readonly columns: Size, pub readonly segments: List<Segment> }
  claim @segments.size > 0
  claim every segment in @segments { segment.number != 0 and segment.center.size == @columns }

pub type Flaw =
  | bad_form(line: Size)
  | repeated_number(line: Size, number: Size)
  | different_columns(line: Size)
  | no_segment

pub Flaw is Shown {
  fn text(self) -> LogLine {
    match self {
      :bad_form(line) => "line {line} of the segments isn't a number, size, width and center as `segments` prints them"
      :repeated_number(line, number) => "line {line} of the segments repeats segment {number}"
      :different_columns(line) => "lines 1 and {line} of the segments differ in their columns"
      :no_segment => "the file has no segment other than 0"
    }
  }
}

// A line can be longer than a basket's, as a center has more digits.
pub fn read(path: Path) -> Campaign {
  var listed = List<Segment>()
  io.open(path).each_line(line => {
    listed.push(parse_segment(line) else fail Flaw.bad_form(listed.size + 1))
  })

  Campaign(listed)
}

// `listed` has a segment for each line of the file.
fn Campaign.new(listed: [Segment]) -> Campaign {
  claim if succeeds {
    result.segments == listed.filter(segment => segment.number != 0)
  }

  columns = (listed.first() else fail Flaw.no_segment).center.size
  var numbers = Set<Size>()
  for at, segment in listed {
    if segment.center.size != columns { fail Flaw.different_columns(at + 1) }
    if numbers.has(segment.number) { fail Flaw.repeated_number(at + 1, segment.number) }
    numbers.add(segment.number)
  }

  segments = listed.filter(segment => segment.number != 0)
  if segments.is_empty() { fail Flaw.no_segment }
  Campaign { columns, segments }
}

// Only the places tell these lines from those of `--sums`, which has none, and of `show`, which has
// them in its second field.
fn parse_segment(line: [u8]) -> Segment? {
  fields = line.split(',').list()
  if fields.size < 4 or not is_digits(fields[1]) or not has_three_places(fields[2]) { return none }

  var center = List<Mean>()
  for field in fields[3..] { center.push(try parse_mean(field)) }
  Segment { number: try Size.of(try fields[0].parse_digits(10)), center }
}

fn parse_mean(field: [u8]) -> Mean? {
  if not has_three_places(field.strip_prefix("-") else field) { return none }
  Mean.of(try Printed.read(try field.utf8()))
}

fn has_three_places(field: [u8]) -> Bool {
  (whole, some(places)) = field.cut('.') else return false
  is_digits(whole) and is_digits(places) and places.size == 3
}

fn is_digits(field: [u8]) -> Bool { not field.is_empty() and field.all(byte => byte.is_digit()) }

// The square of the distance from a center to a basket over the first `columns` columns, in
// millionths.
pub spec fn gap(center: [Mean], amounts: [Amount], columns: Int) -> Int {
  if not (0 < columns <= center.size and columns <= amounts.size) { return 0 }
  difference = center[columns - 1].units - amounts[columns - 1] * 1000
  gap(center, amounts, columns - 1) + difference * difference
}

// Whether none of the segments is nearer than this one, or is as near with a lower number.
pub spec fn is_nearest(chosen: Segment, segments: [Segment], amounts: [Amount]) -> Bool {
  every other in segments {
    (ours, theirs) =
      (gap(chosen.center, amounts, amounts.size), gap(other.center, amounts, amounts.size))
    ours < theirs or (ours == theirs and chosen.number <= other.number)
  }
}

pub spec fn is_beyond(segment: Segment, amounts: [Amount], within: Width?) -> Bool {
  within is some(limit) and gap(segment.center, amounts, amounts.size) > limit.units * limit.units
}

// The number of the segment whose center is nearest, or 0 if that's farther than `within`. The
// lowest number wins a tie.
pub fn Campaign.label(self, amounts: [Amount], within: Width?) -> Size {
  require amounts.size == @columns

  claim result == 0 or any segment in @segments {
    segment.number == result
      and is_nearest(segment, @segments, amounts)
      and not is_beyond(segment, amounts, within)
  }

  // No basket is left out of a campaign while any of its segments is within reach.
  claim (result == 0) == every segment in @segments { is_beyond(segment, amounts, within) }

  var best = 0, least = squared_distance(@segments[0].center, amounts)
  for at in 1..@segments.size {
    invariant 0 <= best < at and least == gap(@segments[best].center, amounts, amounts.size)
    invariant is_nearest(@segments[best], @segments[..at], amounts)

    distance = squared_distance(@segments[at].center, amounts)
    if distance < least or (distance == least and @segments[at].number < @segments[best].number) {
      best = at
      least = distance
    }
  }

  if within is some(limit) and least > i128(limit.units) * limit.units { return 0 }
  @segments[best].number
}

// In millionths, which makes it a whole number.
fn squared_distance(center: [Mean], amounts: [Amount]) -> i128 {
  require center.size == amounts.size

  claim result == gap(center, amounts, amounts.size)

  var total: i128 = 0
  for at, mean in center {
    difference = 1000 * Int(amounts[at]) - mean.units
    total += i128(difference) * difference
  }

  total
}

// Reads an input of baskets a line at a time, for both `absorb` and `label`. The rules for where a
// line ends, how long it may be and what becomes of an invalid one are all here. What's in a line
// is left to basket.stet.
import io
import ./basket { ColumnSource, Problem, max_line_bytes }
import ./summary { Amount }

pub data Rules { columns: Size, source: ColumnSource, skips_invalid: Bool }

// Why the input can't be read to its end.
pub type Stop =
  | invalid_line(number: Size, Problem)
  | unended_line(number: Size)
  | unreadable(io.Error)

pub Stop is Shown {
  fn text(self) -> LogLine {
    match self {
      :invalid_line(number, problem) => "line {number}: {problem}"
      :unended_line(number) =>
        "line {number} has no newline, so it may be cut short. End it, and run this again"
      :unreadable(error) => "{error}"
    }
  }
}

// A blank line, a comment or a line that's skipped has no basket.
pub data Line { number: Size, basket: List<Amount>? }

type Held = Int where 0 <= it <= max_line_bytes

// A place in an input. Call `next` until it returns none, then `wait_for_more`, and so on in turn.
// They're separate so that a caller can do something else before it waits.
pub type Cursor {
  rules: Rules,
  lines_read: Size,
  searched: Held = 0,  // how much of the input's buffer is known to have no newline
  dropped: Size = 0,   // how much is no longer held of a line that's too long
}

pub fn Cursor.new(rules: Rules, lines_read: Size = 0) -> Cursor { Cursor { rules, lines_read } }

// Returns the next line, or none if its end hasn't arrived yet. `on_consumed` is passed each byte
// that's taken from the input, which may be the start of a line that's too long to hold.
//
// This and `parse` run for each line, and are inline for speed.
pub inline fn Cursor.next(edit self, edit input: io.Reader, on_consumed: fn([u8])) -> Line? {
  claim if succeeds and result is none { input.buffered().size <= max_line_bytes }

  number = @lines_read + 1
  if input.buffered()[@searched..].find('\n') is some(at) {
    length = @searched + at
    line = Line { number, basket: @parse(input.buffered()[..length], number) }
    on_consumed(input.buffered()[..length + 1])
    input.skip(length + 1)
    @lines_read = number
    @searched = 0
    @dropped = 0
    return line
  }

  if input.buffered().size > max_line_bytes {
    if not @rules.skips_invalid { fail Stop.invalid_line(number, :too_long) }
    @dropped += input.buffered().size
    on_consumed(input.buffered())
    input.skip(input.buffered().size)
  }

  @searched = input.buffered().size
  none
}

// `held` is all of the line before its newline, unless some was dropped.
inline fn Cursor.parse(self, held: [u8], number: Size) -> List<Amount>? {
  {
    if @dropped + held.size > max_line_bytes { fail Problem.too_long }
    basket.parse(held, @rules.columns, @rules.source)
  } catch problem {
    invalid = Stop.invalid_line(number, problem)
    if not @rules.skips_invalid { fail invalid }
    Log.line("clusters: skipped {invalid}")
    none
  }
}

// Returns false at the end of the input, and fails if that's in the middle of a line.
pub fn Cursor.wait_for_more(self, edit input: io.Reader) -> Bool {
  if fill(edit input, @searched + 1) > @searched { return true }
  if @dropped > 0 or not input.buffered().trim().is_empty() {
    fail Stop.unended_line(@lines_read + 1)
  }

  false
}

// Reads until the input's buffer has `size` bytes, or the input ends, and returns how many it has.
pub fn fill(edit input: io.Reader, size: Int) -> Int {
  input.fill(size) catch e { fail Stop.unreadable(e) }
}

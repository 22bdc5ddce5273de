// Labels each basket of an input with its segment. Lines are held to the same rules as in
// feed.stet, but nothing is kept of them, since no run is resumed.
import io
import ./basket { max_line_bytes }
import ./campaign { Campaign }
import ./feed { Stop }
import ./summary { Amount, Width }

pub data Options { within: Width?, skips_invalid: Bool }

pub type InvalidLine { number: Size, problem: basket.Problem }

// There's no store to speak of here.
pub InvalidLine is Shown {
  fn text(self) -> LogLine {
    :wrong_columns(found, expected) = @problem else return "line {@number}: {@problem}"
    noun: LogLine = if expected == 1 { "column" } else { "columns" }
    "line {@number}: the segments have {expected} {noun}, and this has {found}"
  }
}

// Passes `add` a line of output for each basket, before any more of the input is waited for.
pub fn label(
  campaign: Campaign,
  edit input: io.Reader,
  options: Options,
  add: fn([u8]) fails io.Error,
) {
  // `dropped` is how much is no longer held of a line that's too long.
  var number = 1, searched = 0, dropped = 0
  loop {
    while input.buffered()[searched..].find('\n') is some(at) {
      line = input.buffered()[..searched + at]
      if parse(line, number, dropped, campaign.columns, options) is some(amounts) {
        add("{number},{campaign.label(amounts, options.within)}\n")
      }

      input.skip(searched + at + 1)
      number += 1
      searched = 0
      dropped = 0
    }

    if input.buffered().size > max_line_bytes {
      if not options.skips_invalid { fail InvalidLine { number, problem: :too_long } }
      dropped += input.buffered().size
      input.skip(input.buffered().size)
    }

    searched = input.buffered().size
    if input.fill(searched + 1) == searched { break }
  }

  if dropped > 0 or not input.buffered().trim().is_empty() { fail Stop.unended_line(number) }
}

// Returns none for a blank line, a comment or a line that's skipped.
fn parse(
  line: [u8],
  number: Size,
  dropped: Size,
  columns: Size,
  options: Options,
) -> List<Amount>? {
  {
    if dropped + line.size > max_line_bytes { fail basket.Problem.too_long }
    basket.parse(line, columns)
  } catch problem {
    invalid = InvalidLine { number, problem }
    if not options.skips_invalid { fail invalid }
    Log.line("clusters: skipped {invalid}")
    none
  }
}

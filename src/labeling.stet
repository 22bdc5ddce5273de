// Labels each basket of an input with its segment.
import io
import ./campaign { Campaign }
import ./lines { Cursor, Rules }
import ./summary { Width }

pub data Options { within: Width?, skips_invalid: Bool }

// Passes `add` a line of output for each basket, before any more of the input is waited for.
pub fn label(
  campaign: Campaign,
  edit input: io.Reader,
  options: Options,
  add: fn([u8]) fails io.Error,
) {
  var cursor = Cursor(Rules {
    columns: campaign.columns,
    source: :segments,
    skips_invalid: options.skips_invalid,
  })

  loop {
    while cursor.next(edit input, _ => {}) is some(line) {
      if line.basket is some(amounts) {
        add("{line.number},{campaign.label(amounts, options.within)}\n")
      }
    }

    if not cursor.wait_for_more(edit input) { break }
  }
}

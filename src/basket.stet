// A line of input: a basket's amounts, with commas between them.
import ./summary { Amount }

// The most that a line may have before its newline, counting any carriage return.
pub const max_line_bytes = 1 << 20

// What fixes the number of columns, as a message puts it.
pub table ColumnSource | subject: LogLine {
  store                | "the store has"
  segments             | "the segments have"
}

pub type Problem =
  | too_long
  | wrong_columns(found: Size, expected: Size, ColumnSource)
  | bad_amount(column: Size)

pub Problem is Shown {
  fn text(self) -> LogLine {
    match self {
      :too_long => "it's too long, at more than {max_line_bytes} bytes"
      :wrong_columns(found, 1, source) => "{source.subject} 1 column, and this has {found}"
      :wrong_columns(found, expected, source) =>
        "{source.subject} {expected} columns, and this has {found}"
      :bad_amount(column) => "column {column} isn't a whole number from -2147483648 to 2147483647"
    }
  }
}

const byte_order_mark: [u8] = [0xef, 0xbb, 0xbf]

// Returns none for a blank line or a comment.
pub fn parse(line: [u8], columns: Size, source: ColumnSource) -> List<Amount>? {
  claim if succeeds and result is some(amounts) { amounts.size == columns }

  text = (line.strip_prefix(byte_order_mark) else line).trim()
  if text.is_empty() or is_comment(text) { return none }

  var amounts = List<Amount>()
  amounts.reserve(columns)
  for field in text.split(',') {
    amounts.push(parse_amount(field) else fail Problem.bad_amount(amounts.size + 1))
  }

  if amounts.size != columns { fail Problem.wrong_columns(amounts.size, columns, source) }
  amounts
}

// What a spreadsheet exports in place of an amount that it couldn't work out.
const spreadsheet_errors: List<Text> = [
  "#N/A", "#DIV/0!", "#VALUE!", "#REF!", "#NAME?", "#NUM!", "#NULL!",
]

fn is_comment(text: [u8]) -> Bool {
  if not text.starts_with("#") { return false }
  first_cell = text.cut(',').0.trim()
  not spreadsheet_errors.any(error => first_cell == error.bytes)
}

fn parse_amount(field: [u8]) -> Amount? { i32.of(try field.trim().to_int()) }

expect parse(" 3, -4 ,0\r\n", 3, :store) == [3, -4, 0]
expect parse("\u{feff}2147483647,-2147483648\n", 2, :store) == [2147483647, -2147483648]
expect parse("# milk,eggs\n", 2, :store) is none and parse(" \r\n", 2, :store) is none
expect parse("1,2\n", 3, :store) fails :wrong_columns(2, 3, :store)
expect parse("1,2\n", 1, :segments) fails :wrong_columns(2, 1, :segments)

test "an amount is a whole number that fits in 32 bits" {
  field = each("", "x", "1.5", "1 2", "2147483648", "-2147483649", "99999999999999999999")
  expect parse("1,{field}\n", 2, :store) fails :bad_amount(2)
}

test "a basket reads back" (first: Amount, rest: List<Amount>) {
  amounts = [first] + rest
  expect parse(amounts.map(amount => "{amount}").join(","), amounts.size, :store) == amounts
}

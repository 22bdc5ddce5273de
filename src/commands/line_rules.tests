// The rules for lines of baskets, in both `absorb` and `label`.
import tasks
import server/scenarios { CommandResult, run_command, start_command, write_file }
import /src/main {
  lines_read, printed, refusal, sums, with_segments, with_store, bad_amount, too_long, longest_line,
}

// Invalid lines

test "an invalid line stops the run, which resumes once it's mended or skipped" with scenarios {
  with_store(() => {
    write_file("in", "1,1\n1\n1,2\n")
    expect run_command("absorb s in") == refusal("line 2: the store has 2 columns, and this has 1")
    expect sums() == "1,1,1,1,1\n"

    if each(true, false) {
      expect run_command("absorb s in --skip-invalid") == CommandResult {
        stdout: "absorbed 1 basket, 2 in all\n",
        stderr: "clusters: skipped line 2: the store has 2 columns, and this has 1\n",
      }

      expect sums() == "2,2,3,2,5\n"
    } else {
      write_file("in", "1,1\n1,0\n1,2\n")
      expect run_command("absorb s in") == printed("absorbed 2 baskets, 3 in all\n")
      expect sums() == "3,3,3,3,5\n"
    }
  })
}

test "a line's number counts comments, blank lines and skipped lines" with scenarios {
  with_store(() => {
    expect run_command("absorb s --skip-invalid", input: "# a\n\nx\n").exit_code == 0
    expect run_command("absorb s", input: "# a\n\nx\n1\n")
      == refusal("line 4: the store has 2 columns, and this has 1")
  })
}

// Spreadsheets' errors

table FirstCell | text: Str                | is_error: Bool {
  not_available | "#N/A"                   | true
  division      | "#DIV/0!"                | true
  value         | "#VALUE!"                | true
  reference     | "#REF!"                  | true
  unknown_name  | "#NAME?"                 | true
  number        | "#NUM!"                  | true
  null          | "#NULL!"                 | true
  hash          | "#"                      | false
  heading       | "#milk"                  | false
  lower_case    | "#n/a"                   | false
  cut_short     | "#REF"                   | false
  other_error   | "#SPILL!"                | false
  commented_out | "# #N/A"                 | false
  sentence      | "#N/A rows were removed" | false
}

data Row { has_mark: Bool, before: u8, first: FirstCell, after: u8, rest: u8, has_crlf: Bool }

fn Row.line(self) -> Text {
  spaces = ["", " ", "  ", "\t"]
  cell = "{spaces[@before % 4]}{@first.text}{spaces[@after % 4]}"
  rest = ["", ",", ",3", ",#N/A", ",3,4"][@rest % 5]
  "{if @has_mark { "\u{feff}" } else { "" }}{cell}{rest}{if @has_crlf { "\r\n" } else { "\n" }}"
}

test "a row that begins with a spreadsheet's error stops the run, or is skipped" with scenarios {
  with_store(() => {
    write_file("in", "1,2\n#N/A,3\n#DIV/0!,4\n5,6\n")
    expect run_command("absorb s in") == refusal(bad_amount(2, 1))
    expect sums() == "1,1,2,1,4\n"
    expect run_command("absorb s in --skip-invalid") == CommandResult {
      stdout: "absorbed 1 basket, 2 in all\n",
      stderr: "clusters: skipped {bad_amount(2, 1)}\nclusters: skipped {bad_amount(3, 1)}\n",
    }
  })
}

test "label stops at a spreadsheet's error, and not at a comment about one" with scenarios {
  with_segments(() => {
    input = "#milk,beer\n8,0\n# #N/A,1\n#N/A rows were removed\n2,0\n #DIV/0! ,4\r\n3,0\n"
    expect run_command("label segments.csv", input: input)
      == CommandResult { ..refusal(bad_amount(6, 1)), stdout: "2,1\n5,2\n" }
  })
}

test "of the lines that begin with #, just the rows of errors are reported" (drawn: List<Row>)
    with scenarios {
  rows = drawn + FirstCell.all.map(first => Row {
    has_mark: false,
    before: 0,
    first,
    after: 0,
    rest: 2,
    has_crlf: false,
  })

  var reports = ""
  for at, row in rows {
    if row.first.is_error { reports.add("clusters: skipped {bad_amount(at + 1, 1)}\n") }
  }

  with_segments(() => {
    write_file("in", rows.map(row => row.line()).join(""))
    expect run_command("label segments.csv in --skip-invalid") == CommandResult { stderr: reports }
    expect run_command("absorb s in --skip-invalid")
      == CommandResult { stdout: "absorbed 0 baskets, 0 in all\n", stderr: reports }
  })
}

// A last line with no newline

test "a line that may be cut short waits for its newline" with scenarios {
  with_store(() => {
    expect run_command("absorb s", input: "1,1\n1,3")
      == refusal("line 2 has no newline, so it may be cut short. End it, and run this again")
    expect run_command("absorb s", input: "1,1\n1,30\n").exit_code == 0
    expect sums() == "1,1,1,1,1\n1,1,30,1,900\n"
  })
}

test "a last line with no newline gets no label" with scenarios {
  with_segments(() => {
    write_file("week.csv", "900,0\n0,0\n12,3")
    message = "line 3 has no newline, so it may be cut short. End it, and run this again"
    expect run_command("label segments.csv week.csv")
      == CommandResult { ..refusal(message), stdout: "1,3\n2,2\n" }
  })
}

// Long lines

// Each is padded with spaces to the size that's wanted.
table Line         | start: Str | end: Str | baskets: Int {
  basket           | "1,1"      | ""       | 1
  late_basket      | ""         | "1,1"    | 1
  basket_with_crlf | "1,1"      | "\r"     | 1
  blank            | ""         | ""       | 0
  comment          | "#"        | ""       | 0
}

fn Line.padded(self, size: Size) -> Text {
  @start + " ".repeat(size - @start.size - @end.size) + @end
}

test "any kind of line can be as long as the limit" with scenarios {
  with_store(() => {
    line = each(Line.all)
    write_file("in", "1,1\n{line.padded(longest_line)}\n1,1\n")
    baskets = 2 + line.baskets
    expect run_command("absorb s in") == printed("absorbed {baskets} baskets, {baskets} in all\n")
  })
}

test "any that's longer stops the run, or is skipped as one line and resumed past" with scenarios {
  set_time_limit(120s)
  with_store(() => {
    size = each(longest_line + 1, 2 * longest_line + 200_000)
    input = "1,1\n{each(Line.all).padded(size)}\n1,2\n"
    write_file("in", input)
    expect run_command("absorb s in") == refusal(too_long(2))
    expect sums() == "1,1,1,1,1\n" and lines_read() == 1

    expect run_command("absorb s in --skip-invalid") == CommandResult {
      stdout: "absorbed 1 basket, 2 in all\n",
      stderr: "clusters: skipped {too_long(2)}\n",
    }

    expect sums() == "2,2,3,2,5\n" and lines_read() == 3
    write_file("in", input + "1,3\n")
    expect run_command("absorb s in") == printed("absorbed 1 basket, 3 in all\n")
  })
}

test "a line is refused as soon as it's too long, without waiting for its newline" with scenarios {
  with_store(() => {
    process = start_command("absorb s")
    process.type_text("1,1\n" + "1,1\r".repeat(longest_line / 4))
    expect process.wait_for_exit(5s) is none and sums() == "1,1,1,1,1\n"

    process.type_text("1")
    expect process.wait_for_exit(100ms) == 1
    expect process.stderr() == "clusters: {too_long(2)}\n"
  })
}

test "a line that's too long is held back if the input ends, or the run is killed, inside it"
    with scenarios {
  set_time_limit(120s)
  with_store(() => {
    input = "1,1\n" + each(Line.basket, :blank).padded(longest_line + each(1, 200_000))
    if each(true, false) {
      expect run_command("absorb s --skip-invalid", input: input)
        == refusal("line 2 has no newline, so it may be cut short. End it, and run this again")
    } else {
      process = start_command("absorb s --skip-invalid")
      process.type_text(input)
      _ = tasks.sleep(2s)
      process.signal(:kill)
      expect process.stderr() == ""
    }

    // The rest of the line mustn't be taken for a basket.
    expect sums() == "1,1,1,1,1\n" and lines_read() == 1
    expect run_command("absorb s --skip-invalid", input: input + "7,7\n1,2\n").stderr
      == "clusters: skipped {too_long(2)}\n"
    expect sums() == "2,2,3,2,5\n" and lines_read() == 3
  })
}

// Both commands alike

// Both commands accept as many baskets, say the same of the other lines, and exit alike.
fn expect_read_as_by_absorb(input: Str, skips_invalid: Bool) {
  write_file("in", input)
  option = if skips_invalid { "--skip-invalid" } else { "" }
  labeled = run_command("label segments.csv in {option}")
  absorbed = run_command("absorb s in {option}")
  expect labeled.exit_code == absorbed.exit_code
  expect labeled.stderr == absorbed.stderr.replace("the store has", "the segments have")
  expect run_command("status s").stdout.contains("baskets: {labeled.stdout.count("\n")}\n")
}

table Piece | text: Str {
  basket    | "1,1\n"
  unended   | "1,1"
  newline   | "\n"
  crlf      | "\r\n"
  space     | " "
  comment   | "#"
  comma     | ","
  mark      | "\u{feff}"
}

test "label reads its input as absorb does" (pieces: List<Piece>, skips_invalid: Bool)
    with scenarios {
  input = pieces.map(piece => piece.text).join("")
  with_segments(() => expect_read_as_by_absorb(input, skips_invalid))
}

test "label treats long lines as absorb does" with scenarios {
  set_time_limit(120s)
  with_segments(() => {
    size = each(longest_line, longest_line + 1, longest_line + 200_000)
    line = each(Line.late_basket, :blank).padded(size)
    expect_read_as_by_absorb("1,1\n" + line + each("", "\n1,1\nx\n"), each(true, false))
  })
}

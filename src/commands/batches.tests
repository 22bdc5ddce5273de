// How `absorb` resumes an input, and begins a new batch.
import tasks
import server/scenarios { CommandResult, power_loss, run_command, start_command, write_file }
import /src/main { lines_read, printed, refusal, sums, with_store, bad_amount }

const other_input = "this isn't the input of batch 1. For a new input, pass a higher --batch"

// What a refusal adds once some of the batch has been read.
fn warning(lines: Int) -> Text {
  if lines == 0 { return "" }
  count = if lines == 1 { "1 line" } else { "{lines} lines" }
  ". The baskets in the {count} read so far are already in the store, "
    + "and will be counted twice if given again in another batch"
}

fn unfinished(batch: Int, lines: Int) -> CommandResult {
  refusal("batch {batch} is unfinished. Resume it, or pass --abandon" + warning(lines))
}

table Day | option: Str {
  first   | ""
  second  | "--batch 2"
  third   | "--batch 20270109"
}

// Repeating a command

test "an input that's given again is only read where it has grown" with scenarios {
  with_store(() => {
    expect run_command("absorb s", input: "1,1\n") == printed("absorbed 1 basket, 1 in all\n")
    expect run_command("absorb s -", input: "1,1\n") == printed("absorbed 0 baskets, 1 in all\n")
    expect run_command("absorb s", input: "1,1\n1,2\n") == printed("absorbed 1 basket, 2 in all\n")
    expect sums() == "2,2,3,2,5\n"
  })
}

test "another input needs a higher batch number" with scenarios {
  with_store(() => {
    expect run_command("absorb s", input: "1,1\n").exit_code == 0
    expect run_command("absorb s", input: each("1,2\n1,1\n", "1,1", ""))
      == refusal(other_input + warning(1))

    for _ in 0..2 {
      expect run_command("absorb s --batch 5", input: "1,1\n").exit_code == 0
    }

    expect run_command("absorb s --batch 1", input: "1,1\n")
      == refusal("the store has moved on to batch 5")
    expect sums() == "2,2,2,2,2\n"
  })
}

test "the first day's command isn't taken for the second day's batch" with scenarios {
  with_store(() => {
    write_file("monday", "# milk,beer\n1,1\n")
    write_file("tuesday", "# milk,beer\n")
    expect run_command("absorb s monday").exit_code == 0
    expect run_command("absorb s tuesday --batch 2").exit_code == 0
    expect run_command("absorb s monday") == refusal("the store has moved on to batch 2")
    expect sums() == "1,1,1,1,1\n"
  })
}

// Every line is alike, so the bytes can't tell one day's input from another's.
test "whichever commands are repeated, each day's baskets are counted once" (runs: List<(Day, u8)>)
    with scenarios {
  with_store(() => {
    var counted = [0; 3], latest = 0
    for (day, drawn) in runs.first_items(8) {
      (at, lines) = (Int(day), Int(drawn % 4))
      result = run_command("absorb s {day.option}", input: "1,1\n".repeat(lines))
      is_accepted = at >= latest and lines >= counted[at]
      expect result.exit_code == if is_accepted { 0 } else { 1 }
      if is_accepted {
        counted[at] = lines
        latest = at
      }

      expect (sums().cut(',').0.to_int() else 0) == counted.sum()
    }
  })
}

// Unfinished batches

table Begun | earlier: Str | batch: Int {
  first     | ""           | 1
  grown     | "1,1\n"      | 1
  next      | "1,1\n"      | 2
}

test "an unfinished batch isn't dropped by accident" with scenarios {
  with_store(() => {
    (input, lines) = each(("x\n", 0), ("1,1", 0), ("# a\nx\n", 1))
    expect run_command("absorb s", input: input).exit_code == 1
    expect run_command("status s").stdout.contains("batch: 1, unfinished\n")
    expect run_command("absorb s --batch 2", input: "2,2\n") == unfinished(1, lines)
    expect run_command("absorb s --batch 2 --abandon", input: "2,2\n").exit_code == 0
    expect sums() == "1,2,2,4,4\n"
  })
}

test "a batch that's killed in its first second is unfinished" with scenarios {
  with_store(() => {
    process = start_command("absorb s --batch 2")
    process.type_text("1,1\n")
    _ = tasks.sleep(900ms)
    process.signal(:kill)
    expect run_command("absorb s --batch 3", input: "2,2\n") == unfinished(2, 0)
  })
}

// The run has half a second to start, and its input never ends.
test "however a run is stopped short, no later batch begins until it's resumed" (
  begun: Begun,
  lines: u8,
  wait: u8,
  is_power_cut: Bool,
) with scenarios {
  with_store(() => {
    expect run_command("absorb s", input: begun.earlier).exit_code == 0
    (command, input) = ("absorb s --batch {begun.batch}", "1,1\n".repeat(1 + lines % 3))
    process = start_command(command)
    process.type_text(input)
    _ = tasks.sleep(500ms + 5ms * wait)
    if is_power_cut { power_loss() } else { process.signal(:kill) }

    saved = lines_read() else panic("the store has a status")
    expect run_command("absorb s --batch 3") == unfinished(begun.batch, saved)
    expect run_command(command, input: input).exit_code == 0
    expect run_command("absorb s --batch 3").exit_code == 0
  })
}

// The warning of counting twice

data Attempt { day: Day, abandons: Bool, lines: u8, has_crlf: Bool, ending: u8 }

test "when a mended input no longer matches, both refusals warn of counting twice" with scenarios {
  with_store(() => {
    expect run_command("absorb s", input: "1,2\n3,4\nx\n5,6\n") == refusal(bad_amount(3, 1))
    mended = "1,2\r\n3,4\r\n5,6\r\n"
    expect run_command("absorb s", input: mended) == refusal(other_input + warning(2))
    expect run_command("absorb s --batch 2", input: mended) == unfinished(1, 2)
    expect sums() == "2,4,6,10,20\n"
  })
}

test "whatever went before, advice to begin a new batch says what's already in" (
  attempts: List<Attempt>,
) with scenarios {
  with_store(() => {
    for attempt in attempts.first_items(8) {
      line = if attempt.has_crlf { "1,1\r\n" } else { "1,1\n" }
      ending = ["", "x\n", "1,", "# a\n\nx\n"][attempt.ending % 4]
      result = run_command(
        "absorb s {attempt.day.option} {if attempt.abandons { "--abandon" } else { "" }}",
        input: line.repeat([0, 1, 2, 1000][attempt.lines % 4]) + ending,
      )

      if not result.stderr.contains("--") { continue }
      lines = lines_read() else panic("the store has a status")
      expect result.exit_code == 1 and result.stderr.contains("twice") == (lines > 0)
      expect result.stderr.ends_with("{warning(lines)}\n")
    }
  })
}

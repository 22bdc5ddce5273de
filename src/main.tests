// These tests run the real main on a simulated machine.
import tasks
import server/scenarios {
  CommandResult, check_concurrent, power_loss, read_file_bytes, remove_file, run_command,
  start_command, write_file,
}

pub fn with_tool(scene: fn()) { scenarios.run(main, autostart: false, scene) }

pub fn refusal(message: Str) -> CommandResult {
  CommandResult { exit_code: 1, stderr: "clusters: {message}\n" }
}

test "a file that's missing or isn't a store is reported" with scenarios {
  with_tool(() => {
    write_file("notes", "hello")
    expect run_command("show x") == refusal("\"x\": no such file or folder")
    expect run_command("status notes") == refusal("it isn't a store, or its header is damaged")
    expect run_command("create notes --columns 2 --size 1M").exit_code == 1
    expect read_file_bytes("notes") == "hello".bytes
  })
}

// Runs the scene with an empty store called s, for baskets of two amounts.
pub fn with_store(scene: fn()) {
  with_tool(() => {
    expect run_command("create s --columns 2 --size 64K --width 3") == CommandResult {}
    scene()
  })
}

pub fn printed(text: Str) -> CommandResult { CommandResult { stdout: text } }
pub fn sums() -> Text { run_command("show s --sums").stdout }

test "a basket joins a big cluster from as far as the limit, and no farther" with scenarios {
  with_tool(() => {
    expect run_command("create s --columns 2 --size 1M --width 5") == CommandResult {}
    expect run_command("absorb s", input: "0,0\n".repeat(1000) + "3,4\n100,0\n105,0\n")
      == printed("absorbed 1003 baskets, 1003 in all\n")
    expect run_command("show s") == printed("1001,0.003,0.004\n2,102.500,0.000\n")
    expect run_command("absorb s --batch 2", input: "-3,-4\n107,0\n1,1\n")
      == printed("absorbed 3 baskets, 1006 in all\n")
    expect run_command("show s")
      == printed("1002,0.004,0.005\n2,102.500,0.000\n1,-3.000,-4.000\n1,107.000,0.000\n")
  })
}

test "a basket that's one past a limit of billions starts its own cluster" with scenarios {
  with_tool(() => {
    expect run_command("create s --columns 1 --size 1M --width 2000000000") == CommandResult {}
    input = "1,2\n" + "2147483647\n".repeat(3) + "147483646\n"
    expect run_command("absorb s --skip-invalid", input: input) == CommandResult {
      stdout: "absorbed 4 baskets, 4 in all\n",
      stderr: "clusters: skipped line 1: the store has 1 column, and this has 2\n",
    }

    expect run_command("show s") == printed("3,2147483647.000\n1,147483646.000\n")
  })
}

// Each number in the output is plain digits, and a noun after one is singular just if it's 1.
fn expect_plain_counts(result: CommandResult) {
  words = (result.stdout + result.stderr).words().list()
  for at, word in words {
    if not word.bytes.any(byte => byte.is_digit()) { continue }
    digits = word.trim_chars(ascii_set(",:"))
    expect digits.bytes.all(byte => byte.is_digit())
    if digits == word and words.get(at + 1) is some(next) and next != "in" {
      expect next.trim_suffix(",").ends_with("s") == (word != "1")
    }
  }
}

test "whatever the counts, absorb's messages have plain digits and the right nouns" with scenarios {
  with_tool(() => {
    (columns, baskets) = (each(1, 2, 1000), each(0, 1, 2, 1000))
    expect run_command("create s --columns {columns} --size 8M").exit_code == 0
    expect_plain_counts(run_command("absorb s", input: "0,".repeat(1000) + "0\n"))

    basket = "0,".repeat(columns - 1) + "0\n"
    result = run_command("absorb s", input: basket.repeat(baskets))
    expect result.exit_code == 0
    expect_plain_counts(result)
  })
}

test "an input that's given again is only read where it has grown" with scenarios {
  with_store(() => {
    expect run_command("absorb s", input: "1,1\n") == printed("absorbed 1 basket, 1 in all\n")
    expect run_command("absorb s -", input: "1,1\n") == printed("absorbed 0 baskets, 1 in all\n")
    expect run_command("absorb s", input: "1,1\n1,2\n") == printed("absorbed 1 basket, 2 in all\n")
    expect sums() == "2,2,3,2,5\n"
  })
}

const other_input = "this isn't the input of batch 1. For a new input, pass a higher --batch"

// What a refusal adds once some of the batch has been read.
fn warning(lines: Int) -> Text {
  if lines == 0 { return "" }
  count = if lines == 1 { "1 line" } else { "{lines} lines" }
  ". The baskets in the {count} read so far are already in the store, "
    + "and will be counted twice if given again in another batch"
}

fn unfinished(batch: Int, lines: Int) -> CommandResult {
  refusal("batch {batch} is unfinished. Resume it, or pass --abandon" + warning(lines))
}

test "another input needs a higher batch number" with scenarios {
  with_store(() => {
    expect run_command("absorb s", input: "1,1\n").exit_code == 0
    expect run_command("absorb s", input: each("1,2\n1,1\n", "1,1", ""))
      == refusal(other_input + warning(1))

    for _ in 0..2 {
      expect run_command("absorb s --batch 5", input: "1,1\n").exit_code == 0
    }

    expect run_command("absorb s --batch 1", input: "1,1\n")
      == refusal("the store has moved on to batch 5")
    expect sums() == "2,2,2,2,2\n"
  })
}

test "the first day's command isn't taken for the second day's batch" with scenarios {
  with_store(() => {
    write_file("monday", "# milk,beer\n1,1\n")
    write_file("tuesday", "# milk,beer\n")
    expect run_command("absorb s monday").exit_code == 0
    expect run_command("absorb s tuesday --batch 2").exit_code == 0
    expect run_command("absorb s monday") == refusal("the store has moved on to batch 2")
    expect sums() == "1,1,1,1,1\n"
  })
}

table Day | option: Str {
  first   | ""
  second  | "--batch 2"
  third   | "--batch 20270109"
}

// Every line is alike, so the bytes can't tell one day's input from another's.
test "whichever commands are repeated, each day's baskets are counted once" (runs: List<(Day, u8)>)
    with scenarios {
  with_store(() => {
    var counted = [0; 3], latest = 0
    for (day, drawn) in runs.first_items(8) {
      (at, lines) = (Int(day), Int(drawn % 4))
      result = run_command("absorb s {day.option}", input: "1,1\n".repeat(lines))
      is_accepted = at >= latest and lines >= counted[at]
      expect result.exit_code == if is_accepted { 0 } else { 1 }
      if is_accepted {
        counted[at] = lines
        latest = at
      }

      expect (sums().cut(',').0.to_int() else 0) == counted.sum()
    }
  })
}

pub fn bad_amount(line: Int, column: Int) -> Text {
  "line {line}: column {column} isn't a whole number from -2147483648 to 2147483647"
}

pub const longest_line = 1_048_576

pub fn too_long(number: Int) -> Text { "line {number}: it's too long, at more than 1048576 bytes" }

pub fn lines_read() -> Int? {
  (try run_command("status s").stdout.cut_text("lines read: ").1).trim().to_int()
}

test "an unfinished batch isn't dropped by accident" with scenarios {
  with_store(() => {
    (input, lines) = each(("x\n", 0), ("1,1", 0), ("# a\nx\n", 1))
    expect run_command("absorb s", input: input).exit_code == 1
    expect run_command("status s").stdout.contains("batch: 1, unfinished\n")
    expect run_command("absorb s --batch 2", input: "2,2\n") == unfinished(1, lines)
    expect run_command("absorb s --batch 2 --abandon", input: "2,2\n").exit_code == 0
    expect sums() == "1,2,2,4,4\n"
  })
}

test "when a mended input no longer matches, both refusals warn of counting twice" with scenarios {
  with_store(() => {
    expect run_command("absorb s", input: "1,2\n3,4\nx\n5,6\n") == refusal(bad_amount(3, 1))
    mended = "1,2\r\n3,4\r\n5,6\r\n"
    expect run_command("absorb s", input: mended) == refusal(other_input + warning(2))
    expect run_command("absorb s --batch 2", input: mended) == unfinished(1, 2)
    expect sums() == "2,4,6,10,20\n"
  })
}

data Attempt { day: Day, abandons: Bool, lines: u8, has_crlf: Bool, ending: u8 }

test "whatever went before, advice to begin a new batch says what's already in" (
  attempts: List<Attempt>,
) with scenarios {
  with_store(() => {
    for attempt in attempts.first_items(8) {
      line = if attempt.has_crlf { "1,1\r\n" } else { "1,1\n" }
      ending = ["", "x\n", "1,", "# a\n\nx\n"][attempt.ending % 4]
      result = run_command(
        "absorb s {attempt.day.option} {if attempt.abandons { "--abandon" } else { "" }}",
        input: line.repeat([0, 1, 2, 1000][attempt.lines % 4]) + ending,
      )

      if not result.stderr.contains("--") { continue }
      lines = lines_read() else panic("the store has a status")
      expect result.exit_code == 1 and result.stderr.contains("twice") == (lines > 0)
      expect result.stderr.ends_with("{warning(lines)}\n")
    }
  })
}

test "a batch that's killed in its first second is unfinished" with scenarios {
  with_store(() => {
    process = start_command("absorb s --batch 2")
    process.type_text("1,1\n")
    _ = tasks.sleep(900ms)
    process.signal(:kill)
    expect run_command("absorb s --batch 3", input: "2,2\n") == unfinished(2, 0)
  })
}

table Begun | earlier: Str | batch: Int {
  first     | ""           | 1
  grown     | "1,1\n"      | 1
  next      | "1,1\n"      | 2
}

// The run has half a second to start, and its input never ends.
test "however a run is stopped short, no later batch begins until it's resumed" (
  begun: Begun,
  lines: u8,
  wait: u8,
  is_power_cut: Bool,
) with scenarios {
  with_store(() => {
    expect run_command("absorb s", input: begun.earlier).exit_code == 0
    (command, input) = ("absorb s --batch {begun.batch}", "1,1\n".repeat(1 + lines % 3))
    process = start_command(command)
    process.type_text(input)
    _ = tasks.sleep(500ms + 5ms * wait)
    if is_power_cut { power_loss() } else { process.signal(:kill) }

    saved = lines_read() else panic("the store has a status")
    expect run_command("absorb s --batch 3") == unfinished(begun.batch, saved)
    expect run_command(command, input: input).exit_code == 0
    expect run_command("absorb s --batch 3").exit_code == 0
  })
}

test "an endless input is saved as it comes, and can be shown, killed and resumed" with scenarios {
  with_store(() => {
    process = start_command("absorb s")
    process.type_text("1,1\n1,")
    _ = tasks.sleep(2s)
    expect sums() == "1,1,1,1,1\n"
    expect run_command("absorb s") == refusal("another run is adding baskets to the store")

    process.type_text("2\n")
    _ = tasks.sleep(2s)
    process.signal(:kill)
    expect sums() == "2,2,3,2,5\n"
    expect run_command("absorb s", input: "1,1\n1,2\n1,3\n")
      == printed("absorbed 1 basket, 3 in all\n")
  })
}

test "an input that never pauses for a second is saved as it comes" with scenarios {
  with_store(() => {
    process = start_command("absorb s")
    for sent in 1..=30 {
      process.type_text("0,0\n")
      _ = tasks.sleep(130ms)
      saved = sums().cut(',').0.to_int() else 0
      expect sent - 9 <= saved <= sent
    }

    process.signal(:kill)
  })
}

test "absorb makes no store, and leaves one alone if the input is missing" with scenarios {
  with_store(() => {
    expect run_command("absorb x", input: "1,1\n") == refusal("\"x\": no such file or folder")
    expect run_command("absorb s x") == refusal("\"x\": no such file or folder")
    expect read_file_bytes("x") is none and sums() == ""
  })
}

// Baskets with this many columns fill a page sixteen at a time.
pub const wide_store = "create s --columns 10 --size 120K"

pub fn wide_baskets(count: Size) -> Text {
  List.filled_by(count, at => "{at * at % 1009},{at * 37 % 101},0,0,0,0,0,0,0,{at}\n").join("")
}

test "whatever fails, running absorb again gives the same clusters" with scenarios {
  set_time_limit(120s)
  with_tool(() => {
    write_file("in", wide_baskets(70))
    expect run_command(wide_store).exit_code == 0 and run_command("absorb s in").exit_code == 0
    expect not run_command("status s").stdout.contains("rebuilds: 0")
    expected = sums()
    remove_file("s")
    expect run_command(wide_store).exit_code == 0

    simulate(() => { _ = run_command("absorb s in") })
    expect read_file_bytes("s") is some(bytes) and bytes.size <= 120 * 1024
    expect run_command("absorb s in").stdout.ends_with(", 70 in all\n")
    power_loss()
    expect sums() == expected
  })
}

test "after a run has ended and the power is cut, the header's second copy has its baskets"
    with scenarios {
  with_store(() => {
    _ = run_command("absorb s", input: each("1,1\n", "1,1\nx\n"))
    power_loss()
    var bytes = read_file_bytes("s") else panic("the store was made")
    bytes[20] ^= 1
    write_file("s", bytes)
    expect sums() == "1,1,1,1,1\n"
  })
}

table Concurrent | arguments: Str {
  absorb         | "absorb s first"
  absorb_next    | "absorb s second --batch 2"
  show           | "show s"
  segments       | "segments s --count 2 --sums"
  create         | "create t --columns 2 --size 64K"
}

test "two commands at once act as if one ran after the other" with scenarios {
  set_time_limit(120s)
  with_store(() => {
    write_file("first", "1,1\n")
    expect run_command("absorb s first").exit_code == 0
    write_file("first", "1,1\n1,2\n")
    write_file("second", "9,9\n")
    check_concurrent(
      each(Concurrent.all).arguments,
      each(Concurrent.all).arguments,
      reads: ["show s --sums", "status t"],
      busy: ["another run"],
    )
  })
}

// Runs the scene with a store called shop, which has 19 baskets in eight clusters.
pub fn with_shop(scene: fn()) {
  with_tool(() => {
    expect run_command("create shop --columns 2 --size 1M") == CommandResult {}
    input = "900,0\n11,4\n"
      + "8,0\n".repeat(4)
      + "30,5\n".repeat(2)
      + "4,0\n".repeat(4)
      + "5,0\n"
      + "30,0\n".repeat(2)
      + "0,0\n".repeat(4)
    expect run_command("absorb shop", input: input) == printed("absorbed 19 baskets, 19 in all\n")
    scene()
  })
}

// Runs the scene with a file called segments.csv, and an empty store s with as many columns.
pub fn with_segments(scene: fn()) {
  with_store(() => {
    write_file(
      "segments.csv",
      """
        1,9,2.500,7.700,0.000
        2,5,2.500,2.300,0.000
        3,4,4.000,30.000,2.000
        0,1,0.000,900.000,0.000

        """,
    )
    scene()
  })
}

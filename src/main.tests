// These tests, and those in commands/, run the real main on a simulated machine. This file has the
// helpers that they share, and the tests that aren't about any one command.
import server/scenarios {
  CommandResult, check_concurrent, read_file_bytes, run_command, write_file,
}

// Scenes

pub fn with_tool(scene: fn()) { scenarios.run(main, autostart: false, scene) }

// Runs the scene with an empty store called s, for baskets of two amounts.
pub fn with_store(scene: fn()) {
  with_tool(() => {
    expect run_command("create s --columns 2 --size 64K --width 3") == CommandResult {}
    scene()
  })
}

// Runs the scene with a file called segments.csv, and an empty store s with as many columns.
pub fn with_segments(scene: fn()) {
  with_store(() => {
    write_file(
      "segments.csv",
      """
        1,9,2.500,7.700,0.000
        2,5,2.500,2.300,0.000
        3,4,4.000,30.000,2.000
        0,1,0.000,900.000,0.000

        """,
    )
    scene()
  })
}

// Runs the scene with a store called shop, which has 19 baskets in eight clusters.
pub fn with_shop(scene: fn()) {
  with_tool(() => {
    expect run_command("create shop --columns 2 --size 1M") == CommandResult {}
    input = "900,0\n11,4\n"
      + "8,0\n".repeat(4)
      + "30,5\n".repeat(2)
      + "4,0\n".repeat(4)
      + "5,0\n"
      + "30,0\n".repeat(2)
      + "0,0\n".repeat(4)
    expect run_command("absorb shop", input: input) == printed("absorbed 19 baskets, 19 in all\n")
    scene()
  })
}

// Baskets with this many columns fill a page sixteen at a time.
pub const wide_store = "create s --columns 10 --size 120K"

pub fn wide_baskets(count: Size) -> Text {
  List.filled_by(count, at => "{at * at % 1009},{at * 37 % 101},0,0,0,0,0,0,0,{at}\n").join("")
}

pub const longest_line = 1_048_576

// What the commands print

pub fn printed(text: Str) -> CommandResult { CommandResult { stdout: text } }

pub fn refusal(message: Str) -> CommandResult {
  CommandResult { exit_code: 1, stderr: "clusters: {message}\n" }
}

pub fn bad_amount(line: Int, column: Int) -> Text {
  "line {line}: column {column} isn't a whole number from -2147483648 to 2147483647"
}

pub fn too_long(number: Int) -> Text { "line {number}: it's too long, at more than 1048576 bytes" }

pub fn sums() -> Text { run_command("show s --sums").stdout }

pub fn lines_read() -> Int? {
  (try run_command("status s").stdout.cut_text("lines read: ").1).trim().to_int()
}

// Tests of several commands

test "a store is stopped short, resumed, refused a smaller size and boiled down" with scenarios {
  with_tool(() => {
    expect run_command("create s --columns 2 --size 1M --width 3") == CommandResult {}
    start = "\u{feff}1,1\r\n\n \t2 , 1\r\n50,0\n7,7"
    expect run_command("absorb s", input: start)
      == refusal("line 5 has no newline, so it may be cut short. End it, and run this again")
    expect run_command("status s") == printed("""
      columns: 2
      baskets: 3
      clusters: 2
      width limit: 3.000
      rebuilds: 0
      leaves: 1 of 162
      bytes: 16384 of 1048576
      batch: 1, unfinished
      lines read: 4

      """)

    early = run_command("absorb s --batch 2", input: "9,9\n")
    expect early.exit_code == 1 and early.stdout == "" and early.stderr.contains("the 4 lines")

    rest = "0\n1,2,3\n" + List.filled_by(300, at => "{1000 + 10 * at},{-at}\n").join("")
    expect run_command("absorb s --skip-invalid", input: start + rest) == CommandResult {
      stdout: "absorbed 301 baskets, 304 in all\n",
      stderr: "clusters: skipped line 6: the store has 2 columns, and this has 3\n",
    }

    shrunk = run_command("resize s --size 64K")
    expect shrunk.exit_code == 1 and shrunk.stdout == "" and shrunk.stderr.contains("don't fit")
    expect run_command("segments s --count 2 --min-size 3")
      == printed("0,304,1288.798,2462.368,-147.296\n")
  })
}

table Concurrent | arguments: Str {
  absorb         | "absorb s first"
  absorb_next    | "absorb s second --batch 2"
  show           | "show s"
  segments       | "segments s --count 2 --sums"
  create         | "create t --columns 2 --size 64K"
}

test "two commands at once act as if one ran after the other" with scenarios {
  set_time_limit(120s)
  with_store(() => {
    write_file("first", "1,1\n")
    expect run_command("absorb s first").exit_code == 0
    write_file("first", "1,1\n1,2\n")
    write_file("second", "9,9\n")
    check_concurrent(
      each(Concurrent.all).arguments,
      each(Concurrent.all).arguments,
      reads: ["show s --sums", "status t"],
      busy: ["another run"],
    )
  })
}

test "a file that's missing or isn't a store is reported" with scenarios {
  with_tool(() => {
    write_file("notes", "hello")
    expect run_command("show x") == refusal("\"x\": no such file or folder")
    expect run_command("status notes") == refusal("it isn't a store, or its header is damaged")
    expect run_command("create notes --columns 2 --size 1M").exit_code == 1
    expect read_file_bytes("notes") == "hello".bytes
  })
}

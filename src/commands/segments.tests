// The `segments` command.
import tasks
import server/scenarios { CommandResult, read_file_bytes, run_command, start_command, write_file }
import /src/main { printed, refusal, with_shop, with_store, with_tool }

// A line for each basket of one column, from `first` to `last`.
fn sequence(first: Int, last: Int) -> Text {
  List.filled_by(last - first + 1, at => "{first + at}\n").join("")
}

test "the segments are printed, with segment 0 last, and the store is left alone" with scenarios {
  with_shop(() => {
    before = read_file_bytes("shop")
    expect run_command("segments shop --count 2")
      == printed("1,18,16.234,10.222,0.778\n2,1,0.000,900.000,0.000\n")
    expect run_command("segments shop --count 3 --min-size 2 --within 5") == printed("""
      1,9,3.162,2.333,0.000
      2,5,3.162,8.600,0.800
      3,4,4.082,30.000,2.500
      0,1,0.000,900.000,0.000

      """)
    expect run_command("segments shop --count 4 --min-size 2 --sums")
      == printed("1,5,21,0,89,0\n2,5,43,4,377,16\n3,5,1020,10,813600,50\n4,4,0,0,0,0\n")
    expect run_command("segments shop --count 500 --min-size 5 --sums")
      == printed("0,19,1084,14,814066,66\n")
    expect read_file_bytes("shop") == before
  })
}

test "three kinds that are far apart are found, however roomy the store is" with scenarios {
  with_tool(() => {
    expect run_command("create s --columns 1 --size {each("64K", "1M")}") == CommandResult {}
    input = sequence(1, 1000) + sequence(100_001, 101_000) + sequence(200_001, 201_000)
    expect run_command("absorb s", input: input).exit_code == 0
    expect run_command("segments s --count 3")
      == printed("1,1000,408.452,500.500\n2,1000,408.452,100500.500\n3,1000,408.452,200500.500\n")
  })
}

test "a few hundred larger clusters don't take all of the groups" with scenarios {
  with_tool(() => {
    expect run_command("create s --columns 1 --size 1M") == CommandResult {}
    input = "10\n10\n5\n5\n2\n2\n"
      + List.filled_by(200, at => "{20 + 3 * at}\n".repeat(5)).join("")
      + sequence(1001, 2000)
      + sequence(5001, 6000)
    expect run_command("absorb s", input: input).exit_code == 0
    expect run_command("segments s --count 4") == printed("""
      1,1006,246.702,316.634
      2,1000,408.452,1500.500
      3,502,205.145,5749.500
      4,498,203.512,5249.500

      """)
  })
}

test "an empty store has no segments" with scenarios {
  with_store(() => expect run_command("segments s --count 1") == CommandResult {})
}

test "segments sees the latest save of a run that's still going" with scenarios {
  with_store(() => {
    process = start_command("absorb s")
    for sent in 1..=2 {
      process.type_text("1,1\n")
      _ = tasks.sleep(2s)
      expect run_command("segments s --count 1") == printed("1,{sent},0.000,1.000,1.000\n")
    }

    process.signal(:kill)
  })
}

test "a wrong option of segments is refused" with scenarios {
  with_store(() => {
    (options, name) = each(
      ("", "--count"),
      ("--count 0", "--count"),
      ("--count 501", "--count"),
      ("--count 2 --min-size 0", "--min-size"),
      ("--count 2 --within -1", "--within"),
      ("--count 2 --within 0.0001", "--within"),
    )

    result = run_command("segments s {options}")
    expect result.exit_code == 2 and result.stdout == "" and result.stderr.contains(name)
  })
}

test "segments reports a damaged store" with scenarios {
  with_shop(() => {
    var bytes = read_file_bytes("shop") else panic("the store was made")
    bytes[8192 + 30] ^= 1
    write_file("shop", bytes)
    expect run_command("segments shop --count 2") == refusal("the store is damaged, at page 0")
  })
}

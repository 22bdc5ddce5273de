// The `absorb` command. Its batches are in batches.tests, and its lines in line_rules.tests.
import tasks
import server/scenarios {
  CommandResult, power_loss, read_file_bytes, remove_file, run_command, start_command, write_file,
}
import /src/main { printed, refusal, sums, wide_baskets, wide_store, with_store, with_tool }

// Joining

test "a basket joins a big cluster from as far as the limit, and no farther" with scenarios {
  with_tool(() => {
    expect run_command("create s --columns 2 --size 1M --width 5") == CommandResult {}
    expect run_command("absorb s", input: "0,0\n".repeat(1000) + "3,4\n100,0\n105,0\n")
      == printed("absorbed 1003 baskets, 1003 in all\n")
    expect run_command("show s") == printed("1001,0.003,0.004\n2,102.500,0.000\n")
    expect run_command("absorb s --batch 2", input: "-3,-4\n107,0\n1,1\n")
      == printed("absorbed 3 baskets, 1006 in all\n")
    expect run_command("show s")
      == printed("1002,0.004,0.005\n2,102.500,0.000\n1,-3.000,-4.000\n1,107.000,0.000\n")
  })
}

test "a basket that's one past a limit of billions starts its own cluster" with scenarios {
  with_tool(() => {
    expect run_command("create s --columns 1 --size 1M --width 2000000000") == CommandResult {}
    input = "1,2\n" + "2147483647\n".repeat(3) + "147483646\n"
    expect run_command("absorb s --skip-invalid", input: input) == CommandResult {
      stdout: "absorbed 4 baskets, 4 in all\n",
      stderr: "clusters: skipped line 1: the store has 1 column, and this has 2\n",
    }

    expect run_command("show s") == printed("3,2147483647.000\n1,147483646.000\n")
  })
}

// Messages

// Each number in the output is plain digits, and a noun after one is singular just if it's 1.
fn expect_plain_counts(result: CommandResult) {
  words = (result.stdout + result.stderr).words().list()
  for at, word in words {
    if not word.bytes.any(byte => byte.is_digit()) { continue }
    digits = word.trim_chars(ascii_set(",:"))
    expect digits.bytes.all(byte => byte.is_digit())
    if digits == word and words.get(at + 1) is some(next) and next != "in" {
      expect next.trim_suffix(",").ends_with("s") == (word != "1")
    }
  }
}

test "whatever the counts, absorb's messages have plain digits and the right nouns" with scenarios {
  with_tool(() => {
    (columns, baskets) = (each(1, 2, 1000), each(0, 1, 2, 1000))
    expect run_command("create s --columns {columns} --size 8M").exit_code == 0
    expect_plain_counts(run_command("absorb s", input: "0,".repeat(1000) + "0\n"))

    basket = "0,".repeat(columns - 1) + "0\n"
    result = run_command("absorb s", input: basket.repeat(baskets))
    expect result.exit_code == 0
    expect_plain_counts(result)
  })
}

test "absorb makes no store, and leaves one alone if the input is missing" with scenarios {
  with_store(() => {
    expect run_command("absorb x", input: "1,1\n") == refusal("\"x\": no such file or folder")
    expect run_command("absorb s x") == refusal("\"x\": no such file or folder")
    expect read_file_bytes("x") is none and sums() == ""
  })
}

// Saving

test "an endless input is saved as it comes, and can be shown, killed and resumed" with scenarios {
  with_store(() => {
    process = start_command("absorb s")
    process.type_text("1,1\n1,")
    _ = tasks.sleep(2s)
    expect sums() == "1,1,1,1,1\n"
    expect run_command("absorb s") == refusal("another run is adding baskets to the store")

    process.type_text("2\n")
    _ = tasks.sleep(2s)
    process.signal(:kill)
    expect sums() == "2,2,3,2,5\n"
    expect run_command("absorb s", input: "1,1\n1,2\n1,3\n")
      == printed("absorbed 1 basket, 3 in all\n")
  })
}

test "an input that never pauses for a second is saved as it comes" with scenarios {
  with_store(() => {
    process = start_command("absorb s")
    for sent in 1..=30 {
      process.type_text("0,0\n")
      _ = tasks.sleep(130ms)
      saved = sums().cut(',').0.to_int() else 0
      expect sent - 9 <= saved <= sent
    }

    process.signal(:kill)
  })
}

test "whatever fails, running absorb again gives the same clusters" with scenarios {
  set_time_limit(120s)
  with_tool(() => {
    write_file("in", wide_baskets(70))
    expect run_command(wide_store).exit_code == 0 and run_command("absorb s in").exit_code == 0
    expect not run_command("status s").stdout.contains("rebuilds: 0")
    expected = sums()
    remove_file("s")
    expect run_command(wide_store).exit_code == 0

    simulate(() => { _ = run_command("absorb s in") })
    expect read_file_bytes("s") is some(bytes) and bytes.size <= 120 * 1024
    expect run_command("absorb s in").stdout.ends_with(", 70 in all\n")
    power_loss()
    expect sums() == expected
  })
}

test "after a run has ended and the power is cut, the header's second copy has its baskets"
    with scenarios {
  with_store(() => {
    _ = run_command("absorb s", input: each("1,1\n", "1,1\nx\n"))
    power_loss()
    var bytes = read_file_bytes("s") else panic("the store was made")
    bytes[20] ^= 1
    write_file("s", bytes)
    expect sums() == "1,1,1,1,1\n"
  })
}

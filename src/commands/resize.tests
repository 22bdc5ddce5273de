// The `resize` command. resizing.tests tries it on deeper trees, and stops it at each write.
import tasks
import server/scenarios {
  CommandResult, check_all_or_nothing, check_concurrent, power_loss, read_file_bytes, run_command,
  start_command, write_file,
}
import /src/main { printed, refusal, sums, wide_baskets, with_shop, with_store, with_tool }

// Runs the scene with a store called s, whose second save has left its pages beyond 200K.
fn with_sprawling_store(scene: fn()) {
  with_tool(() => {
    expect run_command("create s --columns 10 --size 1M") == CommandResult {}
    for batch in 1..=2 {
      expect run_command("absorb s --batch {batch}", input: wide_baskets(260)).exit_code == 0
    }

    expect read_file_bytes("s") is some(bytes) and bytes.size > 200 * 1024
    scene()
  })
}

test "a store is made larger and smaller, and its input goes on from where it was" with scenarios {
  with_tool(() => {
    expect run_command("create shop --columns 2 --size 1M --width 3 --spare 10") == CommandResult {}
    expect run_command("resize shop --size 4M") == CommandResult {}
    expect run_command("status shop") == printed("""
      columns: 2
      baskets: 0
      clusters: 0
      width limit: 3.000
      rebuilds: 0
      leaves: 0 of 679
      bytes: 8192 of 4194304
      batch: 1
      lines read: 0

      """)
    expect run_command("absorb shop", input: "1,1\n2,1\n50,0\n")
      == printed("absorbed 3 baskets, 3 in all\n")

    refused = run_command("resize shop --size 32K")
    expect refused.exit_code == 2 and refused.stdout == "" and refused.stderr.contains("64K")
    expect run_command("resize shop --size 500K --spare 50") == CommandResult {}
    expect run_command("absorb shop", input: "1,1\n2,1\n50,0\n51,2\n1,2\n")
      == printed("absorbed 2 baskets, 5 in all\n")
    expect run_command("show shop --sums") == printed("3,4,4,6,6\n2,101,2,5101,4\n")
  })
}

test "resize takes and refuses its options as create does, and gives the same store"
    with scenarios {
  with_tool(() => {
    columns = each(2, 100)
    options = each(
      "--size 64K",
      "--size 65535",
      "--size 64K --spare 90",
      "--size 1000001 --spare 0",
      "--size 16T",
      "--size 17T",
      "--size big",
      "--size 1M --spare 91",
      "--spare 10",
    )

    expect run_command("create s --columns {columns} --size 2M --spare 10") == CommandResult {}
    before = read_file_bytes("s")
    made = run_command("create t --columns {columns} {options}")
    resized = run_command("resize s {options}")
    expect resized == CommandResult { ..made, stderr: made.stderr.replace("create", "resize") }
    expect read_file_bytes("s") == (read_file_bytes("t") else before)
  })
}

test "resize makes no store, and leaves another file alone" with scenarios {
  with_tool(() => {
    write_file("notes", "hello")
    expect run_command("resize x --size 1M") == refusal("\"x\": no such file or folder")
    expect run_command("resize notes --size 1M")
      == refusal("it isn't a store, or its header is damaged")
    expect read_file_bytes("x") is none and read_file_bytes("notes") == "hello".bytes
  })
}

test "a size that the clusters don't fit is refused, with the least that they do" with scenarios {
  with_sprawling_store(() => {
    (bytes, before) = (read_file_bytes("s"), sums())
    expect run_command("resize s --size 104K --spare 0")
      == refusal("the clusters don't fit. With this --spare, they need at least 200K")
    expect run_command("resize s --size 199K --spare 0").exit_code == 1
    expect run_command("resize s --size 1M --spare 90").exit_code == 1
    expect read_file_bytes("s") == bytes

    expect run_command("resize s --size 200K --spare 0") == CommandResult {}
    expect sums() == before
    expect read_file_bytes("s") is some(cut) and cut.size <= 200 * 1024
  })
}

test "a store is made larger or not at all" with scenarios {
  with_shop(() => {
    check_all_or_nothing("resize shop --size 4M", reads: ["status shop", "show shop --sums"])
  })
}

test "whatever fails, a store that's made smaller keeps its clusters and stays within its size"
    with scenarios {
  set_time_limit(120s)
  with_sprawling_store(() => {
    before = sums()
    simulate(() => { _ = run_command("resize s --size 200K --spare 0") })
    status = run_command("status s").stdout
    size = if status.contains(" of 1048576\n") { 1 << 20 } else { 204_800 }
    expect status.contains(" of {size}\n") and sums() == before
    expect read_file_bytes("s") is some(bytes) and bytes.size <= size

    expect run_command("resize s --size 200K --spare 0") == CommandResult {}
    power_loss()
    expect run_command("status s").stdout.contains(" of 204800\n") and sums() == before
  })
}

test "resize is refused while absorb runs, and a stopped absorb resumes after it" with scenarios {
  with_store(() => {
    process = start_command("absorb s --batch 7")
    process.type_text("1,1\n")
    _ = tasks.sleep(2s)
    before = read_file_bytes("s")
    expect run_command("resize s --size 1M")
      == refusal("another run is adding baskets to the store")
    expect read_file_bytes("s") == before

    process.signal(:kill)
    expect run_command("resize s --size 1M") == CommandResult {}
    expect run_command("status s").stdout
      .ends_with("1048576\nbatch: 7, unfinished\nlines read: 1\n")
    expect run_command("absorb s --batch 7", input: "1,1\n1,2\n")
      == printed("absorbed 1 basket, 2 in all\n")
  })
}

test "a resize and another command at once act as if one ran after the other" with scenarios {
  set_time_limit(120s)
  with_sprawling_store(() => {
    write_file("in", "1,1,0,0,0,0,0,0,0,1\n")
    other = each("absorb s in --batch 3", "show s --sums", "resize s --size 300K")
    shrink = "resize s --size 200K --spare 0"
    (first, second) = each((shrink, other), (other, shrink))
    check_concurrent(first, second, reads: ["show s --sums", "status s"], busy: ["another run"])
  })
}

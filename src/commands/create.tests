// The `create` command.
import server/scenarios { CommandResult, check_all_or_nothing, read_file_bytes, run_command }
import /src/main { wide_store, with_tool }

test "a new store is empty" with scenarios {
  with_tool(() => {
    expect run_command("create s --columns 8 --size 1M --width 2.5") == CommandResult {}
    expect run_command("show s") == CommandResult {}
    expect run_command("status s").stdout == """
      columns: 8
      baskets: 0
      clusters: 0
      width limit: 2.500
      rebuilds: 0
      leaves: 0 of 143
      bytes: 8192 of 1048576
      batch: 1
      lines read: 0

      """
  })
}

test "a store that can't be made is refused" with scenarios {
  with_tool(() => {
    (options, message) = each(
      ("--columns 2 --size 10K", "--size has to be at least 64K"),
      ("--columns 2 --size 17T", "--size has to be at most 16T"),
      ("--columns 2 --size big", "--size has to be a size"),
      ("--columns 0 --size 1M", "--columns"),
      ("--columns 2 --size 1M --width -1", "--width"),
      ("--columns 2 --size 1M --spare 91", "--spare"),
    )

    result = run_command("create s {options}")
    expect result.exit_code == 2 and result.stderr.contains(message)
    expect read_file_bytes("s") is none
  })
}

test "a store is made whole or not at all" with scenarios {
  with_tool(() => check_all_or_nothing(wide_store, reads: ["status s"]))
}

// The `label` command. The rules for lines that it shares with `absorb` are in line_rules.tests.
import tasks
import server/scenarios { CommandResult, read_file_bytes, run_command, start_command, write_file }
import /src/main { printed, refusal, with_segments, with_shop, with_tool, too_long, longest_line }

test "each basket's label is printed after its line's number" with scenarios {
  with_segments(() => {
    input = "# milk,beer\n5,0\n4,0\n\n33,6\n33,7\n1,2,3\n900,0\n"
    problem = "line 7: the segments have 2 columns, and this has 3"
    expect run_command("label segments.csv --within 5 --skip-invalid", input: input)
      == CommandResult {
        stdout: "2,1\n3,2\n5,3\n6,0\n8,0\n",
        stderr: "clusters: skipped {problem}\n",
      }

    expect run_command("label segments.csv -", input: input)
      == CommandResult { ..refusal(problem), stdout: "2,1\n3,2\n5,3\n6,3\n" }
  })
}

test "the segments and the baskets may both come from a spreadsheet" with scenarios {
  with_tool(() => {
    write_file(
      "segments.csv",
      "\u{feff}7,2,1.000,10.000,0.000\r\n0,1,0.000,5.000,0.000\r\n3,9,2.000,0.000,0.000",
    )

    problem = "line 4: the segments have 2 columns, and this has 1"
    expect run_command("label segments.csv", input: "\u{feff}5,0\r\n\n \t6 , 0\n4\n1,1\n")
      == CommandResult { ..refusal(problem), stdout: "1,3\n3,7\n" }
  })
}

test "label takes what segments printed, and not its sums, the clusters or the store"
    with scenarios {
  with_shop(() => {
    write_file(
      "segments.csv",
      run_command("segments shop --count 3 --min-size 2 --within 5").stdout,
    )
    expect run_command("label segments.csv --within 5", input: "8,0\n900,0\n0,0\n30,5\n")
      == printed("1,2\n2,0\n3,1\n4,3\n")

    write_file("sums.csv", run_command("segments shop --count 4 --min-size 2 --sums").stdout)
    write_file("clusters.csv", run_command("show shop").stdout)
    (before, wrong) = (read_file_bytes("shop"), each("sums.csv", "clusters.csv", "shop"))
    expect run_command("label {wrong}", input: "1,2,3\n") == refusal(
      "line 1 of the segments isn't a number, size, width and center as `segments` prints them"
    )

    expect read_file_bytes("shop") == before
  })
}

test "an endless input is labeled as it comes" with scenarios {
  with_segments(() => {
    process = start_command("label segments.csv")
    process.type_text("0,0\n3")
    _ = tasks.sleep(100ms)
    expect process.stdout() == "1,2\n"

    process.type_text("0,0\n" + " ".repeat(longest_line + 1))
    expect process.wait_for_exit(1s) == 1
    expect process.stdout() == "1,2\n2,3\n" and process.stderr() == "clusters: {too_long(3)}\n"
  })
}

test "label refuses a wrong option, and reports a missing file" with scenarios {
  with_segments(() => {
    result = run_command("label segments.csv {each("--within -1", "--within x", "--count 2")}")
    expect result.exit_code == 2 and result.stdout == ""
    expect run_command(each("label x", "label segments.csv x"))
      == refusal("\"x\": no such file or folder")
  })
}

// The `show` command.
import random
import server/scenarios { CommandResult, run_command, write_file }
import /src/helpers { scattered }
import /src/main { printed, sums, with_store, with_tool }

fn numbers(output: Str) -> List<List<F64>> {
  output.lines()
    .map(line => line.split(',').map(cell => cell.to_float() else panic("it's a number")))
}

test "the clusters are printed, the largest first" with scenarios {
  with_store(() => {
    write_file("in", "# milk,beer\r\n0,12\r\n2,0\n\n3,-1\n3,0\n")
    expect run_command("absorb s in") == printed("absorbed 4 baskets, 4 in all\n")
    expect run_command("show s") == printed("3,2.667,-0.333\n1,0.000,12.000\n")
    expect sums() == "3,8,-1,22,1\n1,0,12,0,144\n"
  })
}

test "clusters of one size are printed by their centers, with or without --sums" with scenarios {
  with_tool(() => {
    expect run_command("create s --columns 1 --size 1M") == CommandResult {}
    input = each("2\n2\n5\n5\n10\n10\n", "#cents\n10\n10\n5\n5\n2\n2\n")
    expect run_command("absorb s", input: input).exit_code == 0
    expect run_command("show s") == printed("2,2.000\n2,5.000\n2,10.000\n")
    expect sums() == "2,4,8\n2,10,50\n2,20,200\n"
  })
}

// Enough baskets to fill a few leaves, on a grid that's small enough for many clusters to tie.
test "each line of show is about the same cluster as with --sums, and they're in rank order" (
  seed: u64,
) with scenarios {
  var rng = random.new(seed)
  (width, reach) = ([0, 2, 5][rng.below(3)], [3, 12, 200][rng.below(3)])
  baskets = scattered(1 + rng.below(200), reach, u8(rng.below(256)))
  with_tool(() => {
    expect run_command("create s --columns 2 --size 1M --width {width}") == CommandResult {}
    write_file("in", baskets.map(basket => "{basket[0]},{basket[1]}\n").join(""))
    expect run_command("absorb s in").exit_code == 0

    (centers, totals) = (numbers(run_command("show s").stdout), numbers(sums()))
    expect centers.size == totals.size
    for at, total in totals {
      expect centers[at][0] == total[0]
      for column in 1..=2 {
        expect (centers[at][column] - total[column] / total[0]).abs() < 0.00051
      }
    }

    expect totals
      .map(row => [-row[0], row[1] / row[0], row[2] / row[0], row[3], row[4]])
      .is_sorted()
  })
}

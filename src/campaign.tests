import system { FakeDisk }

with Fs, Disk, FileInfo, FileControl = FakeDisk.new()

fn of_text(text: Str) -> Campaign {
  io.save("segments", text)
  read("segments")
}

test "lines may be deleted or reordered, and may end in CRLF" {
  (start, end, last_end) = (each("", "\u{feff}"), each("\n", "\r\n"), each("", "\n", "\r\n"))
  lines = ["7,4,0.500,-0.250,3.000", "0,1,0.000,9.000,9.000", "2,5,0.000,1.000,-2147483648.000"]
  expect of_text(start + lines.join(end) + last_end).segments
    == [Segment { number: 7, center: [-0.25, 3] }, Segment { number: 2, center: [1, -2147483648] }]
}

test "a line of another form is refused" {
  line = each(
    "2,5,21,0,89,0",
    "4,2.500,1.500,0.000",
    "2,5,1.000",
    "",
    "# number,size,width,center",
    "2,5,1.000,1.000,",
    "2,5,1.000, 1.000",
    "2,5,1.000,1.00",
    "2,5,1.000,1.0000",
    "2,5,1.000,.100",
    "2,5,1.000,+1.000",
    "2,5,1.000,1.0e3",
    "2,5,1.000,2147483647.001",
    "2,5,1.000,99999999999999999999.000",
    "2,5,-1.000,1.000",
    "2,,1.000,1.000",
    "-2,5,1.000,1.000",
    "+2,5,1.000,1.000",
    "0,5,1,1",
  )

  expect of_text("1,1,0.000,0.000\n{line}\n") fails Flaw.bad_form(2)
}

test "a number can't repeat, columns can't differ, and segment 0 isn't enough" {
  (number, first) = (each(0, 2), "1,1,0.000,0.000\n")
  expect of_text(first + "{number},1,0.000,5.000\n".repeat(2)) fails Flaw.repeated_number(3, _)
  expect of_text(first + "{number},1,0.000,5.000,5.000\n") fails Flaw.different_columns(2)
  expect of_text(each("", "0,1,0.000,5.000\n")) fails Flaw.no_segment
}

test "a tie goes to the lowest number, wherever its line is, and never to segment 0" {
  lines: List<Str> = ["10,1,0.000,2.300\n", "0,1,0.000,5.000\n", "9,1,0.000,7.700\n"]
  campaign = of_text(each(lines, lines.reversed()).join(""))
  expect campaign.label([5], none) == 9 and campaign.label([4], none) == 10
}

test "a distance that equals the limit is within it, and the least bit more isn't" {
  campaign = of_text("1,1,0.000,-2147483648.000,0.000\n")
  expect campaign.label([-2147483645, 4], 5) == 1 and campaign.label([-2147483645, 4], 4.999) == 0
  expect campaign.label([2147483647, 0], 4_294_967_295) == 1
  expect campaign.label([2147483647, 1], 4_294_967_295) == 0
}

// The centers are in halves, and few enough that ties are common.
test "a basket's label is the first by distance and then number" (
  first: [u8; 2],
  others: List<[u8; 2]>,
  basket: [u8; 2],
  halves: u8?,
) {
  var listed = List<Segment>(), ranked = List<(Int, Int)>()
  (x, y) = (Int(basket[0] % 4), Int(basket[1] % 4))
  for at, drawn in ([first] + others).first_items(10) {
    (a, b, number) = (Int(drawn[0] % 8), Int(drawn[1] % 8), 1 + (at + 3) * 7 % 10)
    listed.push(Segment { number, center: [Mean.units(500 * a), Mean.units(500 * b)] })
    ranked.push(((a - 2 * x).pow(2) + (b - 2 * y).pow(2), number))
  }

  (distance, nearest) = ranked.sorted()[0]
  limit = halves.map(drawn => Int(drawn % 6))
  expected = if limit is some(most) and distance > most * most { 0 } else { nearest }
  within = limit.map(most => Width.units(500 * most))
  expect Campaign(listed).label([Amount(x), Amount(y)], within) == expected
}

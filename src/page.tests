import ./helpers { copies }
import ./summary { Amount, max_count }

const link = Link { page: 7, checksum: 9 }

// One column, and four entries in a page.
fn small_layout() -> Layout {
  layout.plan_with_pages(12_000, 1, 0, 168) else panic("the allowance is enough")
}

fn expect_round_trip(node: Node) {
  expect decode(encode(node, small_layout()), small_layout(), link) == node
}

test "a branch reads back" (children: [(Count, Amount, Link); 4]) {
  entries =
    children.map(((count, amount, child)) => { Entry.of_page(copies(count, [amount]), child) })

  expect_round_trip(Node { level: 1, entries, saved: link })
}

test "the largest cluster reads back" {
  summary = copies(max_count, [each(-2147483648, -1, 2147483647)])
  expect_round_trip(Node { level: 0, entries: [Entry.of_cluster(summary)], saved: link })
}

test "a page's bytes are as documented" {
  page = encode(Node { level: 0, entries: [Entry.of_cluster(copies(2, [-3]))] }, small_layout())
  expect page[..8] == [0, 0, 0, 0, 1, 0, 0, 0]
  expect page[8..24] == [2, 0, 0, 0, 0, 0, 0, 0, 0, 0, 0, 0, 0, 0, 0, 0]
  expect page[24..34] == [250, 255, 255, 255, 255, 255, 255, 255, 255, 255]
  expect page[34] == 18 and page[35..].all(byte => byte == 0)
}

test "a changed page is refused or read, and never panics" (at: u8, byte: u8) {
  var page = encode(Node { level: 0, entries: [Entry.of_cluster(copies(2, [-3]))] }, small_layout())
  page[Int(at) % page.size] = byte
  if decode(page, small_layout(), link) is some(node) { expect node.entries.size == 1 }
}

test "a page of zeros is no node" {
  expect decode(List.filled(168, u8(0)), small_layout(), link) is none
}

test "totals that no baskets could have are no node" {
  column =
    each(Column { sum: (1 << 32) + 1, squares: 0 }, Column { sum: 0, squares: (1 << 63) + 1 })
  page =
    encode(Node { level: 0, entries: [Entry.of_cluster(Summary(2, [column]))] }, small_layout())
  expect decode(page, small_layout(), link) is none
}

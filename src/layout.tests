import ./header
import ./helpers { megabyte_layout }

test "a megabyte of eight columns" {
  layout = megabyte_layout(8)
  expect (layout.page_bytes, layout.page_count(), layout.capacity()) == (4096, 254, 19)
  expect (layout.max_leaves, layout.leaves_for_baskets()) == (153, 143)
  expect (layout.max_tree_pages(), layout.max_step_pages()) == (180, 13)
}

test "the worst tree and one more step fit in the allowance" (
  allowance: Allowance,
  columns: Columns,
  spare: SparePercent,
) {
  layout = plan(allowance, columns, spare)
  expect (layout is not none) == (allowance >= least_allowance(columns, spare))
  if layout is some(planned) {
    expect planned.offset(planned.max_tree_pages() + planned.max_step_pages()) <= allowance
    expect planned.capacity() >= 16
    expect 2 <= planned.leaves_for_baskets() < planned.max_leaves
  }
}

test "the limits can be planned" {
  expect plan(1 << 44, each(1, 65_535), each(0, 90)) is not none
  expect plan(0, 1, 0) is none
}

test "a header is refused if a store couldn't work in its layout" {
  planned = megabyte_layout(8, spare: 0)
  unsound = each(
    Layout { ..planned, max_leaves: planned.max_leaves + 1 },
    Layout { ..planned, max_leaves: 2 },
    Layout { ..planned, columns: 42 },
  )

  expect header.decode(header.encode(header.Header { layout: unsound, width: 0 })) is none
}

test "a resized layout is the one that a new store would have" (
  before: Allowance,
  after: Allowance,
  columns: Columns,
  spares: [SparePercent; 2],
) {
  layout = plan(max(before, least_allowance(columns, spares[0])), columns, spares[0])
    else panic("the least allowance is enough")
  expect layout.resized(after, spares[1]) == plan(after, columns, spares[1])
}

test "a layout holds trees up to its leaves, its pages and its height" {
  layout = megabyte_layout(8)
  most = Extent { leaves: 153, pages: 180, level: 3 }
  expect layout.can_hold(most)
  expect not layout.can_hold(
    each(Extent { ..most, leaves: 154 }, Extent { ..most, pages: 181 }, Extent { ..most, level: 4 })
  )
}

test "the least allowance for some trees holds them, and a byte less doesn't" (
  leaves: u16,
  pages: u16,
  level: u8,
  spare: SparePercent,
) {
  layout = megabyte_layout(8)
  extent = Extent { leaves, pages, level: 1 + level % 6 }
  least = layout.least_to_hold(extent, spare)
  expect layout.resized(least, spare)?.can_hold(extent) == true
  expect layout.resized(least - 1, spare)?.can_hold(extent) != true
}

test "some trees need more than the largest allowance" {
  layout = megabyte_layout(8)
  expect layout.least_to_hold(Extent { leaves: 1 << 30, pages: 1 << 30, level: 1 }, 90) > 1 << 44
}

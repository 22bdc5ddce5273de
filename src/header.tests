import ./helpers { megabyte_layout }

test "a header reads back" (width: Width, baskets: Size, progress: Progress, tree: Link?) {
  header = Header { layout: megabyte_layout(3), width, baskets, progress, tree }
  expect decode(encode(header)) == header
}

test "a header with any bit changed is refused, or is the same header" {
  header = Header {
    layout: megabyte_layout(3),
    width: 2.5,
    baskets: 9,
    tree: Link { page: 1, checksum: 2 },
  }

  for bit in 0..8 * 128 {
    var block = encode(header)
    is_padding = bit / 8 >= body_at + bytes.encode(header).size
    block[bit / 8] ^= u8(1 << (bit % 8))
    expect decode(block) == if is_padding { header } else { none }
  }
}

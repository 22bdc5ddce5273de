import system { FakeDisk }
import ./helpers { megabyte_layout, scattered, tiny_layout }
import ./store { create, expect_sound, open_to_read, open_to_write, resume, saved_clusters }

with Fs, Disk, FileInfo, FileControl = FakeDisk.new()

test "a header reads back" (width: Width, baskets: Size, progress: Progress, tree: Link?) {
  header = Header { layout: megabyte_layout(3), width, baskets, progress, tree }
  expect decode(encode(header)) == header
}

test "a header with any bit changed is refused, or is the same header" {
  header = Header {
    layout: megabyte_layout(3),
    width: 2.5,
    baskets: 9,
    tree: Link { page: 1, checksum: 2 },
  }

  for bit in 0..8 * 128 {
    var block = encode(header)
    is_padding = bit / 8 >= body_at + bytes.encode(header).size
    block[bit / 8] ^= u8(1 << (bit % 8))
    expect decode(block) == if is_padding { header } else { none }
  }
}

test "either copy of the header is enough, and a writer repairs the other" {
  create("store", tiny_layout(200), 20)
  resume(scattered(50, 100))
  (whole, clusters) = (Fs.files["store"], saved_clusters())
  at = each(0, block_bytes) + each(0, 8, 12, 20)
  Fs.files["store"][at] ^= 1
  expect saved_clusters() == clusters
  _ = open_to_write("store")
  expect Fs.files["store"][..first_page_at] == whole[..first_page_at]
}

test "a power cut while a writer repairs a header loses nothing" {
  baskets = scattered(50, 100)
  create("store", tiny_layout(200), 20)
  resume(baskets)
  at = each(0, block_bytes) + 20
  Fs.files["store"][at] ^= 1
  Fs.garbles_torn_writes = true
  (changes, seed) = (each(0..7), each(0..8))
  Disk.power_loss_after = changes
  resume(baskets) catch io.Error(_) {}
  Disk.restart(seed)
  expect open_to_read("store").progress.lines == 50
  expect_sound(baskets)
}

// Feeds lines of input to a store, starting after those that it already has.
//
// A store remembers how much it has read of one input, its current batch. Giving it that batch
// again resumes it, and a higher number begins another. So any command is safe to repeat.
import crc
import io
import tasks
import ./header { Progress }
import ./lines { Cursor, Rules, Stop }
import ./store { Store }

// About how long a basket can wait to be saved.
const save_interval = 1s

pub data Options { batch: Size, abandons: Bool = false, skips_invalid: Bool = false }

// Why none of an input is absorbed.
pub type Refusal = old_batch(current: Size) | unfinished_batch(Progress) | different_input(Progress)

pub Refusal is Shown {
  fn text(self) -> LogLine {
    match self {
      :old_batch(current) => "the store has moved on to batch {current}"
      :unfinished_batch(so_far) =>
        "batch {so_far.batch} is unfinished. Resume it, or pass --abandon{warning(so_far)}"
      :different_input(so_far) => "this isn't the input of batch {so_far.batch}. For a new input, pass a higher --batch{warning(so_far)}"
    }
  }
}

// This follows any advice to begin a new batch, which would read its input from the start.
fn warning(so_far: Progress) -> LogLine {
  if so_far.lines == 0 { return "" }
  noun: LogLine = if so_far.lines == 1 { "line" } else { "lines" }
  ". The baskets in the {so_far.lines} {noun} read so far are already in the store, and will be counted twice if given again in another batch"
}

// Where to begin reading, given where the store has got to.
fn starting_point(progress: Progress, options: Options) -> Progress {
  batch = options.batch
  if batch == progress.batch { return progress }
  if batch < progress.batch { fail Refusal.old_batch(progress.batch) }
  if not progress.is_finished and not options.abandons { fail Refusal.unfinished_batch(progress) }

  Progress { batch }
}

pub fn absorb(edit store: Store, edit input: io.Reader, options: Options) {
  // When a run says how far it got, all that it wrote is on the disk.
  claim if succeeds or fails Refusal(_) or fails Stop(_) {
    after io.File.write_at(_, _, _) returned _ { io.File.sync returned _ }
  }

  start = starting_point(store.progress, options)
  skip_what_was_read(edit input, start)

  // From here on, the batch is on record as unfinished, however soon the run is stopped.
  store.advance(Progress { ..start, is_finished: false })
  store.save()

  // All the lines before any trouble are saved.
  absorb_lines(edit store, edit input, options.skips_invalid) catch Stop(reason) {
    store.save_and_settle()
    fail reason
  }

  store.advance(Progress { ..store.progress, is_finished: true })
  store.save_and_settle()
}

// The input has to begin with the very bytes that were read before.
fn skip_what_was_read(edit input: io.Reader, progress: Progress) {
  var left: Int = progress.bytes, checksum: u64 = 0
  while left > 0 {
    size = min(left, lines.fill(edit input, 1))
    if size == 0 { break }
    checksum = crc.crc64(checksum, input.buffered()[..size])
    input.skip(size)
    left -= size
  }

  if left > 0 or checksum != progress.checksum { fail Refusal.different_input(progress) }
}

fn absorb_lines(edit store: Store, edit input: io.Reader, skips_invalid: Bool) {
  rules = Rules { columns: store.pager.layout.columns, source: :store, skips_invalid }
  var cursor = Cursor(rules, store.progress.lines), save_at = Clock.monotonic() + save_interval

  // This runs ahead of the store's progress inside a line that's too long. The store only moves on
  // by whole lines, so that the rest of one is never taken for another.
  var seen = copy store.progress
  loop {
    while cursor.next(edit input, bytes => seen = past(seen, bytes)) is some(line) {
      seen.lines = line.number
      if line.basket is some(amounts) { store.absorb(amounts, seen) } else { store.advance(seen) }
    }

    if not arrives_before(save_at, edit input) {
      store.save()
      save_at = Clock.monotonic() + save_interval
    }

    if not cursor.wait_for_more(edit input) { break }
  }
}

fn past(progress: Progress, bytes: [u8]) -> Progress {
  checksum = crc.crc64(progress.checksum, bytes)
  Progress { ..progress, bytes: progress.bytes + bytes.size, checksum }
}

// Whether more of the input, or its end, comes before the deadline. If the read fails for another
// reason, it fails again in `Cursor.wait_for_more`.
fn arrives_before(deadline: MonotonicTime, edit input: io.Reader) -> Bool {
  now = Clock.monotonic()
  if now >= deadline { return false }

  wanted = input.buffered().size + 1
  _ = tasks.limit_waits(deadline - now, () => input.fill(wanted)) catch _ { return false }
  true
}

// Only one run adds to a store at a time. Others can read it meanwhile, as its input may never end.
//
// A reader only has to keep the header from changing, since no page of the latest save is ever
// overwritten. These locks are on bytes of the file, and end when it's closed.
import io
import system
import tasks

const writer_byte = 0
const header_byte = 1

pub type InUse {}

pub InUse is Shown {
  fn text(self) -> LogLine { "another run is adding baskets to the store" }
}

pub fn become_writer(file: io.File) {
  if not try_lock(file, writer_byte, :exclusive) { fail InUse {} }
}

// Waits until the header's lock can be set this way.
pub fn set_header_lock(file: io.File, mode: system.Lock) {
  while not try_lock(file, header_byte, mode) {
    if tasks.sleep(1ms) is not :woke { fail file.error(:canceled) }
  }
}

fn try_lock(file: io.File, byte: Size, mode: system.Lock) -> Bool {
  match Disk.lock(file.handle, byte, 1, mode) {
    :done => true
    :failed(:busy) => false
    :failed(reason) => fail file.error(reason)
  }
}

// Only one run writes to a store at a time, whether it's absorbing or resizing. Others can read the
// store meanwhile, as an input may never end.
//
// A reader only has to keep the header from changing, since no page of the latest save is ever
// overwritten or cut off. These locks are on bytes of the file, and end when it's closed.
import io
import system
import tasks

const writer_byte = 0
const header_byte = 1
const gate_byte = 2

// The message is the same if the other run is a resize, since the lock doesn't say which it is.
pub type InUse {}

pub InUse is Shown {
  fn text(self) -> LogLine { "another run is adding baskets to the store" }
}

pub fn become_writer(file: io.File) {
  if not try_lock(file, writer_byte, :exclusive) { fail InUse {} }
}

// Whoever is waiting for the header holds the gate. So a writer only waits for the readers that
// came before it, however many more keep coming.
pub fn lock_header(file: io.File, mode: system.Lock) {
  set_lock(file, gate_byte, mode)
  set_lock(file, header_byte, mode)
  set_lock(file, gate_byte, :unlock)
}

pub fn unlock_header(file: io.File) { set_lock(file, header_byte, :unlock) }

// Waits until the byte's lock can be set this way.
fn set_lock(file: io.File, byte: Size, mode: system.Lock) {
  while not try_lock(file, byte, mode) {
    if tasks.sleep(1ms) is not :woke { fail file.error(:canceled) }
  }
}

fn try_lock(file: io.File, byte: Size, mode: system.Lock) -> Bool {
  match Disk.lock(file.handle, byte, 1, mode) {
    :done => true
    :failed(:busy) => false
    :failed(reason) => fail file.error(reason)
  }
}

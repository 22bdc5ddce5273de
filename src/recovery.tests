// A store that's stopped by a kill, a power cut or a disk error opens again, and loses nothing.
import io
import system { FakeDisk }
import ./helpers { scattered, tiny_layout }
import ./store { create, expect_sound, open_to_read, resume, saved_clusters, undisturbed_run }

with Fs, Disk, FileInfo, FileControl = FakeDisk.new()

pub type Fault = kill | power_cut | garbling_power_cut | failed_change

// Does the work, with a fault after that many changes to the disk. Returns false if it finished
// first.
pub fn is_interrupted<E>(fault: Fault, changes: Int, work: fn() fails E | io.Error) -> Bool {
  Fs.garbles_torn_writes = fault is :garbling_power_cut
  if fault is :kill | :failed_change {
    Fs.failing_changes = [changes]
  } else {
    Disk.power_loss_after = changes
  }

  var has_failed = false
  work() catch io.Error(_) { has_failed = true }
  Fs.failing_changes = []
  match fault {
    :kill => Disk.kill_process()
    :failed_change => Disk.drop_cache()
    :power_cut | :garbling_power_cut => Disk.restart(changes)
  }

  has_failed
}

test "a run that's stopped at any write resumes to the very same clusters" {
  set_time_limit(120s)
  (baskets, expected) = undisturbed_run()
  fault = each(Fault.all)
  var changes = 0, rebuilds_interrupted = 0
  loop {
    io.remove("store")
    create("store", tiny_layout(26), 0)
    if not is_interrupted(fault, changes, () => resume(baskets)) { break }

    expect_sound(baskets)
    if open_to_read("store").is_rebuilding() { rebuilds_interrupted += 1 }
    resume(baskets)
    expect saved_clusters() == expected
    changes += 1
  }

  expect saved_clusters() == expected and rebuilds_interrupted > 10
}

test "so does one that's stopped again and again" (faults: List<(Fault, u8)>) {
  (baskets, expected) = undisturbed_run()
  create("store", tiny_layout(26), 0)
  var lines = 0
  for (fault, changes) in faults {
    if not is_interrupted(fault, changes % 40, () => resume(baskets)) { lines = baskets.size }
    expect_sound(baskets)
    expect open_to_read("store").progress.lines >= lines  // A finished run is never undone.
  }

  resume(baskets)
  expect saved_clusters() == expected
}

test "a store whose making was cut short keeps what's then absorbed, through a power cut" {
  baskets = scattered(5, 100)
  Fs.failing_changes = [each(0..8)]
  create("store", tiny_layout(26), 0) catch io.Error(_) {}
  Fs.failing_changes = []
  Disk.kill_process()

  create("store", tiny_layout(26), 0) catch io.Error { reason: :exists, .. } {}
  resume(baskets)
  Disk.restart(each(0..8))
  expect open_to_read("store").baskets == 5
}

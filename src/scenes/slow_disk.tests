// A simulated disk that takes time, and counts its reads.
import sim
import system

// The milliseconds that each read takes, each write, and each sync of a file.
pub data SlowDisk { read_ms: Int = 0, write_ms: Int = 0, sync_ms: Int = 0 }

// Counts the reads that have begun, on any such disk.
pub shared port Reads = Counter { add, count }
pub data Counter { total: Int = 0 }

fn Counter.add(edit self) { @total += 1 }

fn Counter.count(self) -> Int { @total }

fn SlowDisk.sync_time(self, file: system.OpenFile) -> Duration {
  if Disk.stat_file(file) is :ok(stat) and stat.kind is :file { 1ms * @sync_ms } else { 0s }
}

pub SlowDisk is Disk {
  fn read_at_yielding(
    self,
    file: system.OpenFile,
    at: Int,
    edit into: [u8],
  ) -> Disk.read_at_yielding {
    Reads.add()
    _ = Timer.sleep(1ms * @read_ms)
    Disk.read_at_yielding(file, at, edit into)
  }

  fn read_at(self, file: system.OpenFile, at: Int, edit into: [u8]) -> Disk.read_at {
    Reads.add()
    Sim.block_core(@read_ms)
    Disk.read_at(file, at, edit into)
  }

  fn write_at(self, file: system.OpenFile, at: Int, data: [u8]) -> Disk.write_at {
    Sim.block_core(@write_ms)
    Disk.write_at(file, at, data)
  }

  fn sync(self, file: system.OpenFile, whole: Bool) -> Disk.sync {
    if @sync_ms > 0 { sim.block_core(@sync_time(file)) }
    Disk.sync(file, whole)
  }

  fn sync_yielding(self, file: system.OpenFile, whole: Bool) -> Disk.sync_yielding {
    if @sync_ms > 0 { _ = Timer.sleep(@sync_time(file)) }
    Disk.sync_yielding(file, whole)
  }

  forward open,
    open_like,
    open_to_change,
    open_above,
    save_target,
    draft,
    draft_in_turn,
    draft_like,
    create_to_replace,
    publish,
    copy_range,
    resize,
    reserve,
    truncate_and_reopen,
    size,
    stat_file,
    lock,
    is_locked,
    sync_parent,
    unlink,
    keep_open,
    free_space,
    close,
    real_path
}

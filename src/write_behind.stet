// Sends a file to the disk while it's still being written. The system would otherwise keep it in
// memory until the final sync, and the workers and the disk would take turns to be idle.
//
// This only saves time. The caller still has to sync the finished file.
import io
import tasks
import ./stopping { Stopped }

pub type BatchBytes = Int where it >= 1

// `unsent` counts the bytes written since the latest sync began.
pub port type Counter {
  batch: BatchBytes,
  unsent: Size = 0,
  is_closed: Bool = false,
  changed: tasks.Notify,
}

pub locked port Backlog = Counter

type Order = sync | finish

pub fn Counter.new(batch: BatchBytes) -> Counter { Counter { batch, changed: tasks.Notify.new() } }

pub fn note_write(bytes: Size) { Backlog.add(bytes) }

// Says that there will be no more writes.
pub fn close() { Backlog.close() }

// Syncs the file whenever a batch is waiting, until `close` is called. Writers never wait for this.
pub fn keep_syncing(file: io.File) {
  loop {
    :ok(order) = Backlog.notifier().wait_for_item(() => Backlog.next_order()) else fail Stopped {}
    match order {
      :sync => file.sync()
      :finish => return
    }
  }
}

internal fn Counter.notifier(self) -> tasks.Notify { @changed }

internal fn Counter.add(edit self, bytes: Size) {
  was_short = @unsent < @batch
  @unsent += bytes
  if was_short and @unsent >= @batch { @changed.wake_all() }
}

internal fn Counter.close(edit self) {
  @is_closed = true
  @changed.wake_all()
}

internal fn Counter.next_order(edit self) -> Order? {
  if @is_closed { return :finish }
  if @unsent < @batch { return none }
  @unsent = 0
  :sync
}

import system { FakeDisk }

with Fs, Disk, FileInfo, FileControl = FakeDisk.new(), Backlog = Counter(10)

test "a sync begins once a batch is waiting, and covers all that's waiting" {
  file = io.create_new("audio", none)
  _ = tasks.all(
    () => keep_syncing(file),
    () => {
      for (bytes, syncs) in [(9, 0), (1, 1), (35, 2), (9, 2)] {
        note_write(bytes)
        _ = tasks.sleep(1s)
        expect Disk.sync_yielding.calls.size == syncs
      }

      close()
    },
  )
}

test "what's waiting at the end is left for the caller's sync" {
  note_write(100)
  close()
  keep_syncing(io.create_new("audio", none))
  expect Disk.sync_yielding never called
}

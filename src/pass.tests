import sim
import system { FakeDisk }
import ./model { Runs, SmallMinimum, drawn }
import ./tally { Minimum }

with Fs, Disk, FileInfo, FileControl = FakeDisk.new()

type SmallBlock = Int where 1 <= it <= 20

fn condense_tape(
  minimum: Minimum,
  block_frames: BlockFrames,
  threads: Threads = 3,
  reported_frames: Size? = none,
) -> Totals {
  size = reported_frames.map(frames => 4 * frames) else Fs.files["tape"].size
  run_job(raw_job(size, minimum, block_frames, threads))
}

fn raw_job(size: Size, minimum: Minimum, block_frames: BlockFrames, threads: Threads = 3) -> Job {
  Job {
    audio: Extent { start: 0, size },
    file_bytes: size,
    rule: Rule(:s16, 2, -60.0, minimum),
    rate: 1000,
    block_frames,
    threads,
    sync_bytes: 12,
  }
}

fn run_job(job: Job) -> Totals {
  outputs = Outputs { audio: io.create_new("audio", none), takes: io.create_new("takes", none) }
  run(job, io.open("tape"), outputs)
}

fn condense(loud: [Bool], minimum: SmallMinimum, block_frames: SmallBlock) -> Totals {
  Fs.files["tape"] = model.recording(loud)
  condense_tape(minimum, block_frames)
}

fn expect_model(loud: [Bool], minimum: SmallMinimum, totals: Totals) {
  kept = model.kept_frames(loud, minimum).size
  expect (totals.kept, totals.removed) == (kept, loud.size - kept)
  expect io.read("audio") == model.condensed(loud, minimum)
  expect io.read_text("takes") == model.take_list(loud, minimum)
}

test "in any order of workers, both files match the model" (
  runs: Runs,
  minimum: SmallMinimum,
  block_frames: SmallBlock,
) {
  loud = model.expand(runs)
  expect_model(loud, minimum, simulate(only: [], () => condense(loud, minimum, block_frames)))
}

test "with no file for the audio, it gives the same list and totals, and writes nothing else" (
  runs: Runs,
  minimum: SmallMinimum,
  block_frames: SmallBlock,
) {
  loud = model.expand(runs)
  Fs.files["tape"] = model.recording(loud)
  job = raw_job(4 * loud.size, minimum, block_frames)
  outputs = Outputs { audio: none, takes: io.create_new("list", none) }
  totals = simulate(only: [], () => run(job, io.open("tape"), outputs))

  list = model.take_list(loud, minimum)
  expect io.read_text("list") == list
  expect Disk.write_at.calls.sum(call => call.args.data.size) == list.size
  expect totals == run_job(job)
}

test "what surrounds the samples isn't audio, and the header's room is left blank" (
  runs: Runs,
  minimum: SmallMinimum,
  block_frames: SmallBlock,
  before: List<u8>,
  after: List<u8>,
  header_bytes: u8,
) {
  loud = model.expand(runs)
  Fs.files["tape"] = before + model.recording(loud) + after
  job = Job {
    ..raw_job(0, minimum, block_frames),
    audio: Extent { start: before.size, size: 4 * loud.size },
    file_bytes: Fs.files["tape"].size,
    header_bytes,
  }

  _ = simulate(only: [], () => run_job(job))
  expect io.read("audio") == List.filled(header_bytes, u8(0)) + model.condensed(loud, minimum)
  expect io.read_text("takes") == model.take_list(loud, minimum)
}

test "a late write of provisional silence never erases music" {
  loud = drawn(each("#....####", "....######", "#....#....#...#....", "#...........##"))
  expect_model(loud, 4, simulate(only: [], () => condense(loud, 4, each(1, 2, 3))))
}

test "a failing disk stops every worker, or leaves the result right" {
  loud = drawn("#.....##..#....#.")
  totals = simulate(() => condense(loud, 4, 2)) catch _ { return }
  expect_model(loud, 4, totals)
}

test "each sample is read once, even in a pause that crosses many blocks" {
  loud = drawn("#.........#............#.")
  _ = condense(loud, 10, 2)
  var times_read = List.filled(4 * loud.size, 0)
  for call in Disk.read_at.calls {
    :ok(size) = call.result else panic("the disk has no faults")
    for edit count in times_read[call.args.at..][..size] { count += 1 }
  }

  expect times_read.all(count => count == 1)
  expect Disk.read_at_yielding never called
}

fn bytes_allocated_for_music(minimum: Minimum) -> Int {
  Fs.files["tape"] = "loud".repeat(100_000).into_bytes()
  for name in ["audio", "takes"] { io.remove("./{name}") }
  sim.bytes_allocated(() => _ = condense_tape(minimum, 10_000))
}

// This also sees memory that's reserved and never touched, which test/memory.py can't.
test "a larger minimum allocates nothing more" {
  usual = bytes_allocated_for_music(10)

  // The test runner's own allocations vary a little, but by less than a block.
  expect bytes_allocated_for_music(each(100_000, 10_000_000)) < usual + 40_000
}

test "a recording that ends early is refused" {
  Disk.read_at.answer_next(:ok(0))
  expect condense(drawn("########"), 4, 2) fails io.Error { reason: :changed, .. }
}

test "whatever size is reported, a pass succeeds only if it has read the whole file" {
  (bytes, reported_frames, block_frames) = (each(0..=16), each(0..=4), each(1, 3))
  Fs.files["tape"] = List.filled(bytes, u8('x'))
  totals = some(
    condense_tape(4, block_frames, 3, reported_frames)
  ) catch io.Error { reason: :changed, .. } {
    none
  }

  expect totals?.kept == if bytes == 4 * reported_frames { some(reported_frames) } else { none }
}

test "a read that fails is reported as it is" {
  Disk.read_at.answer_next(:failed(:denied))
  expect condense(drawn("########"), 4, 2) fails io.Error { reason: :denied, .. }
}

test "a sync that fails while the workers are writing fails the pass" {
  Disk.sync_yielding.answer_next(:failed(:full))
  expect condense(List.filled(200, true), 4, 2) fails io.Error { reason: :full, .. }
}

// A disk on which each read keeps its core busy for 10 ms, and a sync can't be cut short.
data SlowDisk { sync_time: Duration }

SlowDisk is Disk {
  forward open, open_like, open_to_change, open_above, save_target, draft, draft_in_turn, draft_like
  forward create_to_replace, publish, copy_range, read_at_yielding, write_at, sync, resize, reserve
  forward truncate_and_reopen, size, stat_file, lock, is_locked, sync_parent, unlink, keep_open
  forward free_space, close, real_path

  fn read_at(self, file: system.OpenFile, at: Int, edit into: [u8]) -> Disk.read_at {
    sim.block_core(10ms)
    Disk.read_at(file, at, edit into)
  }

  fn sync_yielding(self, file: system.OpenFile, whole: Bool) -> Disk.sync_yielding {
    _ = tasks.uncanceled(forever, () => tasks.sleep(@sync_time))
    Disk.sync_yielding(file, whole)
  }
}

test "a worker that never has to wait still gives the background sync its turns" {
  Fs.files["tape"] = model.recording(List.filled(90, true))
  with Disk = SlowDisk { sync_time: 0s } { _ = condense_tape(4, 1, threads: 1) }

  // Three blocks make a batch, and the last batch may be left for the caller's sync.
  expect 29 <= Disk.sync_yielding.calls.size <= 30
}

test "a cancel stops each worker within a block or two, even during a sync" {
  Fs.files["tape"] = model.recording(List.filled(90, true))
  (threads, sync_time) = (each(1, 3), each(0s, 1m))
  with Disk = SlowDisk { sync_time } {
    (totals, _) = tasks.race(
      () => some(condense_tape(4, 1, threads)) catch _ { none },
      () => tasks.sleep(100ms),
    )

    expect totals is none
  }

  // Each worker has had time for ten blocks before the cancel.
  expect Disk.read_at.calls.size <= threads * (10 + 2)
  if sync_time == 1m { expect Disk.sync_yielding.calls.size == 1 }
}

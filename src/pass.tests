import sim
import system { FakeDisk }
import ./model { Runs, SmallMinimum, drawn }
import ./tally { Minimum }

with Fs, Disk, FileInfo, FileControl = FakeDisk.new()

type SmallBlock = Int where 1 <= it <= 20

fn condense_tape(minimum: Minimum, block_frames: BlockFrames) -> Totals {
  rule = Rule(:s16, 2, -60.0, minimum)
  frames = Fs.files["tape"].size / rule.frame_bytes
  job = Job { frames, rule, rate: 1000, block_frames, threads: 3, sync_bytes: 12 }
  outputs = Outputs { audio: io.create_new("audio", none), takes: io.create_new("takes", none) }
  run(job, io.open("tape"), outputs)
}

fn condense(loud: [Bool], minimum: SmallMinimum, block_frames: SmallBlock) -> Totals {
  Fs.files["tape"] = model.recording(loud)
  condense_tape(minimum, block_frames)
}

fn expect_model(loud: [Bool], minimum: SmallMinimum, totals: Totals) {
  kept = model.kept_frames(loud, minimum).size
  expect (totals.kept, totals.removed) == (kept, loud.size - kept)
  expect io.read("audio") == model.condensed(loud, minimum)
  expect io.read_text("takes") == model.take_list(loud, minimum)
}

test "in any order of workers, both files match the model" (
  runs: Runs,
  minimum: SmallMinimum,
  block_frames: SmallBlock,
) {
  loud = model.expand(runs)
  expect_model(loud, minimum, simulate(only: [], () => condense(loud, minimum, block_frames)))
}

test "a late write of provisional silence never erases music" {
  loud = drawn(each("#....####", "....######", "#....#....#...#....", "#...........##"))
  expect_model(loud, 4, simulate(only: [], () => condense(loud, 4, each(1, 2, 3))))
}

test "a failing disk stops every worker, or leaves the result right" {
  loud = drawn("#.....##..#....#.")
  totals = simulate(() => condense(loud, 4, 2)) catch _ { return }
  expect_model(loud, 4, totals)
}

test "each sample is read once, even in a pause that crosses many blocks" {
  loud = drawn("#.........#............#.")
  _ = condense(loud, 10, 2)
  var times_read = List.filled(4 * loud.size, 0)
  for call in Disk.read_at.calls {
    :ok(size) = call.result else panic("the disk has no faults")
    for edit count in times_read[call.args.at..][..size] { count += 1 }
  }

  expect times_read.all(count => count == 1)
  expect Disk.read_at_yielding never called
}

fn bytes_allocated_for_music(minimum: Minimum) -> Int {
  Fs.files["tape"] = "loud".repeat(100_000).into_bytes()
  for name in ["audio", "takes"] { io.remove("./{name}") }
  sim.bytes_allocated(() => _ = condense_tape(minimum, 10_000))
}

// This also sees memory that's reserved and never touched, which test/memory.py can't.
test "a larger minimum allocates nothing more" {
  usual = bytes_allocated_for_music(10)

  // The test runner's own allocations vary a little, but by less than a block.
  expect bytes_allocated_for_music(each(100_000, 10_000_000)) < usual + 40_000
}

test "a recording that ends early is refused" {
  Disk.read_at.answer_next(:ok(0))
  expect condense(drawn("########"), 4, 2) fails io.Error { reason: :changed, .. }
}

test "a read that fails is reported as it is" {
  Disk.read_at.answer_next(:failed(:denied))
  expect condense(drawn("########"), 4, 2) fails io.Error { reason: :denied, .. }
}

test "a sync that fails while the workers are writing fails the pass" {
  Disk.sync_yielding.answer_next(:failed(:full))
  expect condense(List.filled(200, true), 4, 2) fails io.Error { reason: :full, .. }
}

// The threaded pass. Each worker reads a block, looks back, and writes its part of both outputs.
import cores
import io
import tasks
import ./block { Rule }
import ./board { Board, Ring, Stopped }
import ./take_list { Layout }
import ./tally { Take, Tally, Totals }
import ./timecode { Rate }
import ./write_behind { Backlog, BatchBytes, Counter }

// How far the workers may get ahead of the slowest, in blocks for each worker.
const window_per_thread = 4

pub type BlockFrames = Int where it >= 1
pub type Threads = Int where 1 <= it <= 256  // The runtime starts no more.

pub data Job {
  frames: Size,
  rule: Rule,
  rate: Rate,
  block_frames: BlockFrames,
  threads: Threads,
  sync_bytes: BatchBytes,
}

// Two empty files, for the condensed samples and the take list.
pub data Outputs { audio: io.File, takes: io.File }

type Pass { job: Job, layout: Layout, input: read io.File, outputs: read Outputs }

pub fn run(job: Job, input: io.File, outputs: Outputs) -> Totals {
  pass = Pass { job, layout: Layout(job.frames, job.rate), input, outputs }
  blocks = job.frames.ceil_div(job.block_frames)
  with Board = Ring(blocks, window_per_thread * job.threads), Backlog = Counter(job.sync_bytes) {
    _ = tasks.all(() => pass.run_workers(), () => write_behind.keep_syncing(outputs.audio))
    totals = board.final_tally().finish(job.rule.minimum)
    if totals.kept + totals.removed != job.frames { panic("every frame is kept or removed") }
    pass.finish(totals)
    totals
  }
}

fn Pass.run_workers(self) {
  cores.each(@job.threads, _ => @work())
  write_behind.close()
}

fn Pass.work(self) {
  var buffer = List<u8>()
  while board.claim_block() is some(index) {
    start = index * @job.block_frames
    size = min(@job.block_frames, @job.frames - start) * @job.rule.frame_bytes
    buffer.grow_to(size, 0)
    edit samples = buffer[..size]
    read_fully(@input, start * @job.rule.frame_bytes, edit samples)
    @condense_block(index, edit samples)
    board.finish_block(index)

    // A worker may get through many blocks without a wait. This lets signals and syncs have a turn.
    if not tasks.yield_now() { fail Stopped {} }
  }
}

// A worker has nothing else to do meanwhile, so it reads on its own thread. `File.read_at` would
// hand whatever isn't cached to helper threads, which have buffers of their own.
fn read_fully(input: io.File, at: Size, edit into: [u8]) {
  match Disk.read_at(input.handle, at, edit into) {
    :ok(size) => if size < into.size { fail input.error(:changed) }
    :failed(reason) => fail input.error(reason)
  }
}

fn Pass.condense_block(self, index: Size, edit samples: [u8]) {
  rule = @job.rule
  scan = rule.scan(samples)
  summary = scan.summary(rule.minimum)
  before = board.look_back(index, summary, rule.minimum)
  placement = scan.place(before, rule.minimum)
  @write_takes(placement.ended_takes)

  size = rule.pack(edit samples, placement.spans)
  if size == 0 { return }
  @wait_for_cut_silences(before.after(summary, rule.minimum))
  @outputs.audio.write_at(placement.at * rule.frame_bytes, samples[..size])
  write_behind.note_write(size)
}

// This block may write over silence that was written provisionally and then cut. If that write came
// late, it would erase music. All such silence precedes the latest take, so only the blocks before
// that take's first have to finish. The blocks of one take are written in any order.
fn Pass.wait_for_cut_silences(self, through_block: Tally) {
  latest = through_block.last_take() else return
  board.wait_for_writes_before(latest.source_start / @job.block_frames)
}

// The takes have to be consecutive.
fn Pass.write_takes(self, takes: [Take]) {
  first = takes.first() else return
  @outputs.takes.write_at(@layout.offset(first.index), @layout.lines(takes))
}

fn Pass.finish(self, totals: Totals) {
  @outputs.takes.write_at(0, @layout.header())
  if totals.last_take is some(last) { @write_takes([last]) }

  // Drop any provisional silence that nothing has written over.
  @outputs.audio.resize(totals.kept * @job.rule.frame_bytes)
}

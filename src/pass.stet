// The threaded pass. Each worker reads a block, looks back, and writes its part of both outputs.
import cores
import io
import tasks
import ./block { Rule, are_ended_takes, scan_fits_tape, uncut_frames }
import ./board { Board, Ring }
import ./recording { Extent }
import ./stopping
import ./take_list { Layout }
import ./tally { Take, Tally, Totals }
import ./tape { Blocks }
import ./timecode { Rate }
import ./write_behind { Backlog, BatchBytes, Counter }

// How far the workers may get ahead of the slowest, in blocks for each worker.
const window_per_thread = 4

pub type BlockFrames = Int where it >= 1
pub type Threads = Int where 1 <= it <= 256  // The runtime starts no more.

pub data Job {
  audio: Extent,           // Where the samples lie in the recording.
  file_bytes: Size,        // The size of the whole recording.
  header_bytes: Size = 0,  // The room to leave at the start of the condensed file.
  rule: Rule,
  rate: Rate,
  block_frames: BlockFrames,
  threads: Threads,
  sync_bytes: BatchBytes,
} where audio.size % rule.frame_bytes == 0, audio.start + audio.size <= file_bytes

pub fn Job.frames(self) -> Size {
  claim result * @rule.frame_bytes == @audio.size

  @audio.size / @rule.frame_bytes
}

pub fn Job.layout(self) -> Layout { Layout(@frames(), @rate) }

// Empty files for the take list and, if they're wanted, the condensed samples.
pub data Outputs { audio: io.File?, takes: io.File }

type Pass { job: Job, layout: Layout, input: read io.File, outputs: read Outputs }

pub fn run(job: Job, input: io.File, outputs: Outputs) -> Totals {
  // The board has just the recording's blocks, and its size depends only on the threads.
  claim before Ring.new(count, window) {
    (count - 1) * job.block_frames < job.frames() <= count * job.block_frames
      and window <= 4 * job.threads
  }

  // The totals are those of the board's last tally, and they're saved once the workers are done.
  claim before board.final_tally() { Pass.run_workers returned _ }
  claim before Pass.finish(_, saved) {
    last board.final_tally returned whole and saved == whole.finish(job.rule.minimum)
  }

  claim if succeeds { Pass.finish(totals: result) returned _ }

  // Only the workers read samples or write audio.
  claim never uses files except [Pass.work, io.File.sync, check_ends_at, Pass.finish]
  claim before check_ends_at(_, end) { end == job.file_bytes }

  pass = Pass { job, layout: job.layout(), input, outputs }
  blocks = job.frames().ceil_div(job.block_frames)
  with Board = Ring(blocks, window_per_thread * job.threads), Backlog = Counter(job.sync_bytes) {
    _ = tasks.all(
      () => pass.run_workers(),
      () => {
        if outputs.audio is some(audio) { write_behind.keep_syncing(audio) }
      },
    )

    check_ends_at(input, job.file_bytes)
    totals = board.final_tally().finish(job.rule.minimum)
    if totals.kept + totals.removed != job.frames() { panic("every frame is kept or removed") }
    pass.finish(totals)
    totals
  }
}

fn Pass.run_workers(self) {
  cores.each(@job.threads, _ => @work())
  write_behind.close()
}

fn Pass.work(self) {
  spec block_bytes = @job.block_frames * @job.rule.frame_bytes
  spec samples_end = @job.audio.start + @job.audio.size

  // It reads each block that it claims, once, and nothing else.
  claim never uses files except [read_fully, Pass.condense_block]
  claim before read_fully(file, at, into) {
    read_fully.calls.size < board.claim_block.calls.size
      and file.name == @input.name
      and last board.claim_block returned some(index)
      and at == @job.audio.start + index * block_bytes
      and at + into.size == min(at + block_bytes, samples_end)
  }

  claim before Pass.condense_block(_, index, samples) {
    last read_fully(_, at, filled) returned _
      and at == @job.audio.start + index * block_bytes
      and filled == samples
  }

  // A block is reported as written only once it is, and none that's claimed is left out.
  claim before board.finish_block(index) {
    last Pass.condense_block(_, done) returned _ and done == index
  }

  claim if succeeds {
    board.finish_block.calls.size == board.claim_block.calls.size - 1
      and last board.claim_block returned none
  }

  frames = @job.frames()
  var buffer = List<u8>()
  while board.claim_block() is some(index) {
    // A worker holds one block at most, whatever the minimum.
    invariant buffer.size <= block_bytes

    start = index * @job.block_frames
    size = min(@job.block_frames, frames - start) * @job.rule.frame_bytes
    buffer.grow_to(size, 0)
    edit samples = buffer[..size]
    read_fully(@input, @job.audio.start + start * @job.rule.frame_bytes, edit samples)
    @condense_block(index, edit samples)
    board.finish_block(index)
    stopping.checkpoint()
  }
}

// A worker has nothing else to do meanwhile, so it reads on its own thread. `File.read_at` would
// hand whatever isn't cached to helper threads, which have buffers of their own.
fn read_fully(input: io.File, at: Size, edit into: [u8]) {
  claim Disk.read_at.calls.size <= 1
  claim never uses files except [Disk.read_at]
  claim if succeeds {
    last Disk.read_at(_, offset, filled) returned :ok(size)
      and offset == at
      and size == into.size
      and filled == into
  }

  match Disk.read_at(input.handle, at, edit into) {
    :ok(size) => if size < into.size { fail input.error(:changed) }
    :failed(reason) => fail input.error(reason)
  }
}

// A file that's made as it's read may hold more than its size says.
fn check_ends_at(input: io.File, end: Size) {
  claim never uses files except [Disk.read_at]
  claim before Disk.read_at(_, at, _) { at == end }

  var beyond: [u8; 1] = [0]
  match Disk.read_at(input.handle, end, edit beyond) {
    :ok(size) => if size > 0 { fail input.error(:changed) }
    :failed(reason) => fail input.error(reason)
  }
}

fn Pass.condense_block(self, index: Size, edit samples: [u8]) {
  // It writes nothing until it has looked back, so the claims below cover all that it writes.
  claim never uses files except [Pass.write_audio, Pass.write_takes]
  claim before Pass.write_audio(_, _, _, _) { board.look_back returned _ }
  claim before Pass.write_takes(_, _) { board.look_back returned _ }

  // With no file for the audio, it writes none.
  claim before Pass.write_audio(_, file, _, _) { file.name == @outputs.audio?.name }

  // The summary that it publishes is true of the block.
  claim before board.look_back(block, summary, minimum) {
    block == index and minimum == @job.rule.minimum and every blocks: Blocks {
      if @job.rule.hears(old samples, blocks, index) {
        blocks.have_summary(index, index + 1, summary)
      }
    }
  }

  // It writes its uncut frames at their place, once the blocks that could erase them are written.
  claim before Pass.write_audio(_, _, at, bytes) {
    every blocks: Blocks {
      if @is_working_on(blocks, index, old samples) {
        at == blocks.position(index, blocks.start(index))
          and bytes == @audio_of(blocks, index, old samples)
          and has_waited_for(blocks.awaited_by(index))
      }
    }
  }

  claim before Pass.write_takes(_, takes) {
    every blocks: Blocks {
      if @is_working_on(blocks, index, old samples) {
        are_ended_takes(takes, blocks.tape, blocks.start(index), blocks.start(index + 1))
      }
    }
  }

  // It leaves out neither write.
  claim if succeeds { Pass.write_takes returned _ }
  claim if succeeds and @outputs.audio is not none {
    Pass.write_audio returned _ or every blocks: Blocks {
      not @is_working_on(blocks, index, old samples)
        or @audio_of(blocks, index, old samples).is_empty()
    }
  }

  rule = @job.rule
  scan = rule.scan(samples)
  prove every blocks: Blocks {
    if rule.hears(samples, blocks, index) { scan.describes(blocks.tape, blocks.start(index)) }
  } by {
    scan_fits_tape(rule, samples, scan, blocks, index)
  }

  summary = scan.summary(rule.minimum)
  prove every blocks: Blocks {
    if rule.hears(samples, blocks, index) { blocks.have_summary(index, index + 1, summary) }
  }

  before = board.look_back(index, summary, rule.minimum)
  placement = scan.place(before, rule.minimum)
  @write_takes(placement.ended_takes)

  audio = @outputs.audio else return
  size = rule.pack(edit samples, placement.spans)
  if size == 0 { return }
  @wait_for_cut_silences(before.after(summary, rule.minimum))
  @write_audio(audio, placement.at, samples[..size])
}

// Says whether these samples are a block of this tape, and the look-back's answer was true of it.
spec fn Pass.is_working_on(self, blocks: Blocks, index: Int, samples: [u8]) -> Bool {
  blocks.block_frames == @job.block_frames
    and @job.rule.hears(samples, blocks, index)
    and last board.look_back returned found
    and found == blocks.tally_before(index)
}

// The bytes of a block's frames, without those that are known to be cut.
spec fn Pass.audio_of(self, blocks: Blocks, index: Int, samples: [u8]) -> [u8] {
  (start, end) = (blocks.start(index), blocks.start(index + 1))
  @job.rule.bytes_in(samples, uncut_frames(blocks.tape, start, end - start, end))
}

spec fn has_waited_for(blocks: Int) -> Bool {
  blocks == 0 or any board.wait_for_writes_before(block) returned _ { block == blocks }
}

// This block may write over silence that was written provisionally and then cut. If that write came
// late, it would erase music. All such silence precedes the latest take, so only the blocks before
// that take's first have to finish. The blocks of one take are written in any order.
fn Pass.wait_for_cut_silences(self, through_block: Tally) {
  latest = through_block.last_take() else return
  board.wait_for_writes_before(latest.source_start / @job.block_frames)
}

fn Pass.write_audio(self, audio: io.File, frame: Size, samples: [u8]) {
  claim if succeeds {
    was_written(audio, @job.header_bytes + frame * @job.rule.frame_bytes, samples)
  }

  claim io.File.write_at.calls.size <= 1
  claim never uses files except [io.File.write_at]

  audio.write_at(@job.header_bytes + frame * @job.rule.frame_bytes, samples)
  write_behind.note_write(samples.size)
}

spec fn was_written(file: io.File, at: Int, bytes: [u8]) -> Bool {
  any io.File.write_at(target, offset, data) returned _ {
    target.name == file.name and offset == at and data == bytes
  }
}

// The takes have to be consecutive.
fn Pass.write_takes(self, takes: [Take]) {
  claim if succeeds and takes.first() is some(first) {
    was_written(@outputs.takes, @layout.offset(first.index), @layout.lines(takes))
  }

  claim io.File.write_at.calls.size <= 1
  claim never uses files except [io.File.write_at]

  first = takes.first() else return
  @outputs.takes.write_at(@layout.offset(first.index), @layout.lines(takes))
}

fn Pass.finish(self, totals: Totals) {
  // It does nothing to the audio but cut it to length.
  claim never uses files except [io.File.write_at, io.File.resize]
  claim before io.File.write_at(file, _, _) { file.name == @outputs.takes.name }
  claim io.File.resize.calls.size <= 1

  claim if succeeds and totals.last_take is some(last) {
    any Pass.write_takes(_, takes) returned _ { takes == [last] }
  }

  claim if succeeds and @outputs.audio is some(audio) {
    last io.File.resize(file, size) returned _
      and file.name == audio.name
      and size == @job.header_bytes + totals.kept * @job.rule.frame_bytes
  }

  @outputs.takes.write_at(0, @layout.header())
  if totals.last_take is some(last) { @write_takes([last]) }

  // Drop any provisional silence that nothing has written over.
  audio = @outputs.audio else return
  audio.resize(@job.header_bytes + totals.kept * @job.rule.frame_bytes)
}

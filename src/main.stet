// The command line: condense [OPTIONS] RECORDING FOLDER
import cli
import cores
import io
import sockets
import ./block { Rule }
import ./board { Stopped }
import ./output_folder { WouldReplaceInput }
import ./pass { BlockFrames, Job, Threads }
import ./pcm { Channels, Decibels, Encoding }
import ./tally { Totals }
import ./timecode { Rate }

// A block of this size stays in a core's cache from its read to its write. Larger ones were no
// faster, and half this size was a few percent slower.
const default_block_bytes = 512 << 10

// The audio is sent to the disk whenever this much of it is waiting.
const sync_bytes = 16 << 20

type MinSilence = Duration where it > 0s, "has to be longer than 0s"

// Cuts the long silences from a file of raw samples. Writes condensed.raw and takes.txt in FOLDER.
data Options {
  recording: cli.File,
  folder: cli.File,
  encoding: Encoding = :s16,     // the samples' type, in little-endian order
  channels: Channels = 2,        // samples in a frame
  rate: Rate = 48_000,           // frames in a second
  threshold: Decibels = -60.0,   // the highest level that counts as silence, in dBFS
  min_silence: MinSilence = 2s,  // the shortest silence to cut
  threads: Threads?,             // how many workers to run, if not one for each core
  block_frames: BlockFrames?,    // frames in a worker's block, if not 512 KiB of them
}

Options is cli.Cli {
  recording as "RECORDING",
  folder as "FOLDER",
  encoding as "-e --encoding",
  channels as "-c --channels",
  rate as "-r --rate",
  threshold as "-t --threshold DB",
  min_silence as "-m --min-silence",
  threads as "-j --threads"
}

type Refusal = minimum_too_long | partial_frame(bytes: Int, frame_bytes: Int)

Refusal is Shown {
  fn text(self) -> LogLine {
    match self {
      :minimum_too_long => "--min-silence is too long to count in frames"
      :partial_frame(bytes, frame_bytes) =>
        "{bytes} bytes don't divide into frames of {frame_bytes}. Check --encoding and --channels"
    }
  }
}

fn plan(options: Options, bytes: Size) -> Job {
  minimum =
    timecode.frames_lasting(options.min_silence, options.rate) else fail Refusal.minimum_too_long
  rule = Rule(options.encoding, options.channels, options.threshold, minimum)
  if bytes % rule.frame_bytes != 0 { fail Refusal.partial_frame(bytes, rule.frame_bytes) }
  Job {
    frames: bytes / rule.frame_bytes,
    rule,
    rate: options.rate,
    block_frames: options.block_frames else (default_block_bytes / rule.frame_bytes),
    threads: options.threads else cores.count(),
    sync_bytes,
  }
}

fn condense(options: Options) -> Totals {
  // The recording is read by one pass, and by nothing else.
  claim never uses files except [io.open, io.File.stat, output_folder.save, pass.run]
  claim pass.run.calls.size <= 1

  input = io.open(options.recording.path())
  stat = input.stat()
  if stat.kind is :folder { fail input.error(:is_folder) }
  if stat.kind is not :file { fail input.error(:not_file) }
  job = plan(options, stat.size)
  output_folder.save(options.folder.path(), :raw, stat, outputs => {
    totals = pass.run(job, input, outputs)
    if input.stat() != stat { fail input.error(:changed) }
    totals
  })
}

fn report(totals: Totals, rate: Rate) -> Text {
  lengths = [
    ("read", totals.kept + totals.removed),
    ("kept", totals.kept),
    ("removed", totals.removed),
  ]
  var text = ""
  for (label, frames) in lengths {
    text.add("{label}: {frames.with_noun("frame", "frames")} ({timecode.format(frames, rate)})\n")
  }

  text + "takes: {totals.last_take.map(last => last.index + 1) else 0}\n"
}

fn run(options: Options) -> u8 {
  totals = condense(options) catch failure {
    return match failure {
      Refusal(refusal) => io.report(2, "condense: {refusal}")
      WouldReplaceInput(_) => io.report(2, "condense: the results would replace the recording")
      io.Error(e) if e.reason is not :canceled => io.report(1, "condense: {e}")
      io.Error(_) | Stopped(_) => io.report(1, "condense: interrupted")
    }
  }

  // A plain print would block while nobody reads it, and a signal would go unheard.
  io.write_stdout(report(totals, options.rate)) catch e {
    return io.report(3, "condense: the result is saved, but its counts weren't printed: {e}")
  }

  0
}

fn main() -> u8 {
  claim never uses files except [condense]

  options = cli.read<Options>("condense") catch e { return cli.report(e) }

  // A signal cancels the work, which then removes its unfinished files.
  (exit_code, received) = sockets.until_signal([:int, :term, :hup], 30s, () => run(options))
  if received is some(signal) { Signals.exit_with_signal(signal) }
  exit_code
}

// The command line: condense [OPTIONS] RECORDING FOLDER
import cli
import cores
import io
import sockets
import ./block { Rule }
import ./markers { TakeList }
import ./output_folder { AudioKind, RunKind, WouldMisdescribeAudio, WouldReplaceInput }
import ./pass { BlockFrames, Job, Threads }
import ./pcm { Channels, Decibels, Encoding }
import ./recording { Extent }
import ./signatures { OtherFormat }
import ./stopping { Stopped }
import ./tally { Totals }
import ./timecode { Rate }
import ./wav_format { BadFormat, Format, FormatChunk }
import ./wav_reader { Damage, Wav }
import ./wav_writer

// A file only gets its final name while the signals to stop are ignored.
claim before io.Folder.rename(_, _, _, _, _) inside sockets.ignore_signals { true }

// A block of this size stays in a core's cache from its read to its write. Larger ones were no
// faster, and half this size was a few percent slower.
const default_block_bytes = 512 << 10

// The audio is sent to the disk whenever this much of it is waiting.
const sync_bytes = 16 << 20

const default_raw_format = Format { encoding: :s16, channels: 2, rate: 48_000 }

type MinSilence = Duration where it > 0s, "has to be longer than 0s"

// Cuts the long silences from a WAV or from raw samples. Writes condensed.raw or condensed.wav, and
// takes.txt, in FOLDER.
data Options {
  recording: cli.File,
  folder: cli.File,
  encoding: Encoding?,           // the samples' type, little-endian, if not s16 or a WAV's own
  channels: Channels?,           // samples in a frame, if not 2 or a WAV's own
  rate: Rate?,                   // frames in a second, if not 48000 or a WAV's own
  threshold: Decibels = -60.0,   // the highest level that counts as silence, in dBFS
  min_silence: MinSilence = 2s,  // the shortest silence to cut
  threads: Threads?,             // how many workers to run, if not one for each core
  block_frames: BlockFrames?,    // frames in a worker's block, if not 512 KiB of them
  wav: Bool,                     // write a WAV, even if the recording is raw
  list_only: Bool,               // write takes.txt and print the counts, but write no audio
}

Options is cli.Cli {
  recording as "RECORDING",
  folder as "FOLDER",
  encoding as "-e --encoding",
  channels as "-c --channels",
  rate as "-r --rate",
  threshold as "-t --threshold DB",
  min_silence as "-m --min-silence",
  threads as "-j --threads"
}

// A recording's samples. If they're to be saved as a WAV, this has its `fmt ` chunk.
data Source { format: Format, audio: Extent, format_chunk: FormatChunk? }

type Refusal =
  | minimum_too_long
  | partial_frame(bytes: Int, frame_bytes: Int)
  | too_large_for_wav
  | disagrees(option: Text, found: Text)

Refusal is Shown {
  fn text(self) -> LogLine {
    match self {
      :minimum_too_long => "--min-silence is too long to count in frames"
      :partial_frame(bytes, frame_bytes) =>
        "{bytes} bytes don't divide into frames of {frame_bytes}. Check --encoding and --channels"
      :too_large_for_wav =>
        "--wav needs frames under 64 KiB, and under 4 GiB a second. Check --channels and --rate"
      :disagrees(option, found) => "--{option} disagrees with the WAV, which says {found}"
    }
  }
}

// Returns the format that the options name, taking whatever they leave out from `known`.
fn Options.format_or(self, known: Format) -> Format {
  Format {
    encoding: @encoding else known.encoding,
    channels: @channels else known.channels,
    rate: @rate else known.rate,
  }
}

fn wav_source(options: Options, wav: Wav) -> Source {
  (named, found) = (options.format_or(wav.format), wav.format)
  if named.encoding != found.encoding { fail Refusal.disagrees("encoding", found.encoding.name) }
  if named.channels != found.channels { fail Refusal.disagrees("channels", "{found.channels}") }
  if named.rate != found.rate { fail Refusal.disagrees("rate", "{found.rate}") }
  Source { format: found, audio: wav.audio, format_chunk: wav.format_chunk }
}

fn raw_source(options: Options, bytes: Size) -> Source {
  format = options.format_or(default_raw_format)
  format_chunk: FormatChunk? = if options.wav {
    FormatChunk { head: format.plain_body() else fail Refusal.too_large_for_wav }
  } else {
    none
  }

  Source { format, audio: Extent { start: 0, size: bytes }, format_chunk }
}

fn plan(options: Options, source: Source, file_bytes: Size) -> Job {
  Format { encoding, channels, rate } = source.format
  minimum = timecode.frames_lasting(options.min_silence, rate) else fail Refusal.minimum_too_long
  rule = Rule(encoding, channels, options.threshold, minimum)
  bytes = source.audio.size
  if bytes % rule.frame_bytes != 0 { fail Refusal.partial_frame(bytes, rule.frame_bytes) }
  Job {
    audio: source.audio,
    file_bytes,
    header_bytes: source.format_chunk.map(chunk => wav_writer.header_bytes(chunk)) else 0,
    rule,
    rate,
    block_frames: options.block_frames else (default_block_bytes / rule.frame_bytes),
    threads: options.threads else cores.count(),
    sync_bytes,
  }
}

// Returns the counts to print.
fn condense(options: Options) -> Text {
  // The samples are read by one pass. The rest only read what's around them.
  claim never uses files except [
    io.open,
    io.File.stat,
    wav_reader.read_wav,
    output_folder.save,
    pass.run,
    wav_writer.finish,
  ]
  claim pass.run.calls.size <= 1

  // The limits let it read anything, but it only opens the recording and the folder.
  claim before io.open(path) { identical(path, options.recording.path()) }
  claim before output_folder.save(path, _, _, _) { identical(path, options.folder.path()) }

  // A pass is given just a WAV's audio, in the WAV's format, or else the whole of a raw file.
  claim before pass.run(job, _, _) {
    last wav_reader.read_wav(_, file_bytes) returned found
      and job.file_bytes == file_bytes
      and if found is some(wav) {
        job.audio == wav.audio
          and job.rate == wav.format.rate
          and last Rule.new(encoding, channels, _, _) returned rule
          and rule == job.rule
          and encoding == wav.format.encoding
          and channels == wav.format.channels
      } else {
        job.audio == Extent { start: 0, size: file_bytes }
      }
  }

  // A WAV is finished around the audio that the pass wrote.
  claim before wav_writer.finish(_, _, chunk, frames, frame_bytes, _) {
    last pass.run(job, _, _) returned totals
      and job.header_bytes == wav_writer.header_bytes(chunk)
      and frames == totals.kept
      and frame_bytes == job.rule.frame_bytes
  }

  // A try writes no audio, and only a try saves none.
  claim before output_folder.save(_, kind, _, _) { (kind is :try) == options.list_only }
  claim before pass.run(_, _, outputs) { (outputs.audio is none) == options.list_only }
  claim if options.list_only {
    pass.Pass.write_audio never called and wav_writer.finish never called
  }

  input = io.open(options.recording.path())
  stat = input.stat()
  if stat.kind is :folder { fail input.error(:is_folder) }
  if stat.kind is not :file { fail input.error(:not_file) }
  source = match wav_reader.read_wav(input, stat.size) {
    some(wav) => wav_source(options, wav)
    none => raw_source(options, stat.size)
  }

  job = plan(options, source, stat.size)
  audio_kind: AudioKind = if source.format_chunk is none { :raw } else { :wav }
  kind: RunKind = if options.list_only { :try } else { :full(audio_kind) }
  output_folder.save(options.folder.path(), kind, stat, outputs => {
    totals = pass.run(job, input, outputs)
    if outputs.audio is some(audio) and source.format_chunk is some(chunk) {
      list = TakeList { file: outputs.takes, layout: job.layout(), takes: totals.takes() }
      wav_writer.finish(input, audio, chunk, totals.kept, job.rule.frame_bytes, list)
    }

    if input.stat() != stat { fail input.error(:changed) }
    report(totals, job.rate)
  })
}

fn report(totals: Totals, rate: Rate) -> Text {
  lengths = [
    ("read", totals.kept + totals.removed),
    ("kept", totals.kept),
    ("removed", totals.removed),
  ]
  var text = ""
  for (label, frames) in lengths {
    text.add("{label}: {frames.with_noun("frame", "frames")} ({timecode.format(frames, rate)})\n")
  }

  text + "takes: {totals.takes()}\n"
}

fn run(options: Options) -> u8 {
  counts = condense(options) catch failure {
    return match failure {
      Refusal(refusal) => io.report(2, "condense: {refusal}")
      OtherFormat(other) =>
        io.report(2, "condense: can't read {other.name} files. Convert this one to a WAV")
      BadFormat(problem) => io.report(2, "condense: can't use this WAV: {problem}")
      Damage(damage) => io.report(2, "condense: this WAV is damaged: {damage}")
      WouldReplaceInput(_) => io.report(2, "condense: the results would replace the recording")
      WouldMisdescribeAudio(_) => io.report(
        2,
        "condense: this list wouldn't describe the folder's condensed audio. Try in another folder",
      )
      io.Error(e) if e.reason is not :canceled => io.report(1, "condense: {e}")
      io.Error(_) | Stopped(_) => io.report(1, "condense: interrupted")
    }
  }

  // A plain print would block while nobody reads it, and a signal would go unheard.
  io.write_stdout(counts) catch e {
    return io.report(3, "condense: the result is saved, but its counts weren't printed: {e}")
  }

  0
}

fn main() -> u8 {
  claim never uses files except [condense]

  options = cli.read<Options>("condense") catch e { return cli.report(e) }
  stopping.cancel_on_signal(() => run(options))
}

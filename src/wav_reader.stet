// Finds a WAV's format and its audio, by stepping from one chunk's header to the next.
import io
import tasks
import ./board { Stopped }
import ./riff { chunk_header_bytes, ds64_bytes, padded, signature_bytes }
import ./wav_format { Format }

// A stretch of the recording, in bytes.
pub data Extent { start: Size, size: Size }

// The body of a `fmt ` chunk. It can be of any size, so what wasn't parsed is left in the file.
pub data FormatChunk { head: List<u8>, rest: Extent = Extent { start: 0, size: 0 } }

pub data Wav { format: Format, format_chunk: FormatChunk, audio: Extent }

type Container = riff | rf64
data Chunk { name: Text, body: Extent }

pub type Damage =
  | no_chunk_at(Size)
  | cut_short(name: Text)
  | repeated(name: Text)
  | missing(name: Text)
  | data_too_early(needed: Text)
  | short_ds64
  | partial_frame(bytes: Size, frame_bytes: Size)

pub Damage is Shown {
  fn text(self) -> LogLine {
    match self {
      :no_chunk_at(at) => "there's no chunk at byte {at}, so the size before it may be wrong"
      :cut_short(name) => "its {name} chunk runs past the end of the file"
      :repeated(name) => "it has more than one {name} chunk"
      :missing(name) => "it has no {name} chunk"
      :data_too_early(needed) => "it has no {needed} chunk before its data"
      :short_ds64 => "its ds64 chunk is too short"
      :partial_frame(bytes, frame_bytes) =>
        "its {bytes} bytes of audio don't divide into frames of {frame_bytes}"
    }
  }
}

pub fn Extent.end(self) -> Size { @start + @size }

pub fn FormatChunk.size(self) -> Size { @head.size + @rest.size }

// Returns none if the file doesn't begin as a WAV does.
pub fn read_wav(input: io.File, file_bytes: Size) -> Wav? {
  container = try read_signature(input, file_bytes)
  var format: (Format, FormatChunk)? = none, long_size: u64? = none, audio: Extent? = none
  var at: Size = signature_bytes
  while at < file_bytes {
    chunk = read_chunk(input, at, file_bytes, long_size, container)
    if chunk.name == "fmt " {
      if format is not none { fail Damage.repeated("fmt") }
      format = read_format(input, chunk.body)
    } else if chunk.name == "ds64" and container is :rf64 {
      if long_size is not none { fail Damage.repeated("ds64") }
      if chunk.body.size < ds64_bytes { fail Damage.short_ds64 }
      long_size = read_bytes(input, chunk.body.start + 8, 8).load_le64(0)
    } else if chunk.name == "data" {
      if audio is not none { fail Damage.repeated("data") }
      if format is none { fail Damage.data_too_early("fmt") }
      audio = chunk.body
    }

    at = chunk.body.start + padded(chunk.body.size)

    // There may be millions of chunks, so signals need a turn.
    if not tasks.yield_now() { fail Stopped {} }
  }

  (found, format_chunk) = format else fail Damage.missing("fmt")
  samples = audio else fail Damage.missing("data")
  if samples.size % found.frame_bytes() != 0 {
    fail Damage.partial_frame(samples.size, found.frame_bytes())
  }

  Wav { format: found, format_chunk, audio: samples }
}

fn read_signature(input: io.File, file_bytes: Size) -> Container? {
  if file_bytes < signature_bytes { return none }
  signature = read_bytes(input, 0, signature_bytes)
  if signature[8..] != "WAVE" { return none }
  if signature[..4] == "RIFF" { :riff } else if signature[..4] == "RF64" { :rf64 } else { none }
}

// `long_size` is the audio's size from `ds64`, if there has been one.
fn read_chunk(
  input: io.File,
  at: Size,
  file_bytes: Size,
  long_size: u64?,
  container: Container,
) -> Chunk {
  if file_bytes - at < chunk_header_bytes { fail Damage.no_chunk_at(at) }
  header = read_bytes(input, at, chunk_header_bytes)
  if not header[..4].all(byte => byte is ' '..='~') { fail Damage.no_chunk_at(at) }
  name = header[..4].utf8() else panic("printable ASCII is text")
  size: u64 = if name == "data" and container is :rf64 {
    long_size else fail Damage.data_too_early("ds64")
  } else {
    header.load_le32(4)
  }

  start = at + chunk_header_bytes
  if size > u64(file_bytes - start) { fail Damage.cut_short(name.trim()) }
  Chunk { name, body: Extent { start, size: Size(size) } }
}

fn read_format(input: io.File, body: Extent) -> (Format, FormatChunk) {
  head = read_bytes(input, body.start, min(body.size, wav_format.extensible_bytes))
  rest = Extent { start: body.start + head.size, size: body.size - head.size }
  (wav_format.parse(head), FormatChunk { head, rest })
}

// Reads bytes that the file's size says are there.
pub fn read_bytes(input: io.File, at: Size, size: Size) -> List<u8> {
  input.read_exact(at, size) else fail input.error(:changed)
}

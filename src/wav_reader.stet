// Finds a WAV's format and its audio, by stepping from one chunk's header to the next.
import io
import ./recording { Extent, read_bytes }
import ./riff { chunk_header_bytes, ds64_bytes, padded, signature_bytes }
import ./signatures { Container, is_wav_at, is_wav_name, read_signature }
import ./stopping
import ./wav_format { Format, FormatChunk }

pub data Wav { format: Format, format_chunk: FormatChunk, audio: Extent }

// The bytes where a chunk should begin, which may turn out not to be one.
data Header { at: Size, bytes: List<u8> } where bytes.size == chunk_header_bytes

data Chunk { name: Text, body: Extent }

pub type Damage =
  | no_chunk_at(Size)
  | cut_short(name: Text)
  | repeated(name: Text)
  | missing(name: Text)
  | data_too_early(needed: Text)
  | short_ds64
  | joined_at(Size)
  | partial_frame(bytes: Size, frame_bytes: Size)

pub Damage is Shown {
  fn text(self) -> LogLine {
    match self {
      :no_chunk_at(at) => "there's no chunk at byte {at}, so the size before it may be wrong"
      :cut_short(name) => "its {name} chunk runs past the end of the file"
      :repeated(name) => "it has more than one {name} chunk"
      :missing(name) => "it has no {name} chunk"
      :data_too_early(needed) => "it has no {needed} chunk before its data"
      :short_ds64 => "its ds64 chunk is too short"
      :joined_at(at) => "it looks like WAVs joined together, with the second at byte {at}"
      :partial_frame(bytes, frame_bytes) =>
        "its {bytes} bytes of audio don't divide into frames of {frame_bytes}"
    }
  }
}

// Returns none if the file is raw. It fails with OtherFormat if the file is in another known
// format, such as AIFF or FLAC, and with Damage or BadFormat if it's a WAV that can't be used.
pub fn read_wav(input: io.File, file_bytes: Size) -> Wav? {
  claim if succeeds { (result is none) == (last read_signature returned none) }

  // It takes the chunks in turn, from the signature to the end of the file.
  claim before read_header(_, at, _) { at == next_chunk_start() }
  claim before parse_chunk(header, _, long, kind) {
    last read_header returned latest
      and header == latest
      and header.at == next_chunk_start()
      and last read_signature returned found
      and found == kind
      and (long is none or last read_long_size returned size and long == size)
  }

  claim if succeeds and result is not none {
    last parse_chunk returned final and final.body.end() <= file_bytes <= next_chunk_start()
  }

  // The audio is all of the one data chunk, and the format is that of the one fmt chunk.
  claim if succeeds and result is some(wav) {
    is_only_chunk("data", wav.audio)
      and is_only_format((wav.format, wav.format_chunk))
      and wav.audio.size % wav.format.frame_bytes() == 0
  }

  // No chunk that it skips is another WAV, whose audio would be left out.
  claim if succeeds and result is not none {
    has_no_chunk("RIFF") and has_no_chunk("RF64") and has_no_chunk("BW64")
  }

  // It reads no body but those of fmt and ds64, apart from a look at where a WAV may begin.
  claim never uses files except [
    read_signature,
    read_header,
    read_format,
    read_long_size,
    is_wav_at,
  ]
  claim before is_wav_at(_, at, _) { last parse_chunk returned chunk and at == chunk.body.end() }
  claim before read_format(_, body) { is_latest_chunk("fmt ", body) }
  claim before read_long_size(_, body) { is_latest_chunk("ds64", body) }

  container = try read_signature(input, file_bytes)
  var format: (Format, FormatChunk)? = none, long_size: u64? = none, audio: Extent? = none
  var previous_end: Size = signature_bytes, at: Size = signature_bytes
  while at < file_bytes {
    invariant if audio is some(body) { is_only_chunk("data", body) } else { has_no_chunk("data") }
    invariant if format is some(parsed) { is_only_format(parsed) } else { has_no_chunk("fmt ") }
    invariant has_no_chunk("RIFF") and has_no_chunk("RF64") and has_no_chunk("BW64")
    invariant previous_end == at
      or last parse_chunk returned previous and previous_end == previous.body.end()

    header = read_header(input, at, file_bytes)
    refuse_joined_wav(input, previous_end, header, file_bytes)
    chunk = parse_chunk(header, file_bytes, long_size, container)
    if chunk.name == "fmt " {
      if format is not none { fail Damage.repeated("fmt") }
      format = read_format(input, chunk.body)
    } else if chunk.name == "ds64" and container is :rf64 {
      if long_size is not none { fail Damage.repeated("ds64") }
      long_size = read_long_size(input, chunk.body)
    } else if chunk.name == "data" {
      if audio is not none { fail Damage.repeated("data") }
      if format is none { fail Damage.data_too_early("fmt") }
      audio = chunk.body
    }

    previous_end = chunk.body.end()
    at = chunk.body.start + padded(chunk.body.size)
    stopping.checkpoint()
  }

  (found, format_chunk) = format else fail Damage.missing("fmt")
  samples = audio else fail Damage.missing("data")
  if samples.size % found.frame_bytes() != 0 {
    fail Damage.partial_frame(samples.size, found.frame_bytes())
  }

  Wav { format: found, format_chunk, audio: samples }
}

spec fn next_chunk_start() -> Int {
  if last parse_chunk returned latest {
    latest.body.start + latest.body.size + latest.body.size % 2
  } else {
    12
  }
}

spec fn is_latest_chunk(name: Str, body: Extent) -> Bool {
  last parse_chunk returned chunk and chunk.name == name and chunk.body == body
}

spec fn is_only_chunk(name: Str, body: Extent) -> Bool {
  (any parse_chunk returned chunk { chunk.name == name })
    and every parse_chunk returned chunk { chunk.name != name or chunk.body == body }
}

spec fn has_no_chunk(name: Str) -> Bool {
  every parse_chunk returned chunk { chunk.name != name }
}

spec fn is_only_format(format: (Format, FormatChunk)) -> Bool {
  last read_format(_, body) returned found and found == format and is_only_chunk("fmt ", body)
}

fn read_header(input: io.File, at: Size, file_bytes: Size) -> Header {
  claim never uses files except [read_bytes]
  claim before read_bytes(_, from, size) { from == at and size == 8 }
  claim if succeeds {
    last read_bytes returned bytes and result == Header { at, bytes }
  }

  if file_bytes - at < chunk_header_bytes { fail Damage.no_chunk_at(at) }
  Header { at, bytes: read_bytes(input, at, chunk_header_bytes) }
}

// A WAV that was joined on begins where the next chunk would. Or it begins a byte earlier, since
// the first WAV may have ended without its pad byte.
fn refuse_joined_wav(input: io.File, previous_end: Size, next: Header, file_bytes: Size) {
  if previous_end < next.at and is_wav_at(input, previous_end, file_bytes) {
    fail Damage.joined_at(previous_end)
  }

  if is_wav_name(next.bytes[..4]) { fail Damage.joined_at(next.at) }
}

// `long_size` is the audio's size from `ds64`, if there has been one.
fn parse_chunk(header: Header, file_bytes: Size, long_size: u64?, container: Container) -> Chunk {
  claim if succeeds {
    result.name.bytes == header.bytes[..4]
      and (every byte in header.bytes[..4] { 0x20 <= byte <= 0x7e })
      and result.body.start == header.at + 8
      and if result.name == "data" and container is :rf64 {
        long_size == result.body.size
      } else {
        header.bytes.le32(4) == result.body.size
      }
  }

  if not header.bytes[..4].all(byte => byte is ' '..='~') { fail Damage.no_chunk_at(header.at) }
  name = header.bytes[..4].utf8() else panic("printable ASCII is text")
  size: u64 = if name == "data" and container is :rf64 {
    long_size else fail Damage.data_too_early("ds64")
  } else {
    header.bytes.load_le32(4)
  }

  start = header.at + chunk_header_bytes
  if size > u64(file_bytes - start) { fail Damage.cut_short(name.trim()) }
  Chunk { name, body: Extent { start, size: Size(size) } }
}

fn read_long_size(input: io.File, ds64: Extent) -> u64 {
  claim never uses files except [read_bytes]
  claim before read_bytes(_, at, size) {
    at == ds64.start + 8 and at + size <= ds64.start + ds64.size
  }

  claim if succeeds { last read_bytes returned field and field.le64(0) == result }

  if ds64.size < ds64_bytes { fail Damage.short_ds64 }
  read_bytes(input, ds64.start + 8, 8).load_le64(0)
}

fn read_format(input: io.File, body: Extent) -> (Format, FormatChunk) {
  claim never uses files except [read_bytes]
  claim before read_bytes(_, at, size) { at == body.start and size <= body.size }
  claim if succeeds {
    (format, chunk) = result
    last read_bytes returned head
      and chunk.head == head
      and wav_format.describes(head, format)
      and chunk.rest.start == body.start + head.size
      and chunk.size() == body.size
  }

  head = read_bytes(input, body.start, min(body.size, wav_format.extensible_bytes))
  rest = Extent { start: body.start + head.size, size: body.size - head.size }
  (wav_format.parse(head), FormatChunk { head, rest })
}

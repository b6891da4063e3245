// Makes a WAV of a file whose audio is already in place, by writing what goes around it.
//
//   RIFF or RF64, its size, WAVE
//   JUNK or ds64
//   fmt
//   data
//   cue and LIST, if there are any takes
//
// The workers need the audio's offset before anyone knows whether it will reach 4 GiB. So a RIFF
// file keeps the room for a `ds64` chunk as `JUNK`, as EBU Tech 3306 advises.
import io
import ./markers { TakeList }
import ./recording
import ./riff { chunk_header, chunk_header_bytes, ds64_bytes, padded, signature_bytes }
import ./stopping
import ./wav_format { FormatChunk }

const opening_bytes = signature_bytes + chunk_header_bytes + ds64_bytes

const copy_bytes = 64 << 10

// What RF64 has in place of a size that `ds64` gives.
const see_ds64: u32 = 0xffff_ffff

// The lengths of the finished file, and of its audio.
data Sizes { file_bytes: Size, audio_bytes: Size, frames: Size }

// Returns the offset of the audio.
pub fn header_bytes(format: FormatChunk) -> Size {
  opening_bytes + chunk_header_bytes + padded(format.size()) + chunk_header_bytes
}

// The file has to end where its audio does.
pub fn finish(
  input: io.File,
  file: io.File,
  format: FormatChunk,
  frames: Size,
  frame_bytes: Size,
  list: TakeList,
) {
  spec start = header_bytes(format)
  spec end = start + frames * frame_bytes

  // It never writes over the audio, and it reads only the take list and the rest of the fmt chunk.
  claim never uses files except [io.File.write_at, recording.read_bytes, markers.write]
  claim before io.File.write_at(target, at, bytes) {
    target.name == file.name and (at + bytes.size <= start or at >= end)
  }

  claim before recording.read_bytes(_, at, size) {
    format.rest.start <= at and at + size <= format.rest.start + format.rest.size
  }

  // The markers follow the padded audio, and the header has the sizes of the audio and the whole.
  claim before markers.write(_, _, at) { at == end + (end - start) % 2 }
  claim if succeeds {
    last markers.write returned total
      and (any io.File.write_at(_, at, bytes) returned _ {
        at == 0 and opens_wav(bytes, total, end - start, frames)
      })
      and last io.File.write_at(_, offset, header) returned _
      and offset + header.size == start
      and opens_data(header, total, end - start)
  }

  (audio_start, audio_bytes) = (header_bytes(format), frames * frame_bytes)
  write_pad(file, audio_start, audio_bytes)
  file_bytes = markers.write(list, file, audio_start + padded(audio_bytes))
  sizes = Sizes { file_bytes, audio_bytes, frames }

  file.write_at(0, sizes.opening())
  write_format(input, file, format)
  file.write_at(audio_start - chunk_header_bytes, sizes.data_header())
}

spec fn opens_wav(bytes: [u8], file_bytes: Int, audio_bytes: Int, frames: Int) -> Bool {
  bytes.size == 48
    and appears_at(bytes, "WAVE", 8)
    and bytes.le32(16) == 28
    and if file_bytes < 4_294_967_296 {
      appears_at(bytes, "RIFF", 0)
        and bytes.le32(4) == file_bytes - 8
        and appears_at(bytes, "JUNK", 12)
    } else {
      appears_at(bytes, "RF64", 0)
        and bytes.le32(4) == 0xffff_ffff
        and appears_at(bytes, "ds64", 12)
        and bytes.le64(20) == file_bytes - 8
        and bytes.le64(28) == audio_bytes
        and bytes.le64(36) == frames
    }
}

spec fn opens_data(bytes: [u8], file_bytes: Int, audio_bytes: Int) -> Bool {
  bytes.size == 8
    and appears_at(bytes, "data", 0)
    and bytes.le32(4) == if file_bytes < 4_294_967_296 { audio_bytes } else { 0xffff_ffff }
}

fn write_format(input: io.File, file: io.File, format: FormatChunk) {
  file.write_at(opening_bytes, chunk_header("fmt ", u32(format.size())) + format.head)
  start = opening_bytes + chunk_header_bytes
  for done in 0..format.rest.size by copy_bytes {
    size = min(copy_bytes, format.rest.size - done)
    piece = recording.read_bytes(input, format.rest.start + done, size)
    file.write_at(start + format.head.size + done, piece)
    stopping.checkpoint()
  }

  write_pad(file, start, format.size())
}

// Follows a chunk's body with a pad byte, if it needs one.
fn write_pad(file: io.File, start: Size, size: Size) {
  if size % 2 == 1 { file.write_at(start + size, [0]) }
}

fn Sizes.is_rf64(self) -> Bool { @file_bytes >= 1 << 32 }

// Returns all that comes before the `fmt ` chunk.
fn Sizes.opening(self) -> List<u8> {
  claim opens_wav(result, @file_bytes, @audio_bytes, @frames)

  riff_bytes = @file_bytes - chunk_header_bytes
  var bytes = if @is_rf64() {
    chunk_header("RF64", see_ds64)
  } else {
    chunk_header("RIFF", u32(riff_bytes))
  }

  bytes.extend("WAVE")
  if @is_rf64() {
    bytes.extend(chunk_header("ds64", ds64_bytes))
    bytes.put_le64(u64(riff_bytes))
    bytes.put_le64(u64(@audio_bytes))
    bytes.put_le64(u64(@frames))
    bytes.put_le32(0)  // No other chunk's size needs 64 bits.
  } else {
    bytes.extend(chunk_header("JUNK", ds64_bytes))
    bytes.grow_by(ds64_bytes, 0)
  }

  bytes
}

fn Sizes.data_header(self) -> List<u8> {
  chunk_header("data", if @is_rf64() { see_ds64 } else { u32(@audio_bytes) })
}

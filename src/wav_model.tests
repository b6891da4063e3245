// WAV files, built in the obvious way. It shares no code with the program.
import codec

pub fn number(value: Int, bytes: Size) -> List<u8> {
  List.filled_by(bytes, i => u8.wrap(value >> (8 * i)))
}

pub fn plain_format(tag: Int, bits: Int, channels: Int, rate: Int) -> List<u8> {
  frame = channels * bits / 8
  [(tag, 2), (channels, 2), (rate, 4), (rate * frame, 4), (frame, 2), (bits, 2)].flat_map(
    ((value, bytes)) => number(value, Size(bytes))
  )
}

pub fn extensible_format(tag: Int, bits: Int, channels: Int, rate: Int) -> List<u8> {
  guid = codec.from_hex("00001000800000aa00389b71") else panic("it's hex")
  extension = number(22, 2) + number(bits, 2) + number(3, 4) + number(tag, 4) + guid
  plain_format(0xfffe, bits, channels, rate) + extension
}

pub fn chunk(name: [u8], body: [u8]) -> List<u8> {
  concat([name, number(body.size, 4), body, List.filled(body.size % 2, u8(0))])
}

pub fn riff_file(chunks: [List<u8>]) -> List<u8> {
  chunk("RIFF", concat(["WAVE", chunks.flatten()]))
}

pub fn rf64_file(chunks: [List<u8>]) -> List<u8> {
  concat(["RF64", number(-1, 4), "WAVE", chunks.flatten()])
}

pub fn ds64(riff_bytes: Int, audio_bytes: Int, frames: Int) -> List<u8> {
  chunk("ds64", number(riff_bytes, 8) + number(audio_bytes, 8) + number(frames, 8) + number(0, 4))
}

// An RF64 file's `data` chunk, which doesn't give its own size.
pub fn long_data(audio: [u8]) -> List<u8> {
  concat(["data", number(-1, 4), audio, List.filled(audio.size % 2, u8(0))])
}

pub data Marker { at: Int, label: Text }

pub fn markers(all: [Marker]) -> List<u8> {
  if all.is_empty() { return [] }
  var points = number(all.size, 4), labels = copy "adtl".bytes
  for i, marker in all {
    (id, at) = (number(i + 1, 4), number(marker.at, 4))
    points += concat([id, at, "data", [0; 8], at])
    labels += chunk("labl", concat([id, marker.label, [0]]))
  }

  chunk("cue ", points) + chunk("LIST", labels)
}

// What the program should write, for a recording of under a second at 1,000 frames a second.
pub fn condensed(format: [u8], audio: [u8], takes: [(Size, Size, Size)]) -> List<u8> {
  marked = List.filled_by(takes.size, i => {
    (source, output, _) = takes[i]
    Marker { at: output, label: "Take {i + 1} at 0:00:00.{source.zero_pad(3)}" }
  })

  riff_file([chunk("JUNK", [0; 28]), chunk("fmt ", format), chunk("data", audio), markers(marked)])
}

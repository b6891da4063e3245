import system { FakeDisk }
import ./wav_model { chunk, ds64, long_data, number, plain_format, rf64_file, riff_file }

with Fs, Disk, FileInfo, FileControl = FakeDisk.new()

// A frame is three bytes, so the audio's size can be odd.
const mono = plain_format(1, 24, 1, 1000)
const fmt = chunk("fmt ", mono)
const two_frames = chunk("data", "onetwo")

fn read_file(file: [u8]) -> Wav? {
  Fs.files["tape"] = copy file
  read_wav(io.open("tape"), file.size)
}

fn audio_in(file: [u8]) -> List<u8> {
  wav = read_file(file) else panic("it begins as a WAV does")
  copy file[wav.audio.start..wav.audio.end()]
}

// Chunks that are easily taken for the ones that matter, in their names and in their bodies.
fn decoys(bodies: [List<u8>]) -> List<u8> {
  names = ["DATA", "LIST", "fmt~", "    "]
  bodies.flat_map(body => chunk(names[body.size % 4], body + fmt + two_frames))
}

test "only the data chunk is audio, and it's found without reading it or any skipped chunk" (
  frames: List<[u8; 3]>,
  others: [List<List<u8>>; 3],
  is_rf64: Bool,
) {
  audio = frames.flat_map(frame => copy frame[..])
  (first, middle, last) = (decoys(others[0]), decoys(others[1]), decoys(others[2]))
  file = if is_rf64 {
    rf64_file([ds64(0, audio.size, 0), first, fmt, middle, long_data(audio), last])
  } else {
    riff_file([first, fmt, middle, chunk("data", audio), last])
  }

  start = file.size - last.size - audio.size % 2 - audio.size
  expect read_file(file) == Wav {
    format: Format { encoding: :s24, channels: 1, rate: 1000 },
    format_chunk: FormatChunk {
      head: mono,
      rest: Extent { start: start - 8 - middle.size, size: 0 },
    },
    audio: Extent { start, size: audio.size },
  }

  headers = 2 + others.sum(group => group.size) + Int(is_rf64)

  // It looks at each pad byte that leaves room for a WAV. An empty data chunk alone leaves none.
  bodies = others[0] + [mono] + others[1] + [audio] + others[2]
  at_the_end = if audio.is_empty() and last.is_empty() { 2 } else { 1 }
  pads = bodies[..bodies.size - at_the_end].count(body => body.size % 2 == 1)
  expect Disk.read_at.calls.sum(call => if call.result is :ok(size) { size } else { 0 })
    == 12 + 8 * headers + 4 * pads + mono.size + 8 * Int(is_rf64)
}

type Signature = riff | rf64 | bw64
data Reel { signature: Signature, frames: List<[u8; 3]>, note: List<u8>?, lacks_last_pad: Bool }

fn Reel.audio(self) -> List<u8> { @frames.flat_map(frame => copy frame[..]) }

fn Reel.file(self) -> List<u8> {
  (audio, note) = (@audio(), @note.map(body => chunk("note", body)) else [])
  file = if @signature is :riff {
    riff_file([fmt, chunk("data", audio), note])
  } else {
    rf64_file([ds64(0, audio.size, 0), fmt, long_data(audio), note])
  }

  left_off = if @lacks_last_pad { (@note?.size else audio.size) % 2 } else { 0 }
  concat([@signature.name.upper_ascii(), file[4..file.size - left_off]])
}

test "whichever WAVs are joined, they're refused as that" (
  first: Reel,
  second: Reel,
  stated_size: u32?,
) {
  var later = second.file()
  if stated_size is some(size) { later = concat([later[..4], size.le_bytes(), later[8..]]) }
  expect audio_in(first.file()) == first.audio()

  var refusal = ""
  _ = read_file(first.file() + later) catch Damage(damage) { refusal = "{damage}" }
  expect refusal
    == "it looks like WAVs joined together, with the second at byte {first.file().size}"
}

test "a file that's nearly a WAV is raw" {
  for start in ["", "RIFF....WAV", "RIFF....AVI LIST", "riff....WAVE"] {
    expect read_file(start) is none
  }

  expect read_file("{each("RIFF", "RF64", "BW64")}....WAVE") fails Damage.missing("fmt")
}

// How each known format begins. Four dots stand for any four bytes.
const beginnings: List<(List<u8>, Text)> = [
  (concat(["RIFF....WAVE"]), "WAV"),
  (concat(["RF64....WAVE"]), "WAV"),
  (concat(["BW64....WAVE"]), "WAV"),
  (concat(["FORM....AIFF"]), "AIFF"),
  (concat(["FORM....AIFC"]), "AIFF"),
  (concat(["RIFX....WAVE"]), "RIFX"),
  (concat(["riff", [0x2e, 0x91, 0xcf, 0x11, 0xa5, 0xd6, 0x28, 0xdb]]), "Wave64"),
  (concat(["caff"]), "CAF"),
  (concat(["fLaC"]), "FLAC"),
]

fn taken_for(file: [u8]) -> Text {
  found = read_file(file) catch failure {
    return if failure is Damage(_) { "WAV" } else { "{failure}" }
  }

  if found is none { "raw" } else { "WAV" }
}

test "a file is raw unless it has the whole of a known beginning" (size: [u8; 4], rest: List<u8>) {
  for (pattern, format) in beginnings {
    is_free = List.filled_by(pattern.size, i => 4 <= i < 8 and pattern[4..8] == "....")
    start = List.filled_by(pattern.size, i => if is_free[i] { size[i - 4] } else { pattern[i] })
    expect taken_for(start + rest).contains(format)
    for at in 0..start.size {
      expect taken_for(start[..at]) == "raw"

      var changed = start + rest
      changed[at] ^= 0x20
      expect taken_for(changed).contains(if is_free[at] { format } else { "raw" })
    }
  }
}

test "the size in the first 12 bytes is ignored" {
  expect audio_in(concat(["RIFF", number(each(0, 4, 43, -1), 4), "WAVE", fmt, two_frames]))
    == "onetwo"
}

test "only the last chunk may lack its pad byte" {
  (odd_audio, odd_note) = (chunk("data", "one"), chunk("note", "a"))
  file = riff_file(if each(true, false) { [fmt, odd_audio] } else { [fmt, odd_audio, odd_note] })
  expect audio_in(file[..file.size - 1]) == "one"
  expect read_file(riff_file([copy odd_note[..9], fmt, odd_audio])) fails :no_chunk_at(22)
}

test "a pad byte and the next name may spell a WAV's name" {
  expect audio_in(riff_file([fmt, concat(["data", number(3, 4), "oneR"]), chunk("IFF ", "note")]))
    == "one"
}

test "a transfer that's cut short anywhere in its audio or before it is refused" {
  file = each(riff_file([fmt, two_frames]), rf64_file([ds64(0, 6, 2), fmt, long_data("onetwo")]))
  for size in 12..file.size { expect read_file(file[..size]) fails Damage }
  expect read_file(file[..file.size - 3]) fails Damage.cut_short("data")
}

test "whatever follows the stated audio has to be chunks" {
  for extra in 1..=16 {
    expect read_file(riff_file([
      fmt,
      chunk("data", []),
      List.filled(extra, u8(0)),
    ])) fails :no_chunk_at(44)
  }

  expect read_file(riff_file([fmt, two_frames, copy "loudloud".bytes])) fails Damage.cut_short(
    "loud"
  )
}

test "a name is four printable ASCII characters" {
  var name = copy "note".bytes
  name[each(0..4)] = each(0, 0x1f, 0x7f, 0x80, 0xff)
  expect read_file(riff_file([fmt, two_frames, chunk(name, [])])) fails :no_chunk_at(50)
}

test "there's one fmt, and later one data of whole frames" {
  expect read_file(riff_file([fmt])) fails Damage.missing("data")
  expect read_file(riff_file([two_frames, fmt])) fails Damage.data_too_early("fmt")
  expect read_file(riff_file([fmt, fmt, two_frames])) fails Damage.repeated("fmt")
  expect read_file(riff_file([fmt, two_frames, fmt])) fails Damage.repeated("fmt")
  expect read_file(riff_file([fmt, chunk("data", []), two_frames])) fails Damage.repeated("data")
  expect read_file(riff_file([fmt, chunk("data", "four")])) fails :partial_frame(4, 3)
}

test "RF64 takes its audio's size from one ds64, and RIFF never does" {
  (sizes, audio) = (ds64(0, 6, 2), long_data("onetwo"))
  expect audio_in(rf64_file([fmt, sizes, concat(["data", number(each(0, 3, 6), 4), "onetwo"])]))
    == "onetwo"
  expect audio_in(riff_file([ds64(0, 3, 1), fmt, two_frames])) == "onetwo"
  expect read_file(riff_file([sizes, fmt, audio])) fails Damage.cut_short("data")
  expect read_file(rf64_file([fmt, two_frames, sizes])) fails Damage.data_too_early("ds64")
  expect read_file(rf64_file([sizes, sizes, fmt, audio])) fails Damage.repeated("ds64")
  expect read_file(rf64_file([chunk("ds64", sizes[8..35]), fmt, audio])) fails :short_ds64
  expect read_file(rf64_file([
    ds64(0, each(9, (1 << 32) + 6, -1), 2),
    fmt,
    audio,
  ])) fails Damage.cut_short("data")
}

test "a file that ends before its size says has changed" {
  Fs.files["tape"] = riff_file([fmt, two_frames])
  expect read_wav(io.open("tape"), 100) fails io.Error { reason: :changed, .. }
}

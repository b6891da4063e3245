// Tells a WAV, other audio formats and raw samples apart, by their first 12 bytes.
import io
import ./recording { read_bytes }
import ./riff { signature_bytes }

const wave64_signature = concat(["riff", [0x2e, 0x91, 0xcf, 0x11, 0xa5, 0xd6, 0x28, 0xdb]])

pub type Container = riff | rf64  // BW64 is RF64 under another name.

// The recording is an audio file, but neither a WAV nor raw samples.
pub data OtherFormat { name: Text }

// Returns none if the file is raw, and fails if it's in a known format that isn't WAV.
pub fn read_signature(input: io.File, file_bytes: Size) -> Container? {
  claim never uses files except [read_bytes]
  claim before read_bytes(_, at, size) { at == 0 and size == min(file_bytes, 12) }
  claim if succeeds and file_bytes >= 12 {
    last read_bytes returned first
      and (result is some(:riff)) == (first[..4] == "RIFF" and first[8..] == "WAVE")
      and (result is some(:rf64))
        == ((first[..4] == "RF64" or first[..4] == "BW64") and first[8..] == "WAVE")
  }

  signature = read_bytes(input, 0, min(file_bytes, signature_bytes))
  if other_format(signature) is some(name) { fail OtherFormat { name } }
  wav_container(try signature.slice(0, 4), try signature.slice(8, 12))
}

// Says whether a WAV begins here. It reads the name first, since what follows any other name may be
// audio.
pub fn is_wav_at(input: io.File, at: Size, file_bytes: Size) -> Bool {
  claim never uses files except [read_bytes]
  claim before read_bytes(_, from, size) {
    size == 4
      and (from == at or (from == at + 8 and last read_bytes returned name and is_wav_name(name)))
  }

  if file_bytes - at < signature_bytes { return false }
  name = read_bytes(input, at, 4)
  is_wav_name(name) and wav_container(name, read_bytes(input, at + 8, 4)) is not none
}

pub fn is_wav_name(name: [u8]) -> Bool { name == "RIFF" or name == "RF64" or name == "BW64" }

// A WAV begins with one of its names, a size that isn't looked at, and the form WAVE.
fn wav_container(name: [u8], form: [u8]) -> Container? {
  if form != "WAVE" or not is_wav_name(name) { return none }
  if name == "RIFF" { :riff } else { :rf64 }
}

// A short file's signature has fewer than 12 bytes.
fn other_format(signature: [u8]) -> Text? {
  form = signature.slice(8, 12)
  if signature.starts_with("FORM") and (form == "AIFF" or form == "AIFC") { return "AIFF" }
  if signature.starts_with("RIFX") and form == "WAVE" { return "RIFX" }
  if signature == wave64_signature { return "Wave64" }
  if signature.starts_with("caff") { return "CAF" }
  if signature.starts_with("fLaC") { return "FLAC" }
  none
}

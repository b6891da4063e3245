// A slow and obvious version of the spec. It sees the whole recording at once, as a list that says
// which frames have sound, and shares no code with the program.

pub type SmallMinimum = Int where 1 <= it <= 12
pub type RunLength = Int where 0 <= it <= 15

// Lengths of silence and of sound, in turn. These give long runs, which random Bools seldom do.
pub type Runs = List<RunLength> where it.size <= 12

pub fn expand(runs: [RunLength]) -> List<Bool> {
  var loud = List<Bool>()
  for i, length in runs { loud.grow_by(length, i % 2 == 1) }
  loud
}

// Reads a picture such as "##..#", in which a dot is a silent frame.
pub fn drawn(picture: Str) -> List<Bool> { picture.bytes.map(c => c != '.') }

// Returns the positions of the frames that aren't in a silence of at least the minimum.
pub fn kept_frames(loud: [Bool], minimum: Int) -> List<Int> {
  List.filled_by(loud.size, at => at).filter(at => {
    if loud[at] { return true }
    var start = at, end = at
    while start > 0 and not loud[start - 1] { start -= 1 }
    while end < loud.size and not loud[end] { end += 1 }
    end - start < minimum
  })
}

// Returns (source start, output start, length) for each run of kept frames.
pub fn takes(loud: [Bool], minimum: Int) -> List<(Size, Size, Size)> {
  kept = kept_frames(loud, minimum)
  var found = List<(Size, Size, Size)>()
  for i, at in kept {
    if i == 0 or kept[i - 1] != at - 1 { found.push((at, i, 0)) }
    found[found.size - 1].2 += 1
  }

  found
}

// Returns a frame of 16-bit stereo, which is loud in just one channel or in neither. Its hiss tells
// it from the frames around it, so that a frame in the wrong place is noticed.
fn frame(at: Int, is_loud: Bool) -> List<u8> {
  var samples = [at % 61 - 30, at / 61 % 61 - 30]
  if is_loud {
    samples[at % 2] += if at % 3 == 0 { 1000 } else { -1000 }
  }

  samples.flat_map(sample => copy u16.wrap(sample).le_bytes()[..])
}

pub fn recording(loud: [Bool]) -> List<u8> {
  List.filled_by(loud.size, at => frame(at, loud[at])).flatten()
}

pub fn condensed(loud: [Bool], minimum: Int) -> List<u8> {
  kept_frames(loud, minimum).flat_map(at => frame(at, loud[at]))
}

// Returns the take list of a recording that lasts under a second, at 1,000 frames a second.
pub fn take_list(loud: [Bool], minimum: Int) -> Text {
  var lines: List<Text> = ["take source_start output_start frames source_time duration"]
  for i, (source, output, length) in takes(loud, minimum) {
    times = "0:00:00.{source.zero_pad(3)} 0:00:00.{length.zero_pad(3)}"
    lines.push("{i + 1} {source} {output} {length} {times}")
  }

  lines.map(line => line.words().map(word => word.pad_start(13)).join("") + "\n").join("")
}

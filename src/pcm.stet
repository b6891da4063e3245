// Raw sample formats, and the search for samples that are above a threshold.

// Each is little-endian. Full scale is the magnitude of 0 dBFS.
pub table Encoding | sample_bytes: Size | full_scale: F64 {
  s16              | 2                  | 32_768.0
  s24              | 3                  | 8_388_608.0
  s32              | 4                  | 2_147_483_648.0
  f32              | 4                  | 1.0
}

// This has the range that a WAV header allows.
pub type Channels = Int where 1 <= it <= 65_535

pub type Decibels = F64 where it <= 0.0, "has to be 0 or less, as in -60"

// Tells sound from silence. A sample is loud if its magnitude is above the ceiling.
pub type Gate { pub readonly encoding: Encoding, ceiling: u32 }

// The samples in a group are tested together, with vector instructions. Large groups cross a long
// silence quickly, and small ones then leave few samples to be tested one by one.
const large_group = 256
const small_group = 32

pub fn Gate.new(encoding: Encoding, threshold: Decibels) -> Gate {
  level = encoding.full_scale * F64(10).pow(threshold / 20.0)

  // The level is rounded down, so that no sample above it is taken for silence.
  ceiling = match encoding {
    :s16 | :s24 | :s32 => u32(level.floor().to_int() else panic("a level is at most full scale"))
    :f32 => {
      nearest = F32(level)
      if F64(nearest) > level { nearest.bits() - 1 } else { nearest.bits() }
    }
  }

  Gate { encoding, ceiling }
}

// Says whether a loud sample begins at this offset.
pub spec fn Gate.is_loud_at(self, samples: [u8], at: Int) -> Bool {
  is_above(samples, at, @encoding, @ceiling)
}

// Returns the offset in bytes of the first loud sample.
pub simd fn Gate.first_loud(self, samples: [u8]) -> Size? {
  claim if result is some(at) { @is_loud_at(samples, at) }
  claim every at in 0..(result else samples.size) { not @is_loud_at(samples, at) }

  match @encoding {
    :s16 => search_forward(samples, :s16, @ceiling)
    :s24 => search_forward(samples, :s24, @ceiling)
    :s32 => search_forward(samples, :s32, @ceiling)
    :f32 => search_forward(samples, :f32, @ceiling)
  }
}

// Returns the offset in bytes of the last loud sample.
pub simd fn Gate.last_loud(self, samples: [u8]) -> Size? {
  proved require samples.size % @encoding.sample_bytes == 0
  claim if result is some(at) { @is_loud_at(samples, at) }
  claim every at in (if result is some(last) { last + 1 } else { 0 })..samples.size {
    not @is_loud_at(samples, at)
  }

  match @encoding {
    :s16 => search_backward(samples, :s16, @ceiling)
    :s24 => search_backward(samples, :s24, @ceiling)
    :s32 => search_backward(samples, :s32, @ceiling)
    :f32 => search_backward(samples, :f32, @ceiling)
  }
}

// The searches are given their encoding as a literal, so that each gets a loop of its own.
inline fn search_forward(samples: [u8], encoding: Encoding, ceiling: u32) -> Size? {
  claim if result is some(at) { is_above(samples, at, encoding, ceiling) }
  claim is_quiet(samples, 0, result else samples.size, encoding, ceiling)

  width = encoding.sample_bytes
  var at = quiet_prefix(samples, large_group, encoding, ceiling)
  at += quiet_prefix(samples[at..], small_group, encoding, ceiling)
  while at + width <= samples.size {
    invariant at % width == 0 and is_quiet(samples, 0, at, encoding, ceiling)

    if magnitude(samples, at, encoding) > ceiling { return at }
    at += width
  }

  none
}

inline fn search_backward(samples: [u8], encoding: Encoding, ceiling: u32) -> Size? {
  proved require samples.size % encoding.sample_bytes == 0
  claim if result is some(at) {
    is_above(samples, at, encoding, ceiling)
      and is_quiet(samples, at + 1, samples.size, encoding, ceiling)
  } else {
    is_quiet(samples, 0, samples.size, encoding, ceiling)
  }

  width = encoding.sample_bytes
  var end = quiet_suffix_start(samples, large_group, encoding, ceiling)
  end = quiet_suffix_start(samples[..end], small_group, encoding, ceiling)
  while end >= width {
    invariant end % width == 0 and is_quiet(samples, end, samples.size, encoding, ceiling)

    end -= width
    if magnitude(samples, end, encoding) > ceiling { return end }
  }

  none
}

// Returns the size in bytes of the quiet groups of `count` samples that come first.
inline fn quiet_prefix(samples: [u8], count: Size, encoding: Encoding, ceiling: u32) -> Size {
  claim result <= samples.size and result % encoding.sample_bytes == 0
  claim is_quiet(samples, 0, result, encoding, ceiling)

  size = count * encoding.sample_bytes
  var at: Size = 0
  while at + size <= samples.size
      and is_quiet_group(samples[at..at + size], count, encoding, ceiling) {
    at += size
  }

  at
}

// Returns the offset of the quiet groups of `count` samples that come last.
inline fn quiet_suffix_start(samples: [u8], count: Size, encoding: Encoding, ceiling: u32) -> Size {
  proved require samples.size % encoding.sample_bytes == 0
  claim result <= samples.size and result % encoding.sample_bytes == 0
  claim is_quiet(samples, result, samples.size, encoding, ceiling)

  size = count * encoding.sample_bytes
  var end = samples.size
  while end >= size and is_quiet_group(samples[end - size..end], count, encoding, ceiling) {
    end -= size
  }

  end
}

inline fn is_quiet_group(group: [u8], count: Size, encoding: Encoding, ceiling: u32) -> Bool {
  require group.size == count * encoding.sample_bytes
  claim if result { is_quiet(group, 0, group.size, encoding, ceiling) }

  // A vector holds twice as many of these at their own width.
  if encoding is :s16 {
    var narrow_peak: u16 = 0
    for k in 0..count {
      narrow_peak = max(narrow_peak, i16.wrap(group.load_le16(2 * k)).abs())
    }

    return narrow_peak <= ceiling
  }

  var peak: u32 = 0
  for k in 0..count {
    invariant is_quiet(group, 0, k * encoding.sample_bytes, encoding, peak)

    peak = max(peak, magnitude(group, k * encoding.sample_bytes, encoding))
  }

  peak <= ceiling
}

// A float's magnitude is its bits without the sign. Those are ordered as the floats are, with NaN
// above them all, so a damaged sample is kept.
inline fn magnitude(samples: [u8], at: Size, encoding: Encoding) -> u32 {
  require at + encoding.sample_bytes <= samples.size
  claim result == plain_magnitude(samples, at, encoding)

  match encoding {
    :s16 => i16.wrap(samples.load_le16(at)).abs()
    // At the top of a word the sign is already in place, so a vector loads with one shuffle.
    :s24 => i32.wrap(u32(samples.load_le16(at)) << 8 | u32(samples[at + 2]) << 24).abs() >> 8
    :s32 => i32.wrap(samples.load_le32(at)).abs()
    :f32 => samples.load_le32(at) & 0x7fff_ffff
  }
}

// What the searches are proved against. It decodes one sample by arithmetic on its bytes.
spec fn plain_magnitude(samples: [u8], at: Int, encoding: Encoding) -> Int {
  require 0 <= at and at + encoding.sample_bytes <= samples.size

  low = Int(samples[at]) + 0x100 * Int(samples[at + 1])
  (bits, sign_bit) = match encoding {
    :s16 => (low, 0x8000)
    :s24 => (low + 0x1_0000 * Int(samples[at + 2]), 0x80_0000)
    :s32 | :f32 =>
      (low + 0x1_0000 * Int(samples[at + 2]) + 0x100_0000 * Int(samples[at + 3]), 0x8000_0000)
  }

  if bits < sign_bit {
    bits
  } else if encoding is :f32 {
    bits - sign_bit
  } else {
    2 * sign_bit - bits
  }
}

spec fn is_above(samples: [u8], at: Int, encoding: Encoding, ceiling: Int) -> Bool {
  0 <= at <= samples.size - encoding.sample_bytes
    and at % encoding.sample_bytes == 0
    and plain_magnitude(samples, at, encoding) > ceiling
}

spec fn is_quiet(samples: [u8], from: Int, to: Int, encoding: Encoding, ceiling: Int) -> Bool {
  every at in from..to { not is_above(samples, at, encoding, ceiling) }
}

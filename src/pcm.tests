import sim

// Encodes a fraction of full scale.
fn encode(level: F64, encoding: Encoding) -> List<u8> {
  if encoding is :f32 { return copy F32(level).bits().le_bytes()[..] }
  bits = 8 * encoding.sample_bytes
  value = (level * F64(1 << (bits - 1))).to_int() else panic("the level is finite")
  List.filled_by(encoding.sample_bytes, i => u8.wrap(value >> (8 * i)))
}

fn is_loud(sample: [u8], encoding: Encoding, threshold: Decibels) -> Bool {
  gate = Gate(encoding, threshold)
  alone = gate.first_loud(sample) is not none

  // The vector code has to agree.
  many = List.filled(large_group, copy sample).flatten()
  expect (gate.first_loud(many) is not none) == alone
  expect (gate.last_loud(many) is not none) == alone
  alone
}

test "a sample at the threshold is silent, and the next one up is loud" {
  // These are a thousandth of full scale, rounded down.
  (encoding, ceiling) = each((Encoding.s16, 32), (Encoding.s24, 8388), (Encoding.s32, 2_147_483))
  (sign, excess) = (each(1, -1), each(0, 1))
  sample = u32.wrap(sign * (ceiling + excess)).le_bytes()
  expect is_loud(sample[..encoding.sample_bytes], encoding, -60.0) == (excess == 1)
}

test "half of full scale is above -6.0206 dB, in every encoding" {
  encoding = each(Encoding.all)
  expect is_loud(encode(each(0.5, -0.5), encoding), encoding, -6.0206)
}

// Returns a positive sample's value, as a fraction of full scale.
fn decode(bits: u32, encoding: Encoding) -> F64 {
  if encoding is :f32 { return F64(F32.from_bits(bits)) }
  F64(bits) / F64(1 << (8 * encoding.sample_bytes - 1))
}

test "at any threshold, a sample is loud just when it's above the level" (encoding: Encoding) {
  threshold = -0.01 - F64(Sim.below(sim.one_of([1_000_000, 10_000_000]))) / 10_000.0
  level = F64(10).pow(threshold / 20.0)
  near = (encode(level, encoding) + [0, 0]).load_le32(0)
  for bits in max(near, 1) - 1..=near + 1 {
    sample = bits.le_bytes()[..encoding.sample_bytes]
    expect is_loud(sample, encoding, threshold) == (decode(bits, encoding) > level)
  }
}

test "at 0 dB even the lowest sample is silent" {
  encoding = each(Encoding.all)
  expect not is_loud(encode(-1.0, encoding), encoding, 0.0)
}

test "at a very low threshold only zero is silent" {
  encoding = each(Encoding.all)
  expect not is_loud(encode(each(0.0, -0.0), encoding), encoding, -1000.0)
  expect is_loud(u32(1).le_bytes()[..encoding.sample_bytes], encoding, -1000.0)
}

test "a float that's over full scale or isn't a number is loud" {
  bits: u32 = each(0x3f80_0001, 0x7f80_0000, 0xff80_0000, 0x7fc0_0000, 0xffff_ffff)
  expect is_loud(bits.le_bytes(), :f32, 0.0)
}

test "the searches find the first and last clicks in hiss" (
  encoding: Encoding,
  length: u8,
  clicks: List<u8>,
) {
  // These are spread out, so that they reach across several groups.
  spread = each(1, 5)
  loud = List.filled_by(spread * length, at => at % spread == 0 and clicks.has(u8(at / spread)))
  var samples = List<u8>()
  for at, is_click in loud {
    sign = if at % 3 == 0 { -1.0 } else { 1.0 }
    samples.append(encode(sign * (if is_click { 0.0011 } else { 0.0009 }), encoding))
  }

  gate = Gate(encoding, -60.0)
  expect gate.first_loud(samples) == loud.find(true).map(at => at * encoding.sample_bytes)
  expect gate.last_loud(samples)
    == loud.find_last_where(is_click => is_click).map(at => at * encoding.sample_bytes)
}

// The plain version decodes one sample at a time, and returns the offsets of all that are loud.
fn plain_loud_offsets(samples: [u8], encoding: Encoding, ceiling: Int) -> List<Size> {
  half = 1 << (8 * encoding.sample_bytes - 1)
  var offsets = List<Size>()
  for at in 0..samples.size by encoding.sample_bytes {
    var bits = 0
    for byte in reverse samples[at..at + encoding.sample_bytes] { bits = bits * 256 + byte }
    level = if bits < half {
      bits
    } else if encoding is :f32 {
      bits - half
    } else {
      2 * half - bits
    }

    if level > ceiling { offsets.push(at) }
  }

  offsets
}

test "the searches agree with the plain version at any threshold" (encoding: Encoding) {
  half = 1 << (8 * encoding.sample_bytes - 1)
  ceiling = sim.one_of([0, 255, 256, half - 1, half, Sim.below(half), Sim.below(half / 1000)])
  count = sim.one_of([Sim.below(4 * large_group), Sim.below(4) * large_group])
  strays = List.filled_by(Sim.below(4), _ => Sim.below(count + 1))
  stray = sim.one_of([ceiling + 1, -ceiling - 1, -half, Sim.below(2 * half)])
  var samples = List<u8>()
  for at in 0..count {
    level = at * 7919 % (ceiling + 1)
    negative = if encoding is :f32 { half + level } else { -level }
    value = if strays.has(at) { stray } else if at % 2 == 0 { ceiling - level } else { negative }
    samples.extend(u32.wrap(value).le_bytes()[..encoding.sample_bytes])
  }

  gate = Gate { encoding, ceiling: u32(ceiling) }
  loud = plain_loud_offsets(samples, encoding, ceiling)
  expect gate.first_loud(samples) == loud.first()
  expect gate.last_loud(samples) == loud.last()
}

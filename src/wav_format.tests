import ./wav_model { extensible_format, number, plain_format }

fn patched(take body: List<u8>, at: Size, value: Int) -> List<u8> {
  body[at..at + 2].copy_from(number(value, 2))
  body
}

test "each encoding is read from a plain or an extensible chunk, and no other is" {
  (tag, bits) = (each(0, 1, 2, 3, 6, 7, 0x55, 0x101), each(0, 8, 12, 16, 20, 24, 32, 64))
  body = each(plain_format(tag, bits, 3, 96_000), extensible_format(tag, bits, 3, 96_000))
  expected: Encoding? = match (tag, bits) {
    (1, 16) => :s16
    (1, 24) => :s24
    (1, 32) => :s32
    (3, 32) => :f32
    else => none
  }

  if expected is some(encoding) {
    expect parse(body) == Format { encoding, channels: 3, rate: 96_000 }
    expect parse(body + [0, 0, 7]) == parse(body)
  } else {
    expect parse(body) fails :unknown_encoding(_, _)
  }
}

test "a chunk that's cut short anywhere is refused" {
  body = each(plain_format(1, 16, 2, 48_000), extensible_format(1, 16, 2, 48_000))
  for size in 0..body.size { expect parse(body[..size]) fails :too_short }
}

test "an impossible format is refused" {
  expect parse(plain_format(1, 16, 0, 48_000)) fails :no_channels
  expect parse(plain_format(1, 16, 2, 0)) fails :no_rate
  expect parse(patched(plain_format(1, 24, 2, 48_000), 12, 8)) fails :wrong_frame_size(8, 6)
  expect parse(plain_format(1, 32, 16_385, 1)) fails :wrong_frame_size(4, 65_540)
}

test "an extension is checked, and its valid bits don't change the encoding" {
  body = extensible_format(1, 32, 2, 48_000)
  expect parse(patched(body, 18, each(0, 24))).encoding == :s32
  expect parse(patched(body, 18, 33)) fails :too_many_valid_bits(33, 32)
  expect parse(patched(body, 16, 21)) fails :too_short
  for at in 26..40 by 2 { expect parse(patched(body, at, 0x1234)) fails :unknown_guid }
}

test "a plain chunk is written for each format that fits one" {
  expect Format { encoding: :f32, channels: 2, rate: 44_100 }.plain_body()
    == plain_format(3, 32, 2, 44_100)
  expect Format { encoding: :s24, channels: 21_845, rate: 65_537 }.plain_body()
    == plain_format(1, 24, 21_845, 65_537)
  expect Format { encoding: :s16, channels: 32_768, rate: 1 }.plain_body() is none
  expect Format { encoding: :s16, channels: 1, rate: 1 << 31 }.plain_body() is none
}

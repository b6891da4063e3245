// WAV files, built in the obvious way. It shares no code with the program.
import codec

pub fn number(value: Int, bytes: Size) -> List<u8> {
  List.filled_by(bytes, i => u8.wrap(value >> (8 * i)))
}

pub fn plain_format(tag: Int, bits: Int, channels: Int, rate: Int) -> List<u8> {
  frame = channels * bits / 8
  [(tag, 2), (channels, 2), (rate, 4), (rate * frame, 4), (frame, 2), (bits, 2)].flat_map(
    ((value, bytes)) => number(value, Size(bytes))
  )
}

pub fn extensible_format(tag: Int, bits: Int, channels: Int, rate: Int) -> List<u8> {
  guid = codec.from_hex("00001000800000aa00389b71") else panic("it's hex")
  extension = number(22, 2) + number(bits, 2) + number(3, 4) + number(tag, 4) + guid
  plain_format(0xfffe, bits, channels, rate) + extension
}

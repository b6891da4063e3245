// The body of a WAV's `fmt ` chunk. Its numbers are little-endian.
//
//    0  tag, for the encoding     12  bytes in a frame     An extensible one goes on:
//    2  channels                  14  bits in a sample     16  size of the rest   20  speaker mask
//    4  frames in a second                                 18  valid bits         24  a GUID
//    8  bytes in a second
import ./pcm { Channels, Encoding }
import ./recording { Extent }
import ./timecode { Rate }

const plain_bytes = 16
const integer_tag = 1
const float_tag = 3
const extensible_tag = 0xfffe

// `parse` looks at no more than this.
pub const extensible_bytes = 40

// An extensible format's GUID is its real tag, followed by this.
const guid_suffix: [u8; 14] = [0, 0, 0, 0, 0x10, 0, 0x80, 0, 0, 0xaa, 0, 0x38, 0x9b, 0x71]

pub data Format { encoding: Encoding, channels: Channels, rate: Rate }

// A whole body. It can be of any size, so what wasn't parsed is left in the file.
pub data FormatChunk { head: List<u8>, rest: Extent = Extent { start: 0, size: 0 } }

pub type BadFormat =
  | too_short
  | unknown_guid
  | unknown_encoding(tag: u16, bits: u16)
  | too_many_valid_bits(valid: u16, bits: u16)
  | no_channels
  | no_rate
  | wrong_frame_size(stated: u16, needed: Int)

pub BadFormat is Shown {
  fn text(self) -> LogLine {
    match self {
      :too_short => "its fmt chunk is too short"
      :unknown_guid => "its encoding is neither plain integers nor plain floats"
      :unknown_encoding(tag, bits) =>
        "its encoding ({bits} bits, format tag {tag}) isn't s16, s24, s32 or f32"
      :too_many_valid_bits(valid, bits) =>
        "its samples of {bits} bits can't have {valid} valid ones"
      :no_channels => "it has no channels"
      :no_rate => "its rate is 0"
      :wrong_frame_size(stated, needed) =>
        "its frame size is given as {stated} bytes, but its format needs {needed}"
    }
  }
}

pub fn Format.frame_bytes(self) -> Size { @encoding.sample_bytes * @channels }

pub fn FormatChunk.size(self) -> Size { @head.size + @rest.size }

// Says whether a chunk's body gives this format, with a frame size that fits it.
pub spec fn describes(body: [u8], format: Format) -> Bool {
  tag = if body.le16(0) == 0xfffe { body.le16(24) } else { body.le16(0) }
  bytes = format.encoding.sample_bytes
  tag == (if format.encoding is :f32 { 3 } else { 1 })
    and body.le16(2) == format.channels
    and body.le32(4) == format.rate
    and body.le16(12) == bytes * format.channels
    and body.le16(14) == 8 * bytes
}

pub fn parse(body: [u8]) -> Format {
  claim if succeeds { describes(body, result) }
  claim never panics

  if body.size < plain_bytes { fail BadFormat.too_short }
  (tag, bits) = (real_tag(body), body.load_le16(14))
  format = Format {
    encoding: encoding_of(tag, bits) else fail BadFormat.unknown_encoding(tag, bits),
    channels: Channels.of(body.load_le16(2)) else fail BadFormat.no_channels,
    rate: Rate.of(body.load_le32(4)) else fail BadFormat.no_rate,
  }

  stated = body.load_le16(12)
  if stated != format.frame_bytes() {
    fail BadFormat.wrong_frame_size(stated, format.frame_bytes())
  }

  format
}

fn real_tag(body: [u8]) -> u16 {
  require body.size >= plain_bytes

  if body.load_le16(0) != extensible_tag { return body.load_le16(0) }
  if body.size < extensible_bytes or body.load_le16(16) < 22 { fail BadFormat.too_short }
  if body[26..40] != guid_suffix { fail BadFormat.unknown_guid }

  // The valid bits are a sample's highest, so having fewer doesn't change how it's read.
  (bits, valid) = (body.load_le16(14), body.load_le16(18))
  if valid > bits { fail BadFormat.too_many_valid_bits(valid, bits) }
  body.load_le16(24)
}

fn encoding_of(tag: u16, bits: u16) -> Encoding? {
  Encoding.all.first_where(
    encoding => tag_of(encoding) == tag and 8 * encoding.sample_bytes == bits
  )
}

table tag_of(encoding: Encoding) -> u16 {
  :s16 or :s24 or :s32 => integer_tag
  :f32                 => float_tag
}

// Returns a plain chunk's body, or none if a frame or a second is too large for its field.
pub fn Format.plain_body(self) -> List<u8>? {
  claim (result is none) == (@frame_bytes() >= 1 << 16 or @rate * @frame_bytes() >= 1 << 32)
  claim if result is some(body) {
    body.size == 16 and describes(body, self) and body.le32(8) == @rate * @frame_bytes()
  }

  var body = List<u8>()
  body.put_le16(tag_of(@encoding))
  body.put_le16(u16(@channels))
  body.put_le32(u32(@rate))
  body.put_le32(try u32.of(@rate * @frame_bytes()))
  body.put_le16(try u16.of(@frame_bytes()))
  body.put_le16(u16(8 * @encoding.sample_bytes))
  body
}

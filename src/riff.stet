// A WAV begins with RIFF, RF64 or BW64, a size and WAVE. Chunks fill the rest. Each has four bytes
// of name, four of size, a body of that size, and a pad byte if the size is odd.

pub const signature_bytes = 12
pub const chunk_header_bytes = 8

// RF64's `ds64` chunk has 64 bits each for the file's size, the audio's size and the frame count,
// and then 32 for the length of a table of other sizes.
pub const ds64_bytes = 28

pub fn padded(size: Size) -> Size { size + size % 2 }

pub fn chunk_header(name: [u8; 4], size: u32) -> List<u8> { concat([name, size.le_bytes()]) }

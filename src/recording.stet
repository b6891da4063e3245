// Places in the recording, and reads of the bytes around its samples.
import io

// A stretch of the recording, in bytes.
pub data Extent { start: Size, size: Size }

pub fn Extent.end(self) -> Size { @start + @size }

// Reads bytes that the file's size says are there.
pub fn read_bytes(input: io.File, at: Size, size: Size) -> List<u8> {
  claim never uses files except [io.File.read_exact]
  claim before io.File.read_exact(_, from, count) { from == at and count == size }
  claim if succeeds {
    last io.File.read_exact returned some(bytes) and result == bytes and result.size == size
  }

  input.read_exact(at, size) else fail input.error(:changed)
}

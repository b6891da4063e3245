// A WAV's markers: a `cue ` chunk with a point for each take, and a `LIST` with a label for each.
//
// They follow the audio, so they have no place until the pass is over. To keep them out of memory
// until then, they're read back from the finished take list, a batch at a time.
import io
import ./riff { chunk_header, chunk_header_bytes }
import ./take_list { Entry, Layout }

const max_markers = 1_000_000
const last_marked_frame = 0xffff_ffff
const point_bytes = 24
const batch_takes = 1024

// Each chunk has a header and one more field before its items.
const items_offset = chunk_header_bytes + 4

pub data TakeList { file: read io.File, layout: Layout, takes: Size }

// Writes both chunks from `start`, or neither if there are no takes. Returns where they end.
pub fn write(list: TakeList, audio: io.File, start: Size) -> Size {
  claim never uses files except [io.File.write_at, io.File.read_exact]
  claim before io.File.read_exact(file, _, _) { file.name == list.file.name }

  // What it returns is where the file ends.
  claim if succeeds { result >= start }
  claim if succeeds {
    (every io.File.write_at(_, at, bytes) returned _ { at + bytes.size <= result })
      and (result == start
        or any io.File.write_at(_, at, bytes) returned _ { at + bytes.size == result })
  }

  count = list.count_marked()
  if count == 0 { return start }
  labels_start = start + items_offset + count * point_bytes
  var end = labels_start + items_offset
  for first in 0..count by batch_takes {
    invariant every io.File.write_at(_, at, bytes) returned _ { at + bytes.size <= end }
    invariant end == labels_start + items_offset
      or any io.File.write_at(_, at, bytes) returned _ { at + bytes.size == end }

    (points, labels) = list.encode(first, min(first + batch_takes, count))
    audio.write_at(start + items_offset + first * point_bytes, points)
    audio.write_at(end, labels)
    end += labels.size
  }

  audio.write_at(start, opening("cue ", labels_start - start, u32(count).le_bytes()))
  audio.write_at(labels_start, opening("LIST", end - labels_start, "adtl"))
  end
}

// Returns what comes before the items, in a chunk that takes up `bytes` in all.
fn opening(name: [u8; 4], bytes: Size, field: [u8; 4]) -> List<u8> {
  concat([chunk_header(name, u32(bytes - chunk_header_bytes)), field])
}

// The takes are in order, so those that get a marker come first.
fn TakeList.count_marked(self) -> Size {
  var low: Size = 0, high: Size = min(@takes, max_markers)
  while low < high {
    middle = (low + high) / 2
    line = @read_lines(middle, middle + 1)
    if @parse(line).output_start <= last_marked_frame { low = middle + 1 } else { high = middle }
  }

  low
}

// Returns the cue points and the labels of the takes from index `first` up to `end`.
fn TakeList.encode(self, first: Size, end: Size) -> (List<u8>, List<u8>) {
  require first <= end
  claim if succeeds { result.0.size == (end - first) * point_bytes }

  (lines, width) = (@read_lines(first, end), @layout.line_bytes())
  var points = List<u8>(), labels = List<u8>()
  for i in 0..end - first {
    entry = @parse(lines[i * width..(i + 1) * width])
    if entry.number != first + i + 1 or entry.output_start > last_marked_frame {
      fail @file.error(:changed)
    }

    add_point(edit points, entry)
    add_label(edit labels, entry)
  }

  (points, labels)
}

fn TakeList.read_lines(self, first: Size, end: Size) -> List<u8> {
  (from, to) = (@layout.offset(first), @layout.offset(end))
  @file.read_exact(from, to - from) else fail @file.error(:changed)
}

fn TakeList.parse(self, line: [u8]) -> Entry { @layout.parse(line) else fail @file.error(:changed) }

// Editors differ in which of a point's two positions they read, so both are set.
fn add_point(edit points: List<u8>, entry: Entry) {
  points.put_le32(u32(entry.number))
  points.put_le32(u32(entry.output_start))
  points.extend("data")
  points.put_le64(0)  // The offsets of a chunk and a block, which plain audio doesn't have.
  points.put_le32(u32(entry.output_start))
}

// A label has its point's number, and text that ends in a zero.
fn add_label(edit labels: List<u8>, entry: Entry) {
  text = concat(["Take {entry.number} at ", entry.source_time, [0]])
  labels.extend(chunk_header("labl", u32(4 + text.size)))
  labels.put_le32(u32(entry.number))
  labels.extend(text)
  if text.size % 2 == 1 { labels.push(0) }
}

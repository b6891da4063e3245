// The take list is a table whose lines are all the same length. So a take's index says where its
// line belongs in the file, and any worker can write it there.
import ./tally { Take }
import ./timecode { Rate }

const headings = ["take", "source_start", "output_start", "frames", "source_time", "duration"]

pub type Layout { rate: Rate, cell_width: Size }

// What a marker needs from a take's line.
pub data Entry { number: Size, output_start: Size, source_time: [u8] }

// Makes the columns wide enough for anything in a recording of this length.
pub fn Layout.new(recording_frames: Size, rate: Rate) -> Layout {
  var widest = max("{recording_frames}".size, timecode.format(recording_frames, rate).size)
  for heading in headings { widest = max(widest, heading.size) }
  Layout { rate, cell_width: widest + 1 }
}

// Every line has this length, including the header.
pub fn Layout.line_bytes(self) -> Size {
  claim result == @plain_line_bytes()

  headings.size * @cell_width + 1
}

// Returns the offset of a take's line, which is also the size of a list of that many takes.
pub fn Layout.offset(self, index: Size) -> Size {
  claim result == (1 + index) * @plain_line_bytes()

  (1 + index) * @line_bytes()
}

pub fn Layout.header(self) -> Text {
  claim result.size == @plain_line_bytes()

  var text = ""
  for heading in headings { @add_cell(edit text, heading) }
  text + "\n"
}

pub fn Layout.lines(self, takes: [Take]) -> Text {
  // Each line fills just its own place, and begins with its take's numbers.
  claim result.size == takes.size * @plain_line_bytes()
  claim every i, row in takes {
    appears_at(result, @number_cells(row), i * @plain_line_bytes())
  }

  var text = ""
  for done, row in takes {
    invariant text.size == done * @plain_line_bytes()

    for number in [row.index + 1, row.source_start, row.output_start, row.frames] {
      @add_cell(edit text, "{number}")
    }

    for frames in [row.source_start, row.frames] {
      @add_cell(edit text, timecode.format(frames, @rate))
    }

    text.push('\n')
  }

  text
}

// Returns none if this isn't a take's line.
pub fn Layout.parse(self, line: [u8]) -> Entry? {
  if line.size != @line_bytes() { return none }
  Entry {
    number: try Size.of(try @cell(line, 0).parse_digits(10)),
    output_start: try Size.of(try @cell(line, 2).parse_digits(10)),
    source_time: @cell(line, 4),
  }
}

fn Layout.cell(self, line: [u8], column: Size) -> [u8] {
  line[column * @cell_width..(column + 1) * @cell_width].trim_start()
}

fn Layout.add_cell(self, edit text: Text, cell: Str) {
  require cell.size < @cell_width
  claim text == old text + @padded(cell)

  for _ in cell.size..@cell_width { text.push(' ') }
  text.add(cell)
}

// What the claims take for the length of a line: six cells and a newline.
pub spec fn Layout.plain_line_bytes(self) -> Int { 6 * @cell_width + 1 }

spec fn Layout.number_cells(self, row: Take) -> [u8] {
  @padded(signed_decimal(row.index + 1))
    + @padded(signed_decimal(row.source_start))
    + @padded(signed_decimal(row.output_start))
    + @padded(signed_decimal(row.frames))
}

spec fn Layout.padded(self, cell: [u8]) -> [u8] {
  repeated_byte(' ', max(@cell_width - cell.size, 0)) + cell
}

test "a list, worked by hand" {
  layout = Layout(480_000, 48_000)
  first = Take { index: 0, source_start: 96_000, output_start: 0, frames: 12_000 }
  expect layout.header()
    == "         take source_start output_start       frames  source_time     duration\n"
  expect layout.lines([first])
    == "            1        96000            0        12000  0:00:02.000  0:00:00.250\n"
}

test "the largest values fit their columns" (frames: Size, rate: Rate) {
  layout = Layout(frames, rate)
  widest = Take { index: max(frames - 1, 0), source_start: frames, output_start: frames, frames }
  expect layout.header().size == layout.offset(0)
  expect layout.lines([widest]).size == layout.offset(1) - layout.offset(0)
  expect layout.lines([widest]).size == layout.line_bytes()
  expect layout.lines([widest]).words().count() == 6
}

test "a line reads back as it was written" (index: u32, source: u32, output: u32, rate: Rate) {
  layout = Layout(1 << 32, rate)
  line = layout.lines([Take { index, source_start: source, output_start: output, frames: 1 }])
  time = timecode.format(source, rate)
  expect layout.parse(line)
    == Entry { number: Int(index) + 1, output_start: output, source_time: time }
}

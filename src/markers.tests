import system { FakeDisk }
import ./tally { Take }
import ./wav_model { Marker }

with Fs, Disk, FileInfo, FileControl = FakeDisk.new()

const layout = Layout(1 << 40, 1000)

// Lists takes that start at these output frames, and 62 seconds into the source.
fn save_list(starts: [Size]) {
  takes = List.filled_by(starts.size, index => {
    Take { index, source_start: 62_000, output_start: starts[index], frames: 1 }
  })

  io.save("takes", layout.header() + layout.lines(takes))
}

fn markers_after_audio(takes: Size) -> List<u8> {
  io.save("audio", "samples!")
  list = io.open("takes")
  end = write(TakeList { file: list, layout, takes }, io.open_to_write("audio"), 8)
  file = io.read("audio")
  expect end == file.size and file.starts_with("samples!")
  copy file[8..]
}

fn expected(starts: [Size]) -> List<u8> {
  wav_model.markers(List.filled_by(starts.size, i => Marker {
    at: starts[i],
    label: "Take {i + 1} at 0:01:02.000",
  }))
}

test "a marker, worked by hand" {
  save_list([0x0102])
  expect markers_after_audio(1) == concat([
    "cue ",
    [28, 0, 0, 0],
    [1, 0, 0, 0],
    [1, 0, 0, 0],
    [2, 1, 0, 0],
    "data",
    [0; 8],
    [2, 1, 0, 0],
    "LIST",
    [38, 0, 0, 0],
    "adtl",
    "labl",
    [26, 0, 0, 0],
    [1, 0, 0, 0],
    "Take 1 at 0:01:02.000",
    [0],
  ])
}

test "each take gets a marker, however many batches they fill" {
  starts = List.filled_by(each(0, 1, 10, 1023, 1024, 1025, 2049), i => Size(3 * i))
  save_list(starts)
  expect markers_after_audio(starts.size) == expected(starts)
}

test "a take that starts past frame 4,294,967,295 gets no marker" {
  (marked, unmarked) = (each(1..=6), each(0..=6))
  starts = List.filled_by(marked + unmarked, i => Size(4_294_967_296 - marked + i))
  save_list(starts)
  expect markers_after_audio(starts.size) == expected(starts[..marked])
}

test "a take list that has been tampered with fails the run" {
  save_list([0, 5])
  expect markers_after_audio(3) fails io.Error { reason: :changed, .. }
  io.save("takes", "x".repeat(1000))
  expect markers_after_audio(2) fails io.Error { reason: :changed, .. }
}

test "so does one that's out of order" {
  save_list([1 << 32, 0, 1])
  expect markers_after_audio(3) fails io.Error { reason: :changed, .. }
  save_list([0, 5])
  io.save("takes", io.read_text("takes").replace(" 2 ", " 1 "))
  expect markers_after_audio(2) fails io.Error { reason: :changed, .. }
}

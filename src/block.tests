import ./model { Runs, SmallMinimum, drawn }

// Condenses a recording one block after another, and compares the results with the model's.
fn check_in_order(loud: [Bool], block_frames: Size, minimum: Minimum) {
  rule = Rule(:s16, 2, -60.0, minimum)
  var so_far = Tally {}, output = List.filled(4 * loud.size, u8(0)), takes = List<Take>()
  for chunk in model.recording(loud).chunks(4 * block_frames) {
    var samples = copy chunk
    scan = rule.scan(samples)
    placement = scan.place(so_far, minimum)
    size = rule.pack(edit samples, placement.spans)
    output[4 * placement.at..][..size].copy_from(samples[..size])
    takes.extend(placement.ended_takes)
    so_far = so_far.after(scan.summary(minimum), minimum)
  }

  totals = so_far.finish(minimum)
  if totals.last_take is some(last) { takes.push(last) }
  expect output[..4 * totals.kept] == model.condensed(loud, minimum)
  expect takes.map(t => (t.source_start, t.output_start, t.frames)) == model.takes(loud, minimum)
  expect takes.map(t => t.index) == List.filled_by(takes.size, i => i)
}

test "a scan joins sounds across short silences only" {
  scan = Rule(:s16, 2, -60.0, 3).scan(model.recording(drawn(".#..#...##.")))
  expect scan.sounds == [Span { start: 1, end: 5 }, Span { start: 8, end: 10 }]
}

test "every recording of eight frames matches the model" {
  for bits in 0..256 {
    loud = List.filled_by(8, at => (bits >> at) & 1 == 1)
    for block_frames in [1, 2, 3, 8] {
      for minimum in [1, 2, 3, 5, 8, Int.max_value()] {
        check_in_order(loud, block_frames, minimum)
      }
    }
  }
}

test "longer recordings match the model" (runs: Runs, minimum: SmallMinimum) {
  for block_frames in [1, 7, 200] { check_in_order(model.expand(runs), block_frames, minimum) }
}

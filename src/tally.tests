import ./model { Runs, SmallMinimum, drawn }

fn summary_of(loud: [Bool], minimum: Minimum) -> Summary {
  var summary = Summary {}
  for is_loud in loud {
    summary = summary.join(if is_loud { Summary.sound(1) } else { Summary.silence(1) }, minimum)
  }

  summary
}

fn totals_of(loud: [Bool], block_frames: Size, minimum: Minimum) -> Totals {
  var tally = Tally {}
  for block in loud.chunks(block_frames) {
    tally = tally.after(summary_of(block, minimum), minimum)
  }

  tally.finish(minimum)
}

test "a silence is cut when it reaches the minimum, in however many blocks" {
  block_frames = each(1..=8)
  expect totals_of(drawn("#....#"), block_frames, 5).removed == 0
  expect totals_of(drawn("#.....#"), block_frames, 5).removed == 5
  expect totals_of(drawn(".....#....."), block_frames, 5).removed == 10
  expect totals_of(drawn("....#...."), block_frames, 5).removed == 0
}

test "a silent recording is one take if it's too short to cut" {
  whole = Take { index: 0, source_start: 0, output_start: 0, frames: 2 }
  expect totals_of([], 1, 3) == Totals { kept: 0, removed: 0, last_take: none }
  expect totals_of(drawn(".."), 1, 3) == Totals { kept: 2, removed: 0, last_take: whole }
  expect totals_of(drawn("..."), 1, 3) == Totals { kept: 0, removed: 3, last_take: none }
}

test "the tally matches the model" (runs: Runs, minimum: SmallMinimum) {
  loud = model.expand(runs)
  kept = model.kept_frames(loud, minimum).size
  takes = model.takes(loud, minimum)
  for block_frames in [1, 3, 20, 200] {
    totals = totals_of(loud, block_frames, minimum)
    expect (totals.kept, totals.removed) == (kept, loud.size - kept)
    expect totals.last_take == takes.last().map(((source_start, output_start, frames)) => {
      Take { index: takes.size - 1, source_start, output_start, frames }
    })
  }
}

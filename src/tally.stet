// The arithmetic of cutting silence. Every length is in frames.
//
// A Tally is what one thread would know after reading from the start of the recording to some
// point. A Summary is what a worker can know about a stretch without having seen what precedes it.

// The length of the shortest silence that's cut.
pub type Minimum = Int where it >= 1

pub fn is_long(silence: Size, minimum: Minimum) -> Bool { silence >= minimum }

pub data Tally {
  kept: Size = 0,
  removed: Size = 0,
  open_silence: Size = 0,  // The silence since the last sound, which isn't kept or removed yet.
  takes: Size = 0,
  last_take_frames: Size = 0,
} where takes <= kept, last_take_frames <= kept, (takes == 0) == (last_take_frames == 0)

pub data Summary {
  lead: Size = 0,  // The silence before the first sound, or the whole stretch if it has no sound.
  rest: Tally? = none,  // The tally of a thread that began at the first sound.
} where if rest is some(sound) { sound.takes >= 1 }

// A part of the recording that's kept, with a cut or an end of the recording on each side.
pub data Take { index: Size, source_start: Size, output_start: Size, frames: Size }

pub data Totals { kept: Size, removed: Size, last_take: Take? }

pub fn Totals.takes(self) -> Size { @last_take.map(last => last.index + 1) else 0 }

pub fn Summary.silence(frames: Size) -> Summary { Summary { lead: frames } }

// A stretch that begins and ends with sound, and has no long silence in it.
pub fn Summary.sound(frames: Size) -> Summary {
  require frames >= 1

  Summary { rest: Tally { kept: frames, takes: 1, last_take_frames: frames } }
}

// Returns the summary of this stretch followed by the next.
pub fn Summary.join(self, next: Summary, minimum: Minimum) -> Summary {
  claim result.frames() == @frames() + next.frames()

  rest = @rest else return Summary { lead: @lead + next.lead, rest: next.rest }
  Summary { lead: @lead, rest: rest.after(next, minimum) }
}

// Returns the tally at the end of the next stretch.
pub fn Tally.after(self, next: Summary, minimum: Minimum) -> Tally {
  // No frame is lost or counted twice, and no decision is taken back.
  claim result.frames() == @frames() + next.frames()
  claim result.kept >= @kept and result.removed >= @removed and result.takes >= @takes

  // The silence across the boundary is judged by its full length, once sound has ended it.
  claim if next.rest is some(sound) {
    silence = @open_silence + next.lead
    result.removed == @removed + sound.removed + (if silence >= minimum { silence } else { 0 })
  } else {
    result.kept == @kept and result.removed == @removed
  }

  // The silence at the end of a stretch is carried whole into the next.
  claim if next.rest is some(sound) { result.open_silence == sound.open_silence }

  gap = @open_silence + next.lead
  rest = next.rest else return Tally { ..self, open_silence: gap }
  if is_long(gap, minimum) {
    return Tally {
      ..rest,
      kept: @kept + rest.kept,
      removed: @removed + gap + rest.removed,
      takes: @takes + rest.takes,
    }
  }

  // The gap is a pause, so the takes on either side of it are one.
  carried = if rest.takes == 1 { @last_take_frames + gap } else { 0 }
  Tally {
    kept: @kept + gap + rest.kept,
    removed: @removed + rest.removed,
    open_silence: rest.open_silence,
    takes: @takes + rest.takes - Int(@takes > 0),
    last_take_frames: carried + rest.last_take_frames,
  }
}

// Returns the totals of a recording that ends here.
pub fn Tally.finish(self, minimum: Minimum) -> Totals {
  claim result.kept + result.removed == @frames()
  claim result.removed == @removed + (if @open_silence >= minimum { @open_silence } else { 0 })

  if is_long(@open_silence, minimum) {
    return Totals { kept: @kept, removed: @removed + @open_silence, last_take: @last_take() }
  }

  ended = Tally {
    kept: @kept + @open_silence,
    removed: @removed,
    takes: @takes + Int(@takes == 0 and @open_silence > 0),
    last_take_frames: @last_take_frames + @open_silence,
  }

  Totals { kept: ended.kept, removed: ended.removed, last_take: ended.last_take() }
}

// Returns the latest take, as far as it's known to reach.
pub fn Tally.last_take(self) -> Take? {
  if @takes == 0 { return none }
  output_start = @kept - @last_take_frames
  Take {
    index: @takes - 1,
    source_start: output_start + @removed,
    output_start,
    frames: @last_take_frames,
  }
}

pub spec fn Tally.frames(self) -> Int { @kept + @removed + @open_silence }

pub spec fn Summary.frames(self) -> Int {
  if @rest is some(sound) { @lead + sound.frames() } else { @lead }
}

// Where a look-back meets a settled block depends on timing. These laws say that it doesn't matter.
pub proof fn grouping_is_irrelevant(
  tally: Tally,
  a: Summary,
  b: Summary,
  c: Summary,
  minimum: Minimum,
) {
  require tally.frames() + a.frames() + b.frames() + c.frames() <= Size.largest()

  claim tally.after(a.join(b, minimum), minimum) == tally.after(a, minimum).after(b, minimum)
  claim a.join(b.join(c, minimum), minimum) == a.join(b, minimum).join(c, minimum)
  claim tally.after(Summary {}, minimum) == tally
  claim a.join(Summary {}, minimum) == a
}

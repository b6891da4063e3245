// What the rules mean, for claims to use. It sees a whole recording at once, and is never built.
import ./tally { Summary, Take, Tally, Totals }

part proofs/tape

// Says which frames of a recording have sound, and how long a silence has to be for a cut.
pub spec data Tape { loud: List<Bool>, minimum: Int }
  where loud.size <= Size.largest(), 1 <= minimum <= Int.max_value()

pub spec fn Tape.frames(self) -> Int { @loud.size }

pub spec fn Tape.is_loud(self, at: Int) -> Bool { 0 <= at < @loud.size and @loud[at] }

pub spec fn Tape.is_silent(self, from: Int, to: Int) -> Bool {
  every at in from..to { not @is_loud(at) }
}

// Says whether these frames begin and end with sound, and have no long silence among them.
pub spec fn Tape.is_one_sound(self, from: Int, to: Int) -> Bool {
  from < to
    and @is_loud(from)
    and @is_loud(to - 1)
    and every at in from..to { at + @minimum > to or not @is_silent(at, at + @minimum) }
}

// Says whether the first `known` frames show this one to be in a silence that reaches the minimum.
pub spec fn Tape.is_cut_by(self, at: Int, known: Int) -> Bool {
  any from in 0..at + 1 {
    at < from + @minimum <= known and @is_silent(from, from + @minimum)
  }
}

// Counts the frames before `end` that the first `known` don't show to be cut.
pub spec fn Tape.kept_before(self, end: Int, known: Int) -> Int {
  range_list(0, end).count(at => not @is_cut_by(at, known))
}

// Says whether a frame belongs in the condensed file.
pub spec fn Tape.is_kept(self, at: Int) -> Bool {
  0 <= at < @frames() and not @is_cut_by(at, @frames())
}

// Where a kept frame belongs in the condensed file.
pub spec fn Tape.position(self, at: Int) -> Int { @kept_before(at, @frames()) }

// Counts the runs of kept frames that begin before `end`.
pub spec fn Tape.takes_before(self, end: Int) -> Int {
  range_list(0, end).count(at => @is_kept(at) and not @is_kept(at - 1))
}

// Says whether a take is a whole run of kept frames, with the right number and output position.
pub spec fn Tape.has_take(self, row: Take) -> Bool {
  (start, end) = (row.source_start, row.source_start + row.frames)
  start < end
    and (every at in start..end { @is_kept(at) })
    and not @is_kept(start - 1)
    and not @is_kept(end)
    and row.output_start == @position(start)
    and row.index == @takes_before(start)
}

// Says whether these are the counts of the whole tape, with the last of its takes.
pub spec fn Tape.has_totals(self, totals: Totals) -> Bool {
  takes = @takes_before(@frames())
  totals.kept == @position(@frames())
    and totals.kept + totals.removed == @frames()
    and if totals.last_take is some(last) {
      @has_take(last) and last.index == takes - 1
    } else {
      takes == 0
    }
}

// The tally of one thread that has gone through the first `end` frames, one at a time.
pub spec fn Tape.tally_at(self, end: Int) -> Tally {
  require end <= @frames()
  decreases max(end, 0)
  claim result.frames() == max(end, 0)

  if end <= 0 { return Tally {} }
  so_far = @tally_at(end - 1)
  if not @is_loud(end - 1) {
    return Tally { ..so_far, open_silence: so_far.open_silence + 1 }
  }

  if so_far.open_silence >= @minimum {
    return Tally {
      kept: so_far.kept + 1,
      removed: so_far.removed + so_far.open_silence,
      takes: so_far.takes + 1,
      last_take_frames: 1,
    }
  }

  Tally {
    kept: so_far.kept + so_far.open_silence + 1,
    removed: so_far.removed,
    takes: max(so_far.takes, 1),
    last_take_frames: so_far.last_take_frames + so_far.open_silence + 1,
  }
}

// Counts the takes that a thread has left behind at this point, which is all but its latest.
pub spec fn Tape.takes_ended_by(self, end: Int) -> Int {
  max(@tally_at(min(end, @frames())).takes - 1, 0)
}

// Says whether a summary is true of the stretch that begins at `start`. It has the silence at each
// end, and it takes the tally at the start of the stretch to the tally at its end.
pub spec fn Tape.has_summary(self, start: Int, summary: Summary) -> Bool {
  end = start + summary.frames()
  0 <= start
    and end <= @frames()
    and @is_silent(start, start + summary.lead)
    and (if summary.rest is some(rest) {
      @is_loud(start + summary.lead)
        and @is_loud(end - rest.open_silence - 1)
        and @is_silent(end - rest.open_silence, end)
    })
    and @leads_to(@tally_at(start), summary, @tally_at(end))
}

// Says whether a summary takes one tally to another. This restates `Tally.after`, which can
// overflow, and so can't be called by a claim about what's done before a write.
spec fn Tape.leads_to(self, before: Tally, summary: Summary, after: Tally) -> Bool {
  gap = before.open_silence + summary.lead
  rest = summary.rest
    else return after.open_silence == gap
      and before == Tally { ..after, open_silence: before.open_silence }

  is_pause = gap < @minimum
  carried = if is_pause and rest.takes == 1 { before.last_take_frames + gap } else { 0 }
  after.kept == before.kept + rest.kept + (if is_pause { gap } else { 0 })
    and after.removed == before.removed + rest.removed + (if is_pause { 0 } else { gap })
    and after.open_silence == rest.open_silence
    and after.takes == before.takes + rest.takes - Int(is_pause and before.takes > 0)
    and after.last_take_frames == carried + rest.last_take_frames
}

// A tape that's divided into blocks, of which the last may be short.
pub spec data Blocks { tape: Tape, block_frames: Int } where block_frames >= 1

// Where a block begins, which is also where the one before it ends.
pub spec fn Blocks.start(self, block: Int) -> Int { min(block * @block_frames, @tape.frames()) }

pub spec fn Blocks.tally_before(self, block: Int) -> Tally { @tape.tally_at(@start(block)) }

// Says whether a summary is true of the blocks from `from` up to `to`.
pub spec fn Blocks.have_summary(self, from: Int, to: Int, summary: Summary) -> Bool {
  summary.frames() == @start(to) - @start(from) and @tape.has_summary(@start(from), summary)
}

// The takes fill the condensed file from its start to its end, with no gap or overlap.
pub proof fn takes_leave_no_gap(tape: Tape, a: Take, b: Take) {
  require tape.has_take(a), tape.has_take(b)
  claim if a.index == 0 { a.output_start == 0 }
  claim if b.index == a.index + 1 { b.output_start == a.output_start + a.frames }
  claim if b.index == tape.takes_before(tape.frames()) - 1 {
    b.output_start + b.frames == tape.position(tape.frames())
  }

  across_take(tape, a)
  across_take(tape, b)
  between_takes(tape, 0, a.source_start)
  a_end = a.source_start + a.frames
  if a_end <= b.source_start { between_takes(tape, a_end, b.source_start) }

  between_takes(tape, b.source_start + b.frames, tape.frames())
}

// Says whether a block writes this frame, for good or provisionally.
pub spec fn Blocks.writes(self, block: Int, at: Int) -> Bool {
  0 <= @start(block) <= at < @start(block + 1) and not @tape.is_cut_by(at, @start(block + 1))
}

// Where a block writes a frame. It knows the tape only as far as its own end.
pub spec fn Blocks.position(self, block: Int, at: Int) -> Int {
  @tape.kept_before(at, @start(block + 1))
}

// How many blocks a block waits for before it writes: those before its latest take's first.
pub spec fn Blocks.awaited_by(self, block: Int) -> Int {
  tally = @tally_before(block + 1)
  latest_take_start = tally.kept + tally.removed - tally.last_take_frames
  if tally.takes == 0 { 0 } else { latest_take_start / @block_frames }
}

// A kept frame is written at its final place, however little of the tape is known by then.
pub proof fn kept_frame_is_in_place(tape: Tape, at: Int, known: Int) {
  require tape.is_kept(at), at < known <= tape.frames()
  claim not tape.is_cut_by(at, known) and tape.kept_before(at, known) == tape.position(at)
}

// A late write never erases a kept frame. If another frame is written in its place, the kept
// frame's block waits for that one's.
pub proof fn kept_frame_is_written_last(
  blocks: Blocks,
  block: Int,
  kept: Int,
  other_block: Int,
  other: Int,
) {
  require blocks.tape.is_kept(kept), blocks.writes(block, kept)
  require blocks.writes(other_block, other), other != kept
  claim if blocks.position(other_block, other) == blocks.tape.position(kept) {
    other_block < blocks.awaited_by(block)
  }

  if blocks.position(other_block, other) == blocks.tape.position(kept) {
    known = blocks.start(other_block + 1)
    clash_precedes_take(blocks.tape, other, known, kept, blocks.start(block + 1))
  }
}

// A block waits only for earlier ones, so it never waits for itself.
pub proof fn waits_go_back(blocks: Blocks, block: Int) {
  require block >= 0
  claim blocks.awaited_by(block) <= block
}

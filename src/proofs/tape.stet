// Lemmas about a tape, and about the tally of a thread that reads it.
part of tape

// The open silence is all the silence since the last sound.
pub proof fn open_silence_is_whole(tape: Tape, end: Int) {
  require 0 <= end <= tape.frames()

  spec start = end - tape.tally_at(end).open_silence
  claim tape.is_silent(start, end) and (start == 0 or tape.is_loud(start - 1))
}

pub proof fn through_silence(tape: Tape, from: Int, to: Int) {
  require 0 <= from <= to <= tape.frames(), tape.is_silent(from, to)
  decreases to

  spec before = tape.tally_at(from)
  claim tape.tally_at(to) == Tally { ..before, open_silence: before.open_silence + to - from }

  if from < to { through_silence(tape, from, to - 1) }
}

// Nothing is cut within a sound.
pub proof fn within_sound(tape: Tape, from: Int, to: Int, end: Int) {
  require tape.is_one_sound(from, to), from < end <= to
  decreases end

  spec first = tape.tally_at(from + 1)
  spec now = tape.tally_at(end)
  claim now.removed == first.removed and now.takes == first.takes
  claim now.kept - now.last_take_frames == first.kept - first.last_take_frames
  claim now.open_silence < tape.minimum

  open_silence_is_whole(tape, end)
  if end > from + 1 { within_sound(tape, from, to, end - 1) }
}

pub proof fn silence_has_summary(tape: Tape, start: Int, frames: Int) {
  require 0 <= start, 0 <= frames, start + frames <= tape.frames()
  require tape.is_silent(start, start + frames)
  claim tape.has_summary(start, Summary.silence(frames))

  through_silence(tape, start, start + frames)
}

pub proof fn sound_has_summary(tape: Tape, start: Int, summary: Summary) {
  spec (from, to) = (start + summary.lead, start + summary.frames())

  require 0 <= start, tape.is_silent(start, from), tape.is_one_sound(from, to)
  require summary.rest == Summary.sound(to - from).rest

  claim tape.has_summary(start, summary)

  through_silence(tape, start, from)
  within_sound(tape, from, to, to)
}

pub proof fn summaries_join(tape: Tape, start: Int, a: Summary, b: Summary) {
  require tape.has_summary(start, a), tape.has_summary(start + a.frames(), b)
  claim tape.has_summary(start, a.join(b, tape.minimum))
}

// A silence with sound or an end on each side is cut whole or not at all.
pub proof fn silence_is_judged_whole(tape: Tape, from: Int, to: Int, known: Int) {
  require 0 <= from <= to <= known, tape.is_silent(from, to)
  require from == 0 or tape.is_loud(from - 1), to == known or tape.is_loud(to)

  spec is_long = to - from >= tape.minimum
  claim every at in from..to { tape.is_cut_by(at, known) == is_long }
  claim every at in from..=to {
    tape.kept_before(at, known)
      == tape.kept_before(from, known) + if is_long { 0 } else { at - from }
  }
}

pub proof fn sound_is_kept(tape: Tape, from: Int, to: Int, known: Int) {
  require tape.is_one_sound(from, to)
  claim every at in from..to { not tape.is_cut_by(at, known) }
}

// What a tally counts as kept stays so, whatever follows.
pub proof fn tally_counts_kept(tape: Tape, end: Int, known: Int) {
  require 0 <= end <= known <= tape.frames()
  decreases end

  spec tally = tape.tally_at(end)
  claim tape.kept_before(end - tally.open_silence, known) == tally.kept

  if end > 0 {
    tally_counts_kept(tape, end - 1, known)
    if tape.is_loud(end - 1) {
      open_silence_is_whole(tape, end - 1)
      silence_is_judged_whole(tape, end - 1 - tape.tally_at(end - 1).open_silence, end - 1, known)
    }
  }
}

// Across frames that are all kept or all cut, a take can begin only at the first.
proof fn takes_across(tape: Tape, from: Int, to: Int, is_kept: Bool) {
  require 0 <= from <= to, every at in from..to { tape.is_kept(at) == is_kept }
  decreases to
  claim tape.takes_before(to)
    == tape.takes_before(from) + Int(from < to and is_kept and not tape.is_kept(from - 1))

  if from < to { takes_across(tape, from, to - 1, is_kept) }
}

// Says whether a tally's latest take is right, as far as it's known to reach.
spec fn has_last_take(tape: Tape, tally: Tally) -> Bool {
  end = tally.kept + tally.removed
  start = end - tally.last_take_frames
  tape.takes_before(end) == tally.takes
    and if tally.takes == 0 {
      end == 0
    } else {
      (every at in start..end { tape.is_kept(at) })
        and not tape.is_kept(start - 1)
        and tape.position(start) == tally.kept - tally.last_take_frames
        and tape.takes_before(start) == tally.takes - 1
    }
}

proof fn tally_has_last_take(tape: Tape, end: Int) {
  require 0 <= end <= tape.frames()
  decreases end
  claim has_last_take(tape, tape.tally_at(end))

  if end > 0 {
    tally_has_last_take(tape, end - 1)
    if tape.is_loud(end - 1) {
      gap = tape.tally_at(end - 1).open_silence
      open_silence_is_whole(tape, end - 1)
      tally_counts_kept(tape, end - 1, tape.frames())
      silence_is_judged_whole(tape, end - 1 - gap, end - 1, tape.frames())
      takes_across(tape, end - 1 - gap, end - 1, gap < tape.minimum)
      takes_across(tape, end - 1, end, true)
    }
  }
}

// A take is over once the silence after it reaches the minimum.
pub proof fn long_silence_ends_take(tape: Tape, from: Int, to: Int) {
  require 0 <= from <= to <= tape.frames(), tape.is_silent(from, to)

  spec tally = tape.tally_at(from)

  require tally.open_silence + to - from >= tape.minimum

  claim if tally.last_take() is some(ended) { tape.has_take(ended) }

  tally_has_last_take(tape, from)
}

pub proof fn tape_has_totals(tape: Tape) {
  claim tape.has_totals(tape.tally_at(tape.frames()).finish(tape.minimum))

  end = tape.frames()
  gap = tape.tally_at(end).open_silence
  tally_has_last_take(tape, end)
  open_silence_is_whole(tape, end)
  tally_counts_kept(tape, end, end)
  silence_is_judged_whole(tape, end - gap, end, end)
  takes_across(tape, end - gap, end, gap < tape.minimum)
}

// Nothing is kept between two takes.
proof fn between_takes(tape: Tape, from: Int, to: Int) {
  require 0 <= from <= to <= tape.frames()
  decreases to
  claim tape.takes_before(from) <= tape.takes_before(to)
  claim if tape.takes_before(from) == tape.takes_before(to)
      and (from == 0 or not tape.is_kept(from)) {
    tape.position(from) == tape.position(to) and every at in from..to { not tape.is_kept(at) }
  }

  if from < to { between_takes(tape, from, to - 1) }
}

proof fn across_take(tape: Tape, row: Take) {
  require tape.has_take(row)

  spec end = row.source_start + row.frames
  claim end <= tape.frames() and tape.takes_before(end) == row.index + 1
  claim tape.position(end) == row.output_start + row.frames

  prove tape.is_kept(end - 1)
  takes_across(tape, row.source_start, end, true)
}

// A frame that's written goes as far forward as the cuts that have ended before it.
proof fn written_position(tape: Tape, at: Int, known: Int) {
  require 0 <= at < known <= tape.frames(), not tape.is_cut_by(at, known)
  claim tape.kept_before(at, known) == at - tape.tally_at(at + 1).removed

  from = at + 1 - tape.tally_at(at + 1).open_silence
  tally_counts_kept(tape, at + 1, known)
  open_silence_is_whole(tape, at + 1)
  prove every earlier in from..at { not tape.is_cut_by(earlier, known) }
}

proof fn positions_rise(tape: Tape, from: Int, to: Int, known: Int) {
  require 0 <= from <= to
  decreases to
  claim tape.kept_before(to, known)
    >= tape.kept_before(from, known) + Int(from < to and not tape.is_cut_by(from, known))

  if from < to { positions_rise(tape, from, to - 1, known) }
}

proof fn nothing_is_removed_within_take(tape: Tape, at: Int, end: Int) {
  require 0 <= at < end <= tape.frames()
  decreases end

  spec tally = tape.tally_at(end)
  claim if tally.kept + tally.removed - tally.last_take_frames <= at {
    tape.tally_at(at + 1).removed == tally.removed
  }

  if at + 1 < end { nothing_is_removed_within_take(tape, at, end - 1) }
}

// A frame that's written in a kept frame's place is known only as far as that frame's take.
proof fn clash_precedes_take(tape: Tape, other: Int, known: Int, kept: Int, end: Int) {
  require 0 <= other < known <= tape.frames(), not tape.is_cut_by(other, known)
  require tape.is_kept(kept), kept < end <= tape.frames(), other != kept
  require tape.kept_before(other, known) == tape.position(kept)
  claim tape.tally_at(end).last_take() is some(latest) and known <= latest.source_start

  if kept < known {
    kept_frame_is_in_place(tape, kept, known)
    positions_rise(tape, min(kept, other), max(kept, other), known)
    return
  }

  tally = tape.tally_at(end)
  start = tally.kept + tally.removed - tally.last_take_frames
  tally_has_last_take(tape, end)
  written_position(tape, other, known)
  written_position(tape, kept, tape.frames())
  nothing_is_removed_within_take(tape, other, end)
  nothing_is_removed_within_take(tape, kept, end)
  if other < start < known { kept_frame_is_in_place(tape, start, known) }
}

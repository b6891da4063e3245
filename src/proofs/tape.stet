// Lemmas about a tape, and about the tally of a thread that reads it.
part of tape

// The open silence is all the silence since the last sound.
pub proof fn open_silence_is_whole(tape: Tape, end: Int) {
  require 0 <= end <= tape.frames()

  spec start = end - tape.tally_at(end).open_silence
  claim tape.is_silent(start, end) and (start == 0 or tape.is_loud(start - 1))
}

pub proof fn through_silence(tape: Tape, from: Int, to: Int) {
  require 0 <= from <= to <= tape.frames(), tape.is_silent(from, to)
  decreases to

  spec before = tape.tally_at(from)
  claim tape.tally_at(to) == Tally { ..before, open_silence: before.open_silence + to - from }

  if from < to { through_silence(tape, from, to - 1) }
}

// Nothing is cut within a sound.
pub proof fn within_sound(tape: Tape, from: Int, to: Int, end: Int) {
  require tape.is_one_sound(from, to), from < end <= to
  decreases end

  spec first = tape.tally_at(from + 1)
  spec now = tape.tally_at(end)
  claim now.removed == first.removed and now.takes == first.takes
  claim now.kept - now.last_take_frames == first.kept - first.last_take_frames
  claim now.open_silence < tape.minimum

  open_silence_is_whole(tape, end)
  if end > from + 1 { within_sound(tape, from, to, end - 1) }
}

pub proof fn silence_has_summary(tape: Tape, start: Int, frames: Int) {
  require 0 <= start, 0 <= frames, start + frames <= tape.frames()
  require tape.is_silent(start, start + frames)
  claim tape.has_summary(start, Summary.silence(frames))

  through_silence(tape, start, start + frames)
}

pub proof fn sound_has_summary(tape: Tape, start: Int, summary: Summary) {
  spec (from, to) = (start + summary.lead, start + summary.frames())

  require 0 <= start, tape.is_silent(start, from), tape.is_one_sound(from, to)
  require summary.rest == Summary.sound(to - from).rest

  claim tape.has_summary(start, summary)

  through_silence(tape, start, from)
  within_sound(tape, from, to, to)
}

pub proof fn summaries_join(tape: Tape, start: Int, a: Summary, b: Summary) {
  require tape.has_summary(start, a), tape.has_summary(start + a.frames(), b)
  claim tape.has_summary(start, a.join(b, tape.minimum))
}

// A silence with sound or an end on each side is cut whole or not at all.
pub proof fn silence_is_judged_whole(tape: Tape, from: Int, to: Int, known: Int) {
  require 0 <= from <= to <= known, tape.is_silent(from, to)
  require from == 0 or tape.is_loud(from - 1), to == known or tape.is_loud(to)

  spec is_long = to - from >= tape.minimum
  claim every at in from..to { tape.is_cut_by(at, known) == is_long }
  claim every at in from..=to {
    tape.kept_before(at, known)
      == tape.kept_before(from, known) + if is_long { 0 } else { at - from }
  }

  prove every at in from..to { tape.is_cut_by(at, known) == is_long } by {
    window = min(at, to - tape.minimum)
    prove if is_long { tape.is_silent(window, window + tape.minimum) }
  }
}

pub proof fn sound_is_kept(tape: Tape, from: Int, to: Int, known: Int) {
  require tape.is_one_sound(from, to)
  claim every at in from..to { not tape.is_cut_by(at, known) }
}

// What a tally counts as kept stays so, whatever follows.
pub proof fn tally_counts_kept(tape: Tape, end: Int, known: Int) {
  require 0 <= end <= known <= tape.frames()
  decreases end

  spec tally = tape.tally_at(end)
  claim tape.kept_before(end - tally.open_silence, known) == tally.kept

  if end > 0 {
    tally_counts_kept(tape, end - 1, known)
    if tape.is_loud(end - 1) {
      open_silence_is_whole(tape, end - 1)
      silence_is_judged_whole(tape, end - 1 - tape.tally_at(end - 1).open_silence, end - 1, known)
      prove not tape.is_cut_by(end - 1, known)
    }
  }
}

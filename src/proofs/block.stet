// Lemmas for block.stet's claims.
part of block

// A search of some whole frames hears the same samples that a search of the block would.
proof fn slice_is_heard_alike(rule: Rule, samples: [u8], span: Span) {
  spec (from, to) = (span.start * rule.frame_bytes, span.end * rule.frame_bytes)
  claim if to <= samples.size {
    every at in from..to {
      rule.gate.is_loud_at(samples, at) == rule.gate.is_loud_at(samples[from..to], at - from)
    }
  }
}

// The frames from `from` up to `to` are cut, and those from there up to `end` aren't.
proof fn extend_uncut(tape: Tape, start: Int, from: Int, to: Int, end: Int, known: Int) {
  require 0 <= from <= to <= end
  require every at in start + from..start + to { tape.is_cut_by(at, known) }
  require every at in start + to..start + end { not tape.is_cut_by(at, known) }
  decreases end
  claim uncut_frames(tape, start, end, known)
    == uncut_frames(tape, start, from, known) + range_list(to, end)

  if end > from {
    extend_uncut(tape, start, from, min(to, end - 1), end - 1, known)
  }
}

// What `place` does with a sound, and with the silence before it, is right.
spec fn is_placed_sound(scan: Scan, i: Int, tape: Tape, start: Int) -> Bool {
  require 0 <= i < scan.sounds.size, scan.describes(tape, start)

  (sound, done, known) = (scan.sounds[i], end_of(scan.sounds, i), start + scan.frames)
  sound.end <= scan.frames and done <= sound.start and {
    so_far = tape.tally_at(start + done)
    from = if so_far.open_silence + sound.start - done >= tape.minimum { sound.start } else { done }
    tape.has_summary(start + done, summary_through(done, sound))
      and (if so_far.open_silence + sound.start - done >= tape.minimum
          and so_far.last_take() is some(ended) {
            tape.has_take(ended)
          })
      and uncut_frames(tape, start, sound.end, known)
        == uncut_frames(tape, start, done, known) + range_list(from, sound.end)
  }
}

proof fn place_sound(scan: Scan, i: Int, tape: Tape, start: Int) {
  require 0 <= i < scan.sounds.size, scan.describes(tape, start)
  claim is_placed_sound(scan, i, tape, start)

  (sound, done, known) = (scan.sounds[i], end_of(scan.sounds, i), start + scan.frames)
  gap_start = start + done - tape.tally_at(start + done).open_silence
  open_silence_is_whole(tape, start + done)

  // The whole gap is cut or kept, including its part in earlier blocks.
  silence_is_judged_whole(tape, gap_start, start + sound.start, known)

  // A sound has no long silence in it, so none of it is cut.
  sound_is_kept(tape, start + sound.start, start + sound.end, known)
  sound_has_summary(tape, start + done, summary_through(done, sound))
  from = if start + sound.start - gap_start >= tape.minimum { sound.start } else { done }
  extend_uncut(tape, start, done, from, sound.end, known)
  if start + sound.start - gap_start >= tape.minimum {
    long_silence_ends_take(tape, start + done, start + sound.start)
  }
}

// What `place` does with the silence at each end of the block is right.
spec fn are_placed_ends(scan: Scan, tape: Tape, start: Int) -> Bool {
  require scan.describes(tape, start)

  (done, known) = (end_of(scan.sounds, scan.sounds.size), start + scan.frames)
  before = tape.tally_at(start)
  lead = scan.sounds.first()?.start else scan.frames
  is_lead_cut = before.open_silence + lead >= tape.minimum
  is_tail_cut = tape.tally_at(start + done).open_silence + scan.frames - done >= tape.minimum
  tape.kept_before(start, known)
      == before.kept + (if is_lead_cut { 0 } else { before.open_silence })
    and tape.takes_ended_by(known) == tape.takes_ended_by(start + done)
    and uncut_frames(tape, start, scan.frames, known)
      == uncut_frames(tape, start, done, known)
        + range_list(if is_tail_cut { scan.frames } else { done }, scan.frames)
}

proof fn place_ends(scan: Scan, tape: Tape, start: Int) {
  require scan.describes(tape, start)
  claim are_placed_ends(scan, tape, start)

  (done, known) = (end_of(scan.sounds, scan.sounds.size), start + scan.frames)
  lead = scan.sounds.first()?.start else scan.frames
  open_silence_is_whole(tape, start)
  tally_counts_kept(tape, start, known)
  silence_is_judged_whole(tape, start - tape.tally_at(start).open_silence, start + lead, known)

  silence_has_summary(tape, start + done, scan.frames - done)
  tail_start = start + done - tape.tally_at(start + done).open_silence
  open_silence_is_whole(tape, start + done)  // So sound or the tape's start comes before that.

  // The last silence is judged by its length so far.
  silence_is_judged_whole(tape, tail_start, known, known)
  from = if known - tail_start >= tape.minimum { scan.frames } else { done }
  extend_uncut(tape, start, done, from, scan.frames, known)
}

proof fn span_has_bytes(rule: Rule, samples: [u8], start: Int, end: Int) {
  require 0 <= start <= end, end * rule.frame_bytes <= samples.size
  decreases end
  claim rule.bytes_in(samples, range_list(start, end))
    == samples[start * rule.frame_bytes..end * rule.frame_bytes]

  if start < end { span_has_bytes(rule, samples, start, end - 1) }
}

// A scan that's right for a block by itself is right for that block of a whole tape.
pub proof fn scan_fits_tape(rule: Rule, samples: [u8], scan: Scan, blocks: Blocks, block: Int) {
  require samples.size <= Size.largest(), rule.hears(samples, blocks, block)
  require scan.frames == rule.tape_of(samples).frames(), scan.describes(rule.tape_of(samples), 0)
  claim scan.describes(blocks.tape, blocks.start(block))

  (heard, start) = (rule.tape_of(samples), blocks.start(block))
  prove every i in 0..scan.sounds.size { is_next_sound(scan.sounds, i, blocks.tape, start) } by {
    sound = scan.sounds[i]
    prove every at in start + sound.start..start + sound.end {
      at + rule.minimum > start + sound.end or not blocks.tape.is_silent(at, at + rule.minimum)
    } by {
      prove at + rule.minimum > start + sound.end
        or not heard.is_silent(at - start, at - start + rule.minimum)
    }
  }
}

// A worker's two steps on a block of frames. It scans the block knowing nothing of the others, and
// places it once it has the tally of all that came before.
import ./pcm { Channels, Decibels, Encoding, Gate }
import ./tally { Minimum, Summary, Take, Tally, is_long }
import ./tape {
  Blocks, Tape, long_silence_ends_take, open_silence_is_whole, silence_has_summary,
  silence_is_judged_whole, sound_has_summary, sound_is_kept, summaries_join, tally_counts_kept,
}

part proofs/block

// What to cut. A frame has a sample for each channel, and is silent if all of them are.
pub type Rule { gate: Gate, pub readonly frame_bytes: Size, pub readonly minimum: Minimum }
  where frame_bytes >= 1
  claim @frame_bytes % @gate.encoding.sample_bytes == 0

// The frames from `start` up to `end`, counted from the start of a block.
pub data Span { start: Size, end: Size } where start <= end

// Each of `sounds` begins and ends with a loud frame, and a long silence separates it from the
// next.
pub type Scan { pub readonly frames: Size, sounds: List<Span> }
  claim every sound in @sounds { sound.end <= @frames }

// `spans` go side by side in the output, from frame `at`. `ended_takes` are those whose successor
// begins in this block.
pub data Placement { at: Size, spans: List<Span>, ended_takes: List<Take> }

pub fn Rule.new(
  encoding: Encoding,
  channels: Channels,
  threshold: Decibels,
  minimum: Minimum,
) -> Rule {
  Rule { gate: Gate(encoding, threshold), frame_bytes: encoding.sample_bytes * channels, minimum }
}

// A frame is loud if any of its samples is.
pub spec fn Rule.tape_of(self, samples: [u8]) -> Tape {
  require samples.size <= Size.largest()
  claim result.minimum == @minimum and result.frames() == samples.size / @frame_bytes
  claim every frame in 0..result.frames() { result.is_loud(frame) == @is_loud(samples, frame) }

  loud = range_list(0, samples.size / @frame_bytes).map(frame => @is_loud(samples, frame))
  Tape { loud, minimum: @minimum }
}

spec fn Rule.is_loud(self, samples: [u8], frame: Int) -> Bool {
  any at in frame * @frame_bytes..(frame + 1) * @frame_bytes { @gate.is_loud_at(samples, at) }
}

// Says whether these samples are those of a tape's block, and this rule has the tape's minimum.
pub spec fn Rule.hears(self, samples: [u8], blocks: Blocks, block: Int) -> Bool {
  require samples.size <= Size.largest()

  (heard, start) = (@tape_of(samples), blocks.start(block))
  blocks.tape.minimum == @minimum
    and start >= 0
    and start + heard.frames() == blocks.start(block + 1)
    and every at in start..start + heard.frames() {
      blocks.tape.is_loud(at) == heard.is_loud(at - start)
    }
}

// Says whether this is the right scan of the block that begins at frame `start` of a tape.
pub spec fn Scan.describes(self, tape: Tape, start: Int) -> Bool {
  0 <= start <= tape.frames() - @frames
    and are_sounds(@sounds, tape, start)
    and end_of(@sounds, @sounds.size) <= @frames
    and tape.is_silent(start + end_of(@sounds, @sounds.size), start + @frames)
}

spec fn are_sounds(sounds: [Span], tape: Tape, start: Int) -> Bool {
  every i in 0..sounds.size { is_next_sound(sounds, i, tape, start) }
}

spec fn is_next_sound(sounds: [Span], i: Int, tape: Tape, start: Int) -> Bool {
  require 0 <= i < sounds.size

  (sound, previous_end) = (sounds[i], end_of(sounds, i))
  tape.is_one_sound(start + sound.start, start + sound.end)
    and tape.is_silent(start + previous_end, start + sound.start)
    and (i == 0 or sound.start - previous_end >= tape.minimum)
}

// Where the first `count` spans end.
spec fn end_of(spans: [Span], count: Int) -> Int {
  if 0 < count <= spans.size { spans[count - 1].end } else { 0 }
}

pub fn Rule.scan(self, samples: [u8]) -> Scan {
  require samples.size % @frame_bytes == 0
  spec tape = @tape_of(samples)
  claim result.frames == tape.frames() and result.describes(tape, 0)
  claim never panics
  claim terminates

  frames = samples.size / @frame_bytes
  var sounds = List<Span>(), seen: Size = 0
  while @first_loud(samples, Span { start: seen, end: frames }) is some(start) {
    invariant are_sounds(sounds, tape, 0)
    invariant end_of(sounds, sounds.size) <= seen <= frames
    invariant tape.is_silent(end_of(sounds, sounds.size), seen)
    invariant sounds.is_empty() or seen == min(end_of(sounds, sounds.size) + @minimum, frames)

    // A sound goes on if any frame within the minimum of its end is loud. Searching back from the
    // furthest such frame steps over music while testing very little of it.
    var end: Size = start + 1
    seen = end
    loop {
      invariant end <= seen <= min(end + @minimum - 1, frames)
      invariant tape.is_one_sound(start, end) and tape.is_silent(end, seen)

      unseen = Span { start: seen, end: end + min(@minimum, frames - end) }
      seen = unseen.end
      last = @last_loud(samples, unseen) else break
      end = last + 1
    }

    sounds.push(Span { start, end })
  }

  Scan { frames, sounds }
}

fn Rule.first_loud(self, samples: [u8], within: Span) -> Size? {
  spec tape = @tape_of(samples)
  claim if result is some(frame) { within.start <= frame < within.end and tape.is_loud(frame) }
  claim tape.is_silent(within.start, result else within.end)

  proof slice_is_heard_alike(self, samples, within)
  within.start + (try @gate.first_loud(@bytes_of(samples, within))) / @frame_bytes
}

fn Rule.last_loud(self, samples: [u8], within: Span) -> Size? {
  spec tape = @tape_of(samples)
  claim if result is some(frame) {
    within.start <= frame < within.end
      and tape.is_loud(frame)
      and tape.is_silent(frame + 1, within.end)
  } else {
    tape.is_silent(within.start, within.end)
  }

  proof slice_is_heard_alike(self, samples, within)
  within.start + (try @gate.last_loud(@bytes_of(samples, within))) / @frame_bytes
}

fn Rule.bytes_of(self, samples: [u8], span: Span) -> [u8] {
  samples[span.start * @frame_bytes..span.end * @frame_bytes]
}

pub fn Scan.summary(self, minimum: Minimum) -> Summary {
  claim result.frames() == @frames
  claim every tape: Tape {
    every start: Size {
      if tape.minimum == minimum and @describes(tape, start) { tape.has_summary(start, result) }
    }
  }

  var summary = Summary {}, done: Size = 0
  for i, sound in @sounds {
    invariant summary.frames() == done and done == end_of(@sounds, i)
    invariant every tape: Tape {
      every start: Size {
        if tape.minimum == minimum and @describes(tape, start) { tape.has_summary(start, summary) }
      }
    }

    prove every tape: Tape {
      every start: Size {
        if tape.minimum == minimum and @describes(tape, start) {
          tape.has_summary(start, summary.join(summary_through(done, sound), minimum))
        }
      }
    } by {
      sound_has_summary(tape, start + done, summary_through(done, sound))
      summaries_join(tape, start, summary, summary_through(done, sound))
    }

    summary = summary.join(summary_through(done, sound), minimum)
    done = sound.end
  }

  prove every tape: Tape {
    every start: Size {
      if tape.minimum == minimum and @describes(tape, start) {
        tape.has_summary(start, summary.join(Summary.silence(@frames - done), minimum))
      }
    }
  } by {
    silence_has_summary(tape, start + done, @frames - done)
    summaries_join(tape, start, summary, Summary.silence(@frames - done))
  }

  summary.join(Summary.silence(@frames - done), minimum)
}

// Summarizes the silence that begins at `start`, together with the sound that ends it.
fn summary_through(start: Size, sound: Span) -> Summary {
  Summary { ..Summary.sound(sound.end - sound.start), lead: sound.start - start }
}

// Decides what the block writes, and where.
//
// A silence that's still short at the end of the block may yet turn out long. Holding it back would
// take memory as large as the minimum, or a second read, so it's written *provisionally*. If it's
// cut after all, the next take is written over it.
pub fn Scan.place(self, before: Tally, minimum: Minimum) -> Placement {
  // It never writes over a frame that's known to be kept, and it leaves out none of its sounds.
  claim before.kept <= result.at <= before.kept + before.open_silence
  claim covers(result.spans, @sounds)
  claim are_in_order(result.spans) and every span in result.spans { span.end <= @frames }

  // It writes just the frames that aren't known to be cut, in order, and after all the earlier
  // ones.
  spec start = before.frames()
  spec end = start + @frames
  claim every tape: Tape {
    if @follows(before, tape, minimum) {
      result.at == tape.kept_before(start, end)
        and frames_in(result.spans) == uncut_frames(tape, start, @frames, end)
    }
  }

  // It lists each take whose successor begins in this block, in order, and each is right.
  claim every tape: Tape {
    if @follows(before, tape, minimum) { are_ended_takes(result.ended_takes, tape, start, end) }
  }

  var spans = List<Span>(), ended_takes = List<Take>()
  var so_far = before, done: Size = 0
  for i, sound in @sounds {
    invariant done == end_of(@sounds, i)
    invariant are_in_order(spans) and end_of(spans, spans.size) == done
    invariant every tape: Tape {
      if @follows(before, tape, minimum) {
        so_far == tape.tally_at(start + done)
          and frames_in(spans) == uncut_frames(tape, start, done, end)
          and are_ended_takes(ended_takes, tape, start, start + done)
      }
    }

    prove every tape: Tape {
      if @follows(before, tape, minimum) { is_placed_sound(self, i, tape, start) }
    } by {
      place_sound(self, i, tape, start)
    }

    is_cut = is_long(so_far.open_silence + sound.start - done, minimum)
    if is_cut and so_far.last_take() is some(ended) { ended_takes.push(ended) }
    spans.push(if is_cut { sound } else { Span { start: done, end: sound.end } })
    so_far = so_far.after(summary_through(done, sound), minimum)
    done = sound.end
  }

  prove every tape: Tape {
    if @follows(before, tape, minimum) { are_placed_ends(self, tape, start) }
  } by {
    place_ends(self, tape, start)
  }

  if not is_long(so_far.open_silence + @frames - done, minimum) {
    spans.push(Span { start: done, end: @frames })
  }

  // Unless the silence that leads into this block is cut, earlier blocks have written their part.
  lead = @sounds.first()?.start else @frames
  provisional = if is_long(before.open_silence + lead, minimum) { 0 } else { before.open_silence }
  Placement { at: before.kept + provisional, spans, ended_takes }
}

// Says whether this scan and the tally before it are both true of the tape.
pub spec fn Scan.follows(self, before: Tally, tape: Tape, minimum: Int) -> Bool {
  tape.minimum == minimum
    and @describes(tape, before.frames())
    and before == tape.tally_at(before.frames())
}

pub spec fn frames_in(spans: [Span]) -> [Int] {
  spans.flat_map(span => range_list(span.start, span.end))
}

// Of a block's first `count` frames, those that the tape's first `known` don't show to be cut.
pub spec fn uncut_frames(tape: Tape, start: Int, count: Int, known: Int) -> [Int] {
  range_list(0, count).filter(frame => not tape.is_cut_by(start + frame, known))
}

// Says whether these are all the takes whose successors' first sounds are between two frames.
pub spec fn are_ended_takes(takes: [Take], tape: Tape, from: Int, to: Int) -> Bool {
  first = tape.takes_ended_by(from)
  takes.size == tape.takes_ended_by(to) - first
    and every i, row in takes { row.index == first + i and tape.has_take(row) }
}

spec fn covers(spans: [Span], sounds: [Span]) -> Bool {
  spans.size >= sounds.size
    and every i, sound in sounds { spans[i].start <= sound.start and sound.end <= spans[i].end }
}

pub spec fn are_in_order(spans: [Span]) -> Bool {
  every i in 0..spans.size { end_of(spans, i) <= spans[i].start }
}

// Moves the spans together at the front of the block, and returns their size in bytes.
pub fn Rule.pack(self, edit samples: [u8], spans: [Span]) -> Size {
  proved require are_in_order(spans),
    every span in spans { span.end * @frame_bytes <= samples.size }
  claim result <= samples.size and samples[..result] == @bytes_in(old samples, frames_in(spans))
  claim never panics

  var packed: Size = 0
  for i, span in spans {
    spec untouched = end_of(spans, i) * @frame_bytes

    invariant packed <= untouched and packed <= samples.size
    invariant every at in untouched..samples.size { samples[at] == (old samples)[at] }
    invariant samples[..packed] == @bytes_in(old samples, frames_in(spans[..i]))

    (from, size) = (span.start * @frame_bytes, (span.end - span.start) * @frame_bytes)
    proof span_has_bytes(self, old samples, span.start, span.end)
    if from != packed { samples.copy_items(from, packed, size) }
    packed += size
  }

  packed
}

// The bytes of these frames, side by side.
pub spec fn Rule.bytes_in(self, samples: [u8], frames: [Int]) -> [u8] {
  frames.flat_map(frame => {
    (from, to) = (frame * @frame_bytes, (frame + 1) * @frame_bytes)
    if 0 <= from <= to <= samples.size { samples[from..to] } else { [] }
  })
}

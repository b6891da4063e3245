# Notes

## Open questions about the spec
- **What counts as silence?** Tape hisses, so it can't mean zeros alone. A frame (one sample from each channel) is silent if none of its samples is above a threshold. So one click ends a silence.
- **How much of a long silence is cut?** All of it, with no padding left around a take. Silences at the start and the end of a recording follow the same rule as any other.
- **What are raw samples?** Interleaved little-endian PCM with no header. The user names the format. A WAV file's header is taken for samples with no warning, and so is kept with its old length. The alternative is to refuse a file that begins as a WAV does.
- **What does a "sample count" count?** Frames, as an audio editor does, so that a cut never separates the channels.
- **Has a run failed if it's stopped after saving its result?** Not for rule 6. Once it has begun to replace the earlier result, a signal doesn't stop that. If it's signaled from then on, or can't print its counts, it keeps the result, which is whole. It says so if the counts weren't printed, and ends by the signal or with 3. The alternatives are to exit with 0, or to delete a good result.
- **Should the earlier result survive a disk error while it's being replaced?** It doesn't. One failed rename or sync at that point leaves no take list, old or new, and the new drafts are removed. The recording is untouched, so another run can make the result again. The alternative is to keep the old files under other names until the end, and put them back.

## Rules that must always hold
1. I get the same bytes, in both files, whatever the number of threads, the block size or the timing.
2. A silence is cut exactly when its full length reaches the minimum, however many blocks it crosses. All else, including the hiss in a short pause, is kept as it was and in order.
3. The kept and removed counts add up to the length of my recording.
4. The take list tells me where each part of the condensed file came from, with no gap or overlap.
5. Each sample is read once, and memory doesn't grow with the recording, its silences or the minimum.
6. My recording is never changed, and a run that fails never leaves a result that looks finished.

## Other rules
- The minimum is rounded up to whole frames.
- A float sample that's NaN or infinite counts as sound.
- A take is whatever lies between cuts. So a silent recording that's too short to cut is one take, and an empty one has none.
- A recording that ends in a partial frame is refused, since its format was probably named wrongly.
- A run fails if the recording's size or modification time changes during it, or if the file holds more or less than its size says.
- The folder is created if it's missing, and an earlier result in it is replaced, but not until both new files are safely on the disk. Runs into one folder take turns.
- takes.txt marks a finished result. A crash while the files are being replaced can leave condensed.raw without one, but never with the wrong one. So can a disk that fails then.
- Unfinished files end in `.partial`. A failure, or INT, TERM or HUP, removes them. After any other signal, or if the system has no memory or file descriptors left for the workers, the next run does.
- While it runs, the audio file may be longer than its final size by up to the minimum.
- Reads and writes have no time limit, so a disk that stops answering holds up the run. After INT, TERM or HUP it has 30 seconds to stop, and then ends as if it had been killed.

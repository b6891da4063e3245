# Notes

## Open questions about the spec
- **What counts as silence?** Tape hisses, so it can't mean zeros alone. A frame (one sample from each channel) is silent if none of its samples is above a threshold. So one click ends a silence.
- **How much of a long silence is cut?** All of it, with no padding left around a take. Silences at the start and the end of a recording follow the same rule as any other.
- **What are raw samples?** Interleaved little-endian PCM with no header. The user names the format. A WAV file's header would be taken for samples.
- **What does a "sample count" count?** Frames, as an audio editor does, so that a cut never separates the channels.

## Rules that must always hold
1. I get the same bytes, in both files, whatever the number of threads, the block size or the timing.
2. A silence is cut exactly when its full length reaches the minimum, however many blocks it crosses. All else, including the hiss in a short pause, is kept as it was and in order.
3. The kept and removed counts add up to the length of my recording.
4. The take list tells me where each part of the condensed file came from, with no gap or overlap.
5. Each sample is read once, and memory doesn't grow with the recording, its silences or the minimum.
6. My recording is never changed, and a run that fails never leaves a result that looks finished.

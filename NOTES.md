# Notes

## Open questions about the spec
None.

## Rules that must always hold
1. I get the same bytes, in both files, whatever the number of threads, the block size or the timing.
2. A silence is cut exactly when its full length reaches the minimum, however many blocks it crosses. All else, including the hiss in a short pause, is kept as it was and in order.
3. The kept and removed counts add up to the length of my recording.
4. The take list tells me where each part of the condensed file came from, with no gap or overlap.
5. Each sample is read once, apart from a look at a file's first 12 bytes. Memory doesn't grow with the recording, its silences, the minimum, the markers or the skipped chunks.
6. My recording is never changed, and a run that fails never leaves a result that looks finished. Short of KILL, a crash or a failing disk, I'm left with the whole earlier result or the whole new one.
7. A WAV gives me exactly the takes, counts and samples that its bare samples would. Nothing else in it is taken for audio, and none of its audio is left out without a refusal.
8. In every WAV that I get, each size is true and the markers agree with the take list.
9. A take list never stands beside audio that it doesn't describe.
10. A try gives me exactly the take list and the counts that the full run will. It never writes any audio, and never costs me a condensed file.

## Other rules
**Cutting**
- One loud frame ends a silence. All of a long silence is cut, with no padding, at the start and the end of a recording too.
- A float sample that's NaN or infinite counts as sound.
- A silent recording that's too short to cut is one take, and an empty one has none.

**Reading**
- A raw recording that ends in a partial frame is refused, since its format was probably named wrongly.
- A WAV begins with `RIFF`, `RF64` or `BW64`, any four bytes, and `WAVE`. BW64 is read exactly as RF64 is.
- An extensible format's samples are read at their stored width, so 24 valid bits in 32 are `s32`. It's refused if it has more valid bits than that.
- The bytes-per-second figure in `fmt ` isn't checked.
- A WAV is refused unless its chunks fill it exactly, each is named by four printable ASCII characters, there's one `fmt ` and later one `data`, the stated frame size fits the format, and the audio is whole frames. The last chunk may lack its pad byte, and the size in the first 12 bytes is ignored.
- WAVs count as joined if a chunk is named `RIFF`, `RF64` or `BW64`, whatever size that states, or if another WAV begins in place of a pad byte.
- An RF64 file needs one whole `ds64`, anywhere before `data`. Its size for the audio wins over the `data` chunk's own. Its table of other sizes isn't read, so a file that needs that is refused.
- A refusal says what's wrong, and leaves the folder as it was.
- A run fails if the recording's size or modification time changes during it, or if the file holds more or less than its size says.

**Writing a WAV**
- `--wav` gives raw samples a plain `fmt `. It's refused if a frame is over 65,535 bytes, or a second is over 4,294,967,295.
- A RIFF result begins with a blank `JUNK` chunk, in the place that `ds64` would take.
- The markers follow the audio, and with no takes their chunks are left out.

**Saving**
- Runs into one folder take turns.
- A recording that's one of the folder's results or unfinished files is refused, even through a link.
- A run fails with 1, and changes nothing, if either audio name is a symbolic link or a folder. A try does if either is anything but a regular file.
- takes.txt marks a finished result, or a finished try if there's no audio beside it. KILL, a crash or a failing disk while the files are being replaced can leave no take list, old or new.
- The earlier files end in `.old.partial` until the new result is whole, and are put back if a step before that fails. If they can't be put back, or deleted afterward, the run says so and leaves them.
- A run that's signaled after it has finished saving keeps its result, and ends by the signal. Neither that nor an exit with 3 is a failure for rule 6.
- A failure, or INT, TERM or HUP, removes the run's drafts. They're left for the next run after any other signal, or if the system has no memory or file descriptors left for the workers.
- While it runs, the audio's draft may be longer than its final size by up to the minimum.
- Reads and writes have no time limit, so a disk that stops answering holds up the run. After an INT, TERM or HUP that it doesn't ignore, it has 30 seconds to stop. Then, or at a second INT, it ends as if it had been killed.

**Trying with `--list-only`**
- Beside audio, a try leaves takes.txt alone even if it succeeds, and is refused if there's no list.
- That refusal comes once the recording has been read. It prints no counts, and leftover unfinished files have been cleared away by then.

# Notes

## Open questions about the spec
None.

## Rules that must always hold
1. I get the same bytes, in both files, whatever the number of threads, the block size or the timing.
2. A silence is cut exactly when its full length reaches the minimum, however many blocks it crosses. All else, including the hiss in a short pause, is kept as it was and in order.
3. The kept and removed counts add up to the length of my recording.
4. The take list tells me where each part of the condensed file came from, with no gap or overlap.
5. Each sample is read once, apart from a look at a file's first 12 bytes. Memory doesn't grow with the recording, its silences, the minimum, the markers or the skipped chunks.
6. My recording is never changed, and a run that fails never leaves a result that looks finished.
7. A WAV gives me exactly the takes, counts and samples that its bare samples would. Nothing else in it is taken for audio, and none of its audio is left out without a refusal.
8. In every WAV that I get, each size is true and the markers agree with the take list.
9. A take list never stands beside audio that it doesn't describe.
10. A try gives me exactly the take list and the counts that the full run will.
11. A try never writes any audio, and never costs me a condensed file.
12. Short of KILL, a crash or a failing disk, a run leaves me the whole earlier result or the whole new one.

## Other rules
**Cutting**
- One loud frame ends a silence. All of a long silence is cut, with no padding, at the start and the end of a recording too.
- The minimum is rounded up to whole frames.
- A float sample that's NaN or infinite counts as sound.
- A take is whatever lies between cuts. So a silent recording that's too short to cut is one take, and an empty one has none.

**Reading**
- A recording that begins with `RIFF`, `RF64` or `BW64`, any four bytes, and `WAVE` is a WAV, whatever its name. BW64 is read exactly as RF64 is.
- A recording is refused as one of the other formats in README.md even if the signature is all that it holds.
- The recording may be reached through any links, even ones in the output folder. No other file is read, but for the take lists in that folder.
- A raw recording that ends in a partial frame is refused, since its format was probably named wrongly.
- A WAV's `fmt ` chunk, plain or extensible, gives its format. It's refused if its samples aren't integers of 16, 24 or 32 bits or 32-bit floats, or if `-e`, `-c` or `-r` disagrees with it.
- An extensible format's samples are read at their stored width, so 24 valid bits in 32 are `s32`. It's refused if it has more valid bits than that.
- The bytes-per-second figure in `fmt ` isn't checked, and is copied as it is.
- A WAV is refused unless its chunks fill it exactly, each is named by four printable ASCII characters, there's one `fmt ` and later one `data`, the stated frame size fits the format, and the audio is whole frames. The last chunk may lack its pad byte, and the size in the first 12 bytes is ignored.
- A WAV is refused as WAVs joined together if it has a chunk named `RIFF`, `RF64` or `BW64`, whatever size that states, or if another WAV begins in place of a pad byte.
- An RF64 file also needs one whole `ds64`, anywhere before `data`. Its size for the audio wins over the `data` chunk's own. Its table of other sizes isn't read, so a file that needs that is refused.
- A refusal exits with 2, says what's wrong, and leaves the folder as it was.
- A run fails if the recording's size or modification time changes during it, or if the file holds more or less than its size says.

**Writing a WAV**
- A WAV gives condensed.wav, with its own `fmt ` chunk unchanged and none of its other chunks. So does a raw recording with `--wav`, with a plain `fmt `. That's refused if a frame is over 65,535 bytes, or a second is over 4,294,967,295.
- It's RIFF if the whole file is under 4 GiB, and otherwise RF64. A RIFF file begins with a blank `JUNK` chunk, in the place that `ds64` would take.
- Each of the first million takes gets a labeled marker, unless it starts past output frame 4,294,967,295. The markers follow the audio, and with no takes their chunks are left out.

**Saving**
- The folder is created if it's missing, and an earlier result in it is replaced, whichever name its audio had, but not until both new files are safely on the disk. Runs into one folder take turns.
- A recording that's one of the results or unfinished files, of either kind, is refused, even through a link. A run fails with 1, and changes nothing, if either audio name is a symbolic link or a folder.
- takes.txt marks a finished result, or a finished try if there's no audio beside it. KILL, a crash or a failing disk while the files are being replaced can leave no take list, old or new.
- The earlier files are renamed to end in `.old.partial`, and are deleted once the new result is whole. If any step before that fails, as for a file that may not be replaced, they're put back, and the run names that file and exits with 1.
- If they can't be put back, or deleted afterward, the run says so and leaves them. They count as unfinished files, so the next run or try clears them away.
- Once a run or a try has begun to replace the earlier result, it ignores every signal that would end it and can be caught, until that's done. If it's signaled after that, or can't print its counts, it keeps the whole result, and ends by the signal or with 3. That isn't a failure for rule 6.
- Unfinished files end in `.partial`. A failure, or INT, TERM or HUP, removes them. After any other signal, or if the system has no memory or file descriptors left for the workers, the next run does, whichever kind of audio it writes.
- While it runs, the audio file may be longer than its final size by up to the minimum.
- Reads and writes have no time limit, so a disk that stops answering holds up the run. After an INT, TERM or HUP that it doesn't ignore, it has 30 seconds to stop. Then, or at a second INT, it ends as if it had been killed.

**Trying with `--list-only`**
- A try checks the options, the recording and the folder as a full run does, and saves its list in the same way. It fails with 1 if either audio name is anything but a regular file.
- Beside condensed.raw or condensed.wav, a try succeeds only if takes.txt already is its list, byte for byte, and it leaves that file alone. Otherwise it's refused with 2, even if the audio has no list.
- That refusal comes once the recording has been read. It prints no counts, and leftover unfinished files have been cleared away by then.

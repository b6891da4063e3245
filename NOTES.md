# Notes

## Open questions about the spec
- **What if an RF64 file gives two sizes for its audio?** The one in `ds64` is used, and the `data` chunk's own is ignored. The chunks still have to fill the file exactly. The alternative is to refuse unless the second is 0xFFFFFFFF or the same.
- **Can a chunk other than `data` be over 4 GiB?** No. RF64 has a table for such sizes, which isn't read, so a file that needs it is refused as damaged.
- **Is a wrong bytes-per-second figure in `fmt ` damage?** No. Nothing here uses it, and it's copied with the rest of the chunk.

## Rules that must always hold
1. I get the same bytes, in both files, whatever the number of threads, the block size or the timing.
2. A silence is cut exactly when its full length reaches the minimum, however many blocks it crosses. All else, including the hiss in a short pause, is kept as it was and in order.
3. The kept and removed counts add up to the length of my recording.
4. The take list tells me where each part of the condensed file came from, with no gap or overlap.
5. Each sample is read once, apart from a look at a file's first 12 bytes. Memory doesn't grow with the recording, its silences, the minimum, the markers or the skipped chunks.
6. My recording is never changed, and a run that fails never leaves a result that looks finished.
7. A WAV gives me exactly the takes, counts and samples that its bare samples would. Nothing else in it is taken for audio, and none of its audio is overlooked.
8. In every WAV that I get, each size is true and the markers agree with the take list.
9. A take list never stands beside audio that it doesn't describe.

## Other rules
**Cutting**
- One loud frame ends a silence. All of a long silence is cut, with no padding, at the start and the end of a recording too.
- The minimum is rounded up to whole frames.
- A float sample that's NaN or infinite counts as sound.
- A take is whatever lies between cuts. So a silent recording that's too short to cut is one take, and an empty one has none.

**Reading**
- A recording that begins with `RIFF` or `RF64`, any four bytes, and `WAVE` is a WAV, whatever its name. Any other is raw.
- A raw recording that ends in a partial frame is refused, since its format was probably named wrongly.
- A WAV's `fmt ` chunk, plain or extensible, gives its format. It's refused if its samples aren't integers of 16, 24 or 32 bits or 32-bit floats, or if `-e`, `-c` or `-r` disagrees with it.
- An extensible format's samples are read at their stored width, so 24 valid bits in 32 are `s32`. It's refused if it has more valid bits than that.
- A WAV is refused unless its chunks fill it exactly, each is named by four printable ASCII characters, there's one `fmt ` and later one `data`, the stated frame size fits the format, and the audio is whole frames. The last chunk may lack its pad byte, and the size in the first 12 bytes is ignored.
- An RF64 file also needs one whole `ds64`, anywhere before `data`.
- A refusal exits with 2, says what's wrong, and leaves the folder as it was.
- A run fails if the recording's size or modification time changes during it, or if the file holds more or less than its size says.

**Writing a WAV**
- A WAV gives condensed.wav, with its own `fmt ` chunk unchanged and none of its other chunks. So does a raw recording with `--wav`, with a plain `fmt `. That's refused if a frame is over 65,535 bytes, or a second is over 4,294,967,295.
- It's RIFF if the whole file is under 4 GiB, and otherwise RF64. A RIFF file begins with a blank `JUNK` chunk, in the place that `ds64` would take.
- Each of the first million takes gets a labeled marker, unless it starts past output frame 4,294,967,295. The markers follow the audio, and with no takes their chunks are left out.

**Saving**
- The folder is created if it's missing, and an earlier result in it is replaced, whichever name its audio had, but not until both new files are safely on the disk. Runs into one folder take turns.
- A recording that's one of the results or unfinished files, of either kind, is refused. A run fails with 1, and changes nothing, if either audio name is a symbolic link or a folder.
- takes.txt marks a finished result. A crash or a failing disk while the files are being replaced can leave no take list, old or new. The earlier result isn't put back.
- Once a run has begun to replace the earlier result, a signal doesn't stop that. If it's signaled from then on, or can't print its counts, it keeps the whole result, and ends by the signal or with 3. That isn't a failure for rule 6.
- Unfinished files end in `.partial`. A failure, or INT, TERM or HUP, removes them. After any other signal, or if the system has no memory or file descriptors left for the workers, the next run does, whichever kind of audio it writes.
- While it runs, the audio file may be longer than its final size by up to the minimum.
- Reads and writes have no time limit, so a disk that stops answering holds up the run. After INT, TERM or HUP it has 30 seconds to stop, and then ends as if it had been killed.

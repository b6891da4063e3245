# Reviews
Nothing below is still open. Bugs 1, 3, 4 and 5 are fixed, and so are the formats that were taken for raw samples. The owner has settled the rest as limits, which README.md gives.

## 2027-01-08, of cd0f8ea
All of this was seen in the built program, on four cores.

### Bugs, worst first
**1. The second of two joined WAVs is dropped without warning.**
- Input: a.wav has 2 s of noise and b.wav has 3 s, both 16-bit stereo at 48 kHz, as Python's `wave` writes them. Join them as raw reels can be joined: `cat a.wav b.wav > ab.wav`, and then `condense ab.wav out`.
- Right answer: a refusal with 2, or else all 240,000 frames. Rule 7 says of a WAV that "none of its audio is overlooked". This file meets the letter of the conditions in NOTES.md, if a whole WAV counts as a chunk, but that can't excuse losing a reel.
- It exited with 0, and printed `read: 96,000 frames`, `removed: 0 frames` and `takes: 1`, with nothing on standard error. None of b.wav is in condensed.wav. `--list-only` gives the same counts, and `cat a.wav a.wav` loses its second half too.

**2. With many threads, a tape with many takes needs a minute or more, where seconds would do.**
- Input: raw, in the default format, with `00 40` for each loud sample and zeros for silence.
  - long.raw is 0.5 s of sound and 2.5 s of silence, 14,400 times (12 hours, 8.3 GB, with the silences left sparse).
  - click.raw is 0.1 s of sound and 0.4 s of silence, 7,200 times (an hour, 691 MB).
- Right answer: about the time that four threads take. `-j` allows up to 256, and README.md speaks of keeping a run from "crawling on many threads".
- It gave the right number of takes, in these times. The slowest runs kept three cores busy throughout.

| Command | `-j 4` | `-j 64` | `-j 256` |
|-|-|-|-|
| `condense long.raw out` | 8 s | 15 s | 65 s |
| `condense click.raw out -m 200ms --block-frames 1024` | 0.5 s | 15 s | 100 s |

With `-j 256`, a try on long.raw took 0.8 s, and click.raw took 6 s with `-m 1s`, which makes it one take. The default is a thread for each core, but I had no larger machine to try that on.

**3. A recording can't be read through a link that's in the output folder.**
- Input: in a folder beside archive/, `ln -s ../archive/reel7.wav .`, and then `condense reel7.wav .`.
- Right answer: the usual result, as `condense ../archive/reel7.wav .` and `condense reel7.wav out` both give. The recording is readable, and isn't one of the files that a run replaces.
- It exited with 1 and `"reel7.wav": access is denied`, after a line that tells the user to edit package.stet. The same happens with `--list-only`, and through a link to the archive's folder. Nothing is lost.

### For the owner to decide
These are as NOTES.md says, but could hurt a user.
- **Other containers are taken for raw samples, without warning.** A BW64 file, which is RF64 under another signature and is also named .wav, had 5 s of 24-bit stereo. It exited with 0, read it as 7.5 s of 16-bit, and wrote a condensed.raw. By the same rule, so would Wave64, AIFF, CAF and FLAC, whenever the size divides into frames.
- **A try after a full run into the same folder is refused** if it would change the list, though the ticket says that takes.txt is replaced. This is the open question in NOTES.md. The refusal comes only after the whole tape has been read.
- **Any takes.txt is replaced, even one that this program didn't write.** A try into a folder with my own notes in takes.txt, and no condensed audio, replaced them without warning.
- **A whole WAV with a 128-byte ID3v1 tag at its end is refused** as damaged, and no option gets past that.

### What I tried that held
- 4,600 random tapes against a model of my own, comparing the audio byte for byte, and the take list, markers and counts. They covered every encoding, samples on each side of the threshold, silences on each side of the minimum, raw, RIFF and RF64, odd and extensible chunks, and 1 to 256 threads. Each was also run as a try, alone and beside its result.
- The limits of each option, a block of over 2 GiB, 12 million takes, and odd names and paths.
- A link, hard link, pipe or folder under each of the six names that a run uses, and a result as the recording.
- 250 rounds of three runs and tries at once in one folder, most of them with INT, TERM, HUP or KILL. No take list stood beside the wrong audio, and only KILL left unfinished files.
- A recording that's cut short, extended, replaced or removed during a run, a folder that's moved or removed, a limit on file size or open files, a closed standard output, and `nohup`.

I didn't try a power cut, a really full disk, or an RF64 result.

## 2027-01-08, of 89a5721
The code is that of the review above, so its bugs are still open. This one looked at what happens while a result is being replaced, at failing system calls, at permissions and at RF64 results. All of it was seen in the built program.

### Bugs, worst first
**4. A second Ctrl-C stops a run halfway through replacing a result, and leaves neither the old one nor the new.**
- Input: big.raw is 100 s of noise and 100 s of zeros, 216 times, in the default format (12 hours, 8.3 GB). Run `condense big.raw out`, and then `condense big.raw out --wav`. As soon as out/takes.txt disappears, press Ctrl-C, and again 0.3 s later. That part of the save took about 0.8 s, and the first press shows no effect during it.
- Right answer: the whole new result, as one Ctrl-C or two TERMs give. NOTES.md says "Once a run has begun to replace the earlier result, a signal doesn't stop that", and that a run has 30 seconds to stop after INT, and leaves no unfinished files.
- It ended by INT and printed nothing, three times out of three on a terminal. The earlier condensed.raw and takes.txt were gone, and the folder held only condensed.wav.partial and takes.txt.partial. The next try cleared those away.
- Without `--wav`, it left the new condensed.raw and takes.txt.partial, but no takes.txt, and a try there was then refused. One QUIT at the same moment also stops the save, with the old list gone.

**5. A run that may not replace the earlier audio still deletes its take list.**
- Input: `condense tape.raw out`, then lock the audio against changes with `chattr +i out/condensed.raw`, and then `condense tape.raw out -m 10s`. It's the same with `--wav`.
- Right answer: exit with 1 and leave the earlier result whole, as when the folder is read-only. NOTES.md allows a lost list only after "a crash or a failing disk", and this is neither.
- It exited with 1 and `"out/condensed.raw.partial": access is denied` (with `--wav`, it names condensed.raw). Only the old condensed.raw was left, and nothing said that takes.txt was gone. A try with the first run's options is refused there, so it can't put the list back.

### For the owner to decide
These are as NOTES.md or README.md says, but could hurt a user.
- **A result that's moved into the folder during a try loses its list.** README.md names this gap. The try exited with 0, and left its own list of 216 takes beside audio that has two, against rule 9.
- **Audio under the other name is deleted without warning, even if it's read-only and this program didn't write it.** A raw run removed my own condensed.wav, of mode 444, from a folder with no takes.txt. A read-only result is replaced too.
- **Two kinds of WAV that have all their audio are refused as damaged,** and no option gets past that. One has sizes of 0xFFFFFFFF, as a writer to a pipe may leave them. The other is padded with zeros to a multiple of 512 bytes.

### What I tried that held
- Seven results within 230 bytes of 4 GiB, in s16, s24 and f32, read by a parser of my own and then by a try. They included files of exactly 4 GiB and of 2 bytes less, audio of an odd size, and audio that only its markers push into RF64. Also 999,999 to 1,000,001 takes, with every marker checked.
- About 1,400 runs and tries in which `strace` made a system call fail, as a full or failing disk would, and a failing background sync. None exited with 0 and a wrong result, or left a list beside the wrong audio. An earlier result was lost only once replacing had begun.
- Three WAVs cut short at every byte after the twelfth, and 3,000 with damaged headers. Nothing panicked, and a cut file was accepted only with all its audio. Also a WAV inside a WAV's audio, and chunks whose bodies look like `data` or `fmt `.
- One or two INTs during a slow final sync, and TERM while waiting for the folder's lock.
- Unreadable files and parents, read-only and sticky folders, names that aren't UTF-8, `..` after a link, /dev/stdin, and all three standard streams closed.
- About 70 ways to write the options, such as `-m 0.1min`, `-m 6,5s` and `-r 44.1k`. None was misread.

I didn't try a power cut, a really full disk, or a network or FAT disk.

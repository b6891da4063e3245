# Reviews

## 2027-01-08, of cd0f8ea
All of this was seen in the built program, on four cores.

### Bugs, worst first
**1. The second of two joined WAVs is dropped without warning.**
- Input: a.wav has 2 s of noise and b.wav has 3 s, both 16-bit stereo at 48 kHz, as Python's `wave` writes them. Join them as raw reels can be joined: `cat a.wav b.wav > ab.wav`, and then `condense ab.wav out`.
- Right answer: a refusal with 2, or else all 240,000 frames. Rule 7 says of a WAV that "none of its audio is overlooked". This file meets the letter of the conditions in NOTES.md, if a whole WAV counts as a chunk, but that can't excuse losing a reel.
- It exited with 0, and printed `read: 96,000 frames`, `removed: 0 frames` and `takes: 1`, with nothing on standard error. None of b.wav is in condensed.wav. `--list-only` gives the same counts, and `cat a.wav a.wav` loses its second half too.

**2. With many threads, a tape with many takes needs a minute or more, where seconds would do.**
- Input: raw, in the default format, with `00 40` for each loud sample and zeros for silence.
  - long.raw is 0.5 s of sound and 2.5 s of silence, 14,400 times (12 hours, 8.3 GB, with the silences left sparse).
  - click.raw is 0.1 s of sound and 0.4 s of silence, 7,200 times (an hour, 691 MB).
- Right answer: about the time that four threads take. `-j` allows up to 256, and README.md speaks of keeping a run from "crawling on many threads".
- It gave the right number of takes, in these times. The slowest runs kept three cores busy throughout.

| Command | `-j 4` | `-j 64` | `-j 256` |
|-|-|-|-|
| `condense long.raw out` | 8 s | 15 s | 65 s |
| `condense click.raw out -m 200ms --block-frames 1024` | 0.5 s | 15 s | 100 s |

With `-j 256`, a try on long.raw took 0.8 s, and click.raw took 6 s with `-m 1s`, which makes it one take. The default is a thread for each core, but I had no larger machine to try that on.

**3. A recording can't be read through a link that's in the output folder.**
- Input: in a folder beside archive/, `ln -s ../archive/reel7.wav .`, and then `condense reel7.wav .`.
- Right answer: the usual result, as `condense ../archive/reel7.wav .` and `condense reel7.wav out` both give. The recording is readable, and isn't one of the files that a run replaces.
- It exited with 1 and `"reel7.wav": access is denied`, after a line that tells the user to edit package.stet. The same happens with `--list-only`, and through a link to the archive's folder. Nothing is lost.

### For the owner to decide
These are as NOTES.md says, but could hurt a user.
- **Other containers are taken for raw samples, without warning.** A BW64 file, which is RF64 under another signature and is also named .wav, had 5 s of 24-bit stereo. It exited with 0, read it as 7.5 s of 16-bit, and wrote a condensed.raw. By the same rule, so would Wave64, AIFF, CAF and FLAC, whenever the size divides into frames.
- **A try after a full run into the same folder is refused** if it would change the list, though the ticket says that takes.txt is replaced. This is the open question in NOTES.md. The refusal comes only after the whole tape has been read.
- **Any takes.txt is replaced, even one that this program didn't write.** A try into a folder with my own notes in takes.txt, and no condensed audio, replaced them without warning.
- **A whole WAV with a 128-byte ID3v1 tag at its end is refused** as damaged, and no option gets past that.

### What I tried that held
- 4,600 random tapes against a model of my own, comparing the audio byte for byte, and the take list, markers and counts. They covered every encoding, samples on each side of the threshold, silences on each side of the minimum, raw, RIFF and RF64, odd and extensible chunks, and 1 to 256 threads. Each was also run as a try, alone and beside its result.
- The limits of each option, a block of over 2 GiB, 12 million takes, and odd names and paths.
- A link, hard link, pipe or folder under each of the six names that a run uses, and a result as the recording.
- 250 rounds of three runs and tries at once in one folder, most of them with INT, TERM, HUP or KILL. No take list stood beside the wrong audio, and only KILL left unfinished files.
- A recording that's cut short, extended, replaced or removed during a run, a folder that's moved or removed, a limit on file size or open files, a closed standard output, and `nohup`.

I didn't try a power cut, a really full disk, or an RF64 result.

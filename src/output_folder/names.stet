// The files that a run keeps in its folder, and which of them each kind of run saves.
part of output_folder

// A new file is written as a draft. An earlier one is set aside while its result is being replaced.
pub table ResultFile | finished: Str   | draft: Str              | aside: Str {
  raw                | "condensed.raw" | "condensed.raw.partial" | "condensed.raw.old.partial"
  wav                | "condensed.wav" | "condensed.wav.partial" | "condensed.wav.old.partial"
  takes              | "takes.txt"     | "takes.txt.partial"     | "takes.txt.old.partial"
}

// A result is one kind of audio, and its take list.
pub table AudioKind | file: ResultFile {
  raw               | :raw
  wav               | :wav
}

// A full run saves audio and its take list. A try saves only the list.
pub type RunKind = full(AudioKind) | try

const takes_file = ResultFile.takes

table AudioKind.other(self) -> AudioKind {
  :raw => :wav
  :wav => :raw
}

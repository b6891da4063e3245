// Saves the two results so that a take list only ever stands beside the audio that it describes.
import io
import ./pass { Outputs }

pub table AudioKind | file: Str       | draft: Str {
  raw               | "condensed.raw" | "condensed.raw.partial"
  wav               | "condensed.wav" | "condensed.wav.partial"
}

const takes_name = "takes.txt"
const takes_draft = "takes.txt.partial"
const result_names = [AudioKind.raw.file, AudioKind.wav.file, takes_name]
const draft_names = [AudioKind.raw.draft, AudioKind.wav.draft, takes_draft]

table AudioKind.other(self) -> AudioKind {
  :raw => :wav
  :wav => :raw
}

// The recording is one of the files that a save replaces.
pub data WouldReplaceInput {}

// Has `fill` write two drafts, and puts them in place if it succeeds.
pub fn save<T: Owned, E>(
  path: Path,
  kind: AudioKind,
  input: io.Stat,
  fill: fn(Outputs) -> T fails E | io.Error,
) -> T fails E | io.Error | WouldReplaceInput {
  // An earlier result isn't touched until both drafts are safely on the disk.
  claim before io.Folder.sync(_, _) { is_synced(kind.draft) and is_synced(takes_draft) }
  claim before io.Folder.create_new(_, name) { is_draft(name) }
  claim before io.Folder.remove(_, name, _) {
    is_draft(name)
      or (name == takes_name and io.Folder.sync(path: "") returned _)
      or (name == kind.other().file and is_removed(takes_name))
  }

  // The take list goes first and comes back last, since it marks the result as finished.
  claim before io.Folder.rename(_, from, to, _, _) {
    is_removed(takes_name)
      and is_removed(kind.other().file)
      and if to == takes_name {
        from == takes_draft and is_in_place(kind.draft, kind.file)
      } else {
        from == kind.draft and to == kind.file
      }
  }

  claim if succeeds { is_in_place(takes_draft, takes_name) }

  // It has no other way to read or change a file.
  claim never uses files except [
    fill,
    io.Folder.stat,
    io.Folder.open_or_create,
    io.Folder.lock,
    io.Folder.create_new,
    io.Folder.sync,
    io.Folder.remove,
    io.Folder.rename,
    io.File.sync,
    io.File.close,
  ]

  folder = io.Folder.open_or_create(path)
  _lock = folder.lock()
  for name in result_names[..] + draft_names {
    if folder.stat(name) is some(found) and found.is_same_file(input) { fail WouldReplaceInput {} }
  }

  remove_drafts(folder)  // A run that was killed leaves them behind.
  fill_and_publish(folder, kind, fill) catch failure {
    clean_up(() => remove_drafts(folder))
    fail failure
  }
}

fn fill_and_publish<T: Owned, E>(
  folder: io.Folder,
  kind: AudioKind,
  fill: fn(Outputs) -> T fails E | io.Error,
) -> T fails E | io.Error {
  drafts = Outputs {
    audio: folder.create_new(kind.draft, replacing: replaced_audio(folder, kind)),
    takes: folder.create_new(takes_draft, replacing: takes_name),
  }

  filled = fill(drafts)
  Outputs { audio, takes } = take drafts
  if take audio is some(file) { sync_and_close(file) }
  sync_and_close(takes)
  folder.sync()  // Syncing a file doesn't save its name.

  folder.remove(takes_name)
  folder.remove(kind.other().file)
  folder.rename(kind.draft, kind.file)
  folder.rename(takes_draft, takes_name) catch failure {
    // The name may have changed though it couldn't be synced, and a failed run mustn't look
    // finished.
    clean_up(() => folder.remove(takes_name))
    fail failure
  }

  filled
}

// Returns the name of the earlier audio, whose permissions the new audio keeps. As `create_new`
// does for the name that it's given, it refuses a link or a folder while the earlier result is
// whole.
fn replaced_audio(folder: io.Folder, kind: AudioKind) -> Str {
  other = kind.other().file
  found = folder.stat(other) else return kind.file
  if found.kind is :folder { fail folder.error(other, :is_folder) }
  if found.kind is :link { fail folder.error(other, :link) }
  if folder.stat(kind.file) is none { other } else { kind.file }
}

spec fn is_draft(name: Str) -> Bool {
  name == AudioKind.raw.draft or name == AudioKind.wav.draft or name == takes_draft
}

spec fn is_removed(name: Str) -> Bool { io.Folder.remove(path: name, durable: true) returned _ }

spec fn is_synced(draft: Str) -> Bool {
  any io.Folder.create_new(_, name) returned created {
    name == draft and any io.File.sync(file) returned _ { file.name == created.name }
  }
}

spec fn is_in_place(draft: Str, name: Str) -> Bool {
  io.Folder.rename(from: draft, to: name, durable: true) returned _
}

fn sync_and_close(take file: io.File) {
  file.sync()
  file.close()
}

fn remove_drafts(folder: io.Folder) {
  for name in draft_names { folder.remove(name, durable: false) }
}

fn clean_up(remove: fn() fails io.Error) {
  as_cleanup(remove) catch e {
    Log.line("condense: couldn't remove an unfinished file: {e}")
  }
}

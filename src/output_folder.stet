// Saves the two results so that a take list only ever stands beside the audio that it describes.
import io
import tasks
import ./board { Stopped }
import ./pass { Outputs }
import ./signals

pub table AudioKind | file: Str       | draft: Str {
  raw               | "condensed.raw" | "condensed.raw.partial"
  wav               | "condensed.wav" | "condensed.wav.partial"
}

const takes_name = "takes.txt"
const takes_draft = "takes.txt.partial"
const result_names = [AudioKind.raw.file, AudioKind.wav.file, takes_name]
const draft_names = [AudioKind.raw.draft, AudioKind.wav.draft, takes_draft]

const compare_bytes = 64 << 10

table AudioKind.other(self) -> AudioKind {
  :raw => :wav
  :wav => :raw
}

// The recording is one of the files that a save replaces.
pub data WouldReplaceInput {}

// A take list that's saved alone would change the one that belongs with the folder's audio.
pub data WouldMisdescribeAudio {}

// Has `fill` write the drafts, and puts them in place if it succeeds. With no kind of audio,
// there's only the take list's.
pub fn save<T: Owned, E>(
  path: Path,
  kind: AudioKind?,
  input: io.Stat,
  fill: fn(Outputs) -> T fails E | io.Error,
) -> T fails E | io.Error | WouldReplaceInput | WouldMisdescribeAudio | Stopped {
  // An earlier result isn't touched until the drafts are safely on the disk.
  claim before io.Folder.sync(_, _) {
    is_synced(takes_draft) and if kind is some(audio) { is_synced(audio.draft) }
  }

  claim before io.Folder.create_new(_, name) { is_draft(name) }
  claim before io.Folder.remove(_, name, _) {
    is_draft(name)
      or (name == takes_name and io.Folder.sync(path: "") returned _)
      or (kind is some(audio) and name == audio.other().file and is_removed(takes_name))
  }

  // The take list goes first and comes back last, since it marks the result as finished.
  claim before io.Folder.rename(_, from, to, _, _) {
    is_removed(takes_name)
      and if kind is some(audio) {
        is_removed(audio.other().file)
          and if to == takes_name {
            from == takes_draft and is_in_place(audio.draft, audio.file)
          } else {
            from == audio.draft and to == audio.file
          }
      } else {
        from == takes_draft and to == takes_name
      }
  }

  claim if succeeds {
    is_in_place(takes_draft, takes_name) or (kind is none and matches_saved_list returned true)
  }

  // A list alone never creates, replaces or removes audio.
  claim before io.Folder.create_new(_, name) { kind is not none or name == "takes.txt.partial" }
  claim before io.Folder.rename(_, from, to, _, _) {
    kind is not none or not (is_audio(from) or is_audio(to))
  }

  claim before io.Folder.remove(_, name, _) { kind is not none or not is_audio(name) }

  // Nor does it touch the saved list, unless it has seen that there's no audio to describe.
  claim before io.Folder.remove(_, name, _) {
    kind is not none
      or name != takes_name
      or (is_absent("condensed.raw") and is_absent("condensed.wav"))
  }

  // It has no other way to read or change a file.
  claim never uses files except [
    fill,
    io.Folder.stat,
    io.Folder.open_or_create,
    io.Folder.lock,
    io.Folder.create_new,
    io.Folder.sync,
    io.Folder.remove,
    io.Folder.rename,
    io.File.sync,
    io.File.close,
    matches_saved_list,
  ]

  folder = io.Folder.open_or_create(path)
  _lock = folder.lock()
  for name in result_names[..] + draft_names {
    if folder.stat(name) is some(found) and found.is_same_file(input) { fail WouldReplaceInput {} }
  }

  remove_drafts(folder)  // A run that was killed leaves them behind.
  {
    match kind {
      some(audio) => fill_and_publish(folder, audio, fill)
      none => fill_and_publish_list(folder, fill)
    }
  } catch failure {
    clean_up(() => remove_drafts(folder))
    fail failure
  }
}

fn fill_and_publish<T: Owned, E>(
  folder: io.Folder,
  kind: AudioKind,
  fill: fn(Outputs) -> T fails E | io.Error,
) -> T fails E | io.Error | Stopped {
  drafts = Outputs {
    audio: folder.create_new(kind.draft, replacing: replaced_audio(folder, kind)),
    takes: folder.create_new(takes_draft, replacing: takes_name),
  }

  filled = fill(drafts)
  Outputs { audio, takes } = take drafts
  if take audio is some(file) { sync_and_close(file) }
  sync_and_close(takes)
  folder.sync()  // Syncing a file doesn't save its name.

  signals.ignore_during(() => {
    folder.remove(takes_name)
    folder.remove(kind.other().file)
    folder.rename(kind.draft, kind.file)
    publish_takes(folder)
  })

  filled
}

// The audio has to stay as it is. So if there's any, its take list has to stay too.
fn fill_and_publish_list<T: Owned, E>(
  folder: io.Folder,
  fill: fn(Outputs) -> T fails E | io.Error,
) -> T fails E | io.Error | WouldMisdescribeAudio | Stopped {
  (has_raw, has_wav) = (has_audio(folder, :raw), has_audio(folder, :wav))
  drafts = Outputs { audio: none, takes: folder.create_new(takes_draft, replacing: takes_name) }
  filled = fill(drafts)
  if has_raw or has_wav {
    if not matches_saved_list(folder, drafts.takes) { fail WouldMisdescribeAudio {} }
    folder.remove(takes_draft)
    return filled
  }

  sync_and_close(take drafts.takes)
  folder.sync()
  signals.ignore_during(() => {
    folder.remove(takes_name)
    publish_takes(folder)
  })

  filled
}

fn publish_takes(folder: io.Folder) {
  folder.rename(takes_draft, takes_name) catch failure {
    // The name may have changed though it couldn't be synced, and a failed run mustn't look
    // finished.
    clean_up(() => folder.remove(takes_name))
    fail failure
  }
}

// Anything but a file under this name stops a run, as it does one that saves audio.
fn has_audio(folder: io.Folder, kind: AudioKind) -> Bool {
  found = folder.stat(kind.file) else return false
  match found.kind {
    :file => true
    :folder => fail folder.error(kind.file, :is_folder)
    :link => fail folder.error(kind.file, :link)
    else => fail folder.error(kind.file, :not_file)
  }
}

// Says whether the folder's take list has just the draft's bytes.
fn matches_saved_list(folder: io.Folder, draft: io.File) -> Bool {
  claim never uses files except [files.read]

  size = draft.size()
  if folder.stat(takes_name)?.size != size { return false }
  saved = folder.open(takes_name)
  for at in 0..size by compare_bytes {
    bytes = min(compare_bytes, size - at)
    piece = draft.read_exact(at, bytes) else fail draft.error(:changed)
    if saved.read_exact(at, bytes) != piece { return false }
    if not tasks.yield_now() { fail Stopped {} }
  }

  true
}

// Returns the name of the earlier audio, whose permissions the new audio keeps. As `create_new`
// does for the name that it's given, it refuses a link or a folder while the earlier result is
// whole.
fn replaced_audio(folder: io.Folder, kind: AudioKind) -> Str {
  other = kind.other().file
  found = folder.stat(other) else return kind.file
  if found.kind is :folder { fail folder.error(other, :is_folder) }
  if found.kind is :link { fail folder.error(other, :link) }
  if folder.stat(kind.file) is none { other } else { kind.file }
}

spec fn is_draft(name: Str) -> Bool {
  name == AudioKind.raw.draft or name == AudioKind.wav.draft or name == takes_draft
}

spec fn is_audio(name: Str) -> Bool { name == "condensed.raw" or name == "condensed.wav" }

spec fn is_absent(name: Str) -> Bool { io.Folder.stat(path: name) returned none }

spec fn is_removed(name: Str) -> Bool { io.Folder.remove(path: name, durable: true) returned _ }

spec fn is_synced(draft: Str) -> Bool {
  any io.Folder.create_new(_, name) returned created {
    name == draft and any io.File.sync(file) returned _ { file.name == created.name }
  }
}

spec fn is_in_place(draft: Str, name: Str) -> Bool {
  io.Folder.rename(from: draft, to: name, durable: true) returned _
}

fn sync_and_close(take file: io.File) {
  file.sync()
  file.close()
}

fn remove_drafts(folder: io.Folder) {
  for name in draft_names { folder.remove(name, durable: false) }
}

fn clean_up(remove: fn() fails io.Error) {
  as_cleanup(remove) catch e {
    Log.line("condense: couldn't remove an unfinished file: {e}")
  }
}

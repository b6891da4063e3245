// Saves the two results so that a take list only ever stands beside the audio that it describes.
import io
import unix { FileControl }
import ./pass { Outputs }
import ./stopping { Stopped }

// An earlier file has its `aside` name while a new result is being put in its place.
pub table AudioKind | file: Str       | draft: Str              | aside: Str {
  raw               | "condensed.raw" | "condensed.raw.partial" | "condensed.raw.old.partial"
  wav               | "condensed.wav" | "condensed.wav.partial" | "condensed.wav.old.partial"
}

const takes_name = "takes.txt"
const takes_draft = "takes.txt.partial"
const takes_aside = "takes.txt.old.partial"
const result_names = [AudioKind.raw.file, AudioKind.wav.file, takes_name]
const draft_names = [AudioKind.raw.draft, AudioKind.wav.draft, takes_draft]
const aside_names = [AudioKind.raw.aside, AudioKind.wav.aside, takes_aside]

const compare_bytes = 64 << 10

table AudioKind.other(self) -> AudioKind {
  :raw => :wav
  :wav => :raw
}

// The recording is one of the files that a save replaces.
pub data WouldReplaceInput {}

// A take list that's saved alone would change the one that belongs with the folder's audio.
pub data WouldMisdescribeAudio {}

// Has `fill` write the drafts, and puts them in place if it succeeds. With no kind of audio,
// there's only the take list's.
pub fn save<T: Owned, E>(
  path: Path,
  kind: AudioKind?,
  input: io.Stat,
  fill: fn(Outputs) -> T fails E | io.Error,
) -> T fails E | io.Error | WouldReplaceInput | WouldMisdescribeAudio | Stopped {
  // An earlier result isn't touched until the drafts are safely on the disk.
  claim before io.Folder.sync(_, _) {
    is_synced(takes_draft) and if kind is some(audio) { is_synced(audio.draft) }
  }

  claim before io.Folder.create_new(_, name) { is_draft(name) }

  // The earlier result is deleted only once the new one is whole. Until then, all that's deleted is
  // what this run has made, or what another left unfinished.
  claim before io.Folder.remove(_, name, _) {
    is_draft(name)
      or (is_aside(name) and (io.Folder.rename never called or was_moved(takes_draft, takes_name)))
      or (name == takes_name and is_cleared(kind))
      or (kind is some(audio) and name == audio.file and is_cleared(kind))
  }

  // The take list goes first and comes back last, since it marks the result as finished.
  claim before io.Folder.rename(_, from, to, _, _) {
    io.Folder.sync(path: "") returned _
      and if to == takes_aside {
        from == takes_name
      } else if is_aside(from) {
        is_next_to_put_back(kind, from, to)
      } else if to == takes_name {
        from == takes_draft
          and is_cleared(kind)
          and if kind is some(audio) { was_moved(audio.draft, audio.file) }
      } else if is_audio(from) {
        is_vacated(takes_name, takes_aside) and is_aside_name_of(from, to)
      } else {
        kind is some(audio) and from == audio.draft and to == audio.file and is_cleared(kind)
      }
  }

  claim if succeeds {
    was_moved(takes_draft, takes_name) or (kind is none and matches_saved_list returned true)
  }

  // A list alone never creates, replaces or removes audio.
  claim before io.Folder.create_new(_, name) { kind is not none or name == "takes.txt.partial" }
  claim before io.Folder.rename(_, from, to, _, _) {
    kind is not none or not (is_audio(from) or is_audio(to))
  }

  claim before io.Folder.remove(_, name, _) { kind is not none or not is_audio(name) }

  // Nor does it touch the saved list, unless it has seen that there's no audio to describe.
  claim before io.Folder.remove(_, name, _) {
    kind is not none or name != takes_name or has_seen_no_audio()
  }

  claim before io.Folder.rename(_, _, _, _, _) { kind is not none or has_seen_no_audio() }

  // It opens no other folder, and no earlier file to read but the take list.
  claim before io.Folder.open_or_create(opened) { identical(opened, path) }
  claim before io.Folder.open(_, name) { name == takes_name }

  // It has no other way to read or change a file.
  claim never uses files except [
    fill,
    io.Folder.stat,
    io.Folder.open_or_create,
    io.Folder.lock,
    io.Folder.create_new,
    io.Folder.sync,
    io.Folder.remove,
    FileControl.remove_folder_in,
    io.Folder.rename,
    io.File.sync,
    io.File.close,
    matches_saved_list,
  ]

  folder = io.Folder.open_or_create(path)
  _lock = folder.lock()
  for name in result_names[..] + draft_names + aside_names {
    if folder.stat(name) is some(found) and found.is_same_file(input) { fail WouldReplaceInput {} }
  }

  // A run that was killed leaves these behind.
  remove_drafts(folder)
  remove_set_aside(folder)
  {
    match kind {
      some(audio) => fill_and_publish(folder, audio, fill)
      none => fill_and_publish_list(folder, fill)
    }
  } catch failure {
    clean_up(() => remove_drafts(folder))
    fail failure
  }
}

fn fill_and_publish<T: Owned, E>(
  folder: io.Folder,
  kind: AudioKind,
  fill: fn(Outputs) -> T fails E | io.Error,
) -> T fails E | io.Error | Stopped {
  for name in [takes_name, AudioKind.raw.file, AudioKind.wav.file] { check_removable(folder, name) }
  drafts = Outputs {
    audio: folder.create_new(kind.draft, replacing: replaced_audio(folder, kind)),
    takes: folder.create_new(takes_draft, replacing: takes_name),
  }

  filled = fill(drafts)
  Outputs { audio, takes } = take drafts
  if take audio is some(file) { sync_and_close(file) }
  sync_and_close(takes)
  folder.sync()  // Syncing a file doesn't save its name.

  stopping.ignore_signals_during(() => replace_result(folder, kind))
  filled
}

// The audio has to stay as it is. So if there's any, its take list has to stay too.
fn fill_and_publish_list<T: Owned, E>(
  folder: io.Folder,
  fill: fn(Outputs) -> T fails E | io.Error,
) -> T fails E | io.Error | WouldMisdescribeAudio | Stopped {
  (has_raw, has_wav) = (has_audio(folder, :raw), has_audio(folder, :wav))
  if not (has_raw or has_wav) { check_removable(folder, takes_name) }
  drafts = Outputs { audio: none, takes: folder.create_new(takes_draft, replacing: takes_name) }
  filled = fill(drafts)
  if has_raw or has_wav {
    if not matches_saved_list(folder, drafts.takes) { fail WouldMisdescribeAudio {} }
    folder.remove(takes_draft)
    return filled
  }

  sync_and_close(take drafts.takes)
  folder.sync()
  stopping.ignore_signals_during(() => replace_result(folder, none))
  filled
}

// Any of the earlier files may turn out to be locked. So they're only renamed, which can be undone,
// until the new result is whole.
fn replace_result(folder: io.Folder, kind: AudioKind?) {
  set_aside(folder, kind) catch failure {
    undo(() => put_back(folder, kind))
    fail failure
  }

  {
    if kind is some(audio) { folder.rename(audio.draft, audio.file) }
    folder.rename(takes_draft, takes_name)
  } catch failure {
    // A name may have changed though it couldn't be synced.
    undo(() => {
      folder.remove(takes_name)
      if kind is some(audio) { folder.remove(audio.file) }
      put_back(folder, kind)
    })

    fail failure
  }

  // The result is finished, so the run mustn't fail now. It gets a second go at clearing up.
  discard_earlier(folder) catch _ { clean_up(() => discard_earlier(folder)) }
}

fn set_aside(folder: io.Folder, kind: AudioKind?) {
  move_if_there(folder, takes_name, takes_aside)
  if kind is none { return }
  move_if_there(folder, AudioKind.raw.file, AudioKind.raw.aside)
  move_if_there(folder, AudioKind.wav.file, AudioKind.wav.aside)
}

fn put_back(folder: io.Folder, kind: AudioKind?) {
  if kind is not none {
    move_if_there(folder, AudioKind.raw.aside, AudioKind.raw.file)
    move_if_there(folder, AudioKind.wav.aside, AudioKind.wav.file)
  }

  move_if_there(folder, takes_aside, takes_name)
}

fn discard_earlier(folder: io.Folder) {
  remove_set_aside(folder)
  folder.sync()
}

fn move_if_there(folder: io.Folder, from: Str, to: Str) {
  claim if succeeds { is_absent(from) or was_moved(from, to) }

  if folder.stat(from) is not none { folder.rename(from, to) }
}

// Fails if the system already denies this file's removal. That has to be known before there are
// drafts, since an append-only folder would take them and never let them go.
//
// This asks to remove the file as a folder, which can't succeed. Linux checks the right to remove a
// name before it checks its kind. `Folder.remove_folder_if_empty` would hide the denial.
fn check_removable(folder: io.Folder, name: Str) {
  if folder.stat(name)?.kind != :file { return }
  if FileControl.remove_folder_in(folder.handle, name) is :failed(:denied) {
    fail folder.error(name, :denied)
  }
}

// Anything but a file under this name stops a run, as it does one that saves audio.
fn has_audio(folder: io.Folder, kind: AudioKind) -> Bool {
  found = folder.stat(kind.file) else return false
  match found.kind {
    :file => true
    :folder => fail folder.error(kind.file, :is_folder)
    :link => fail folder.error(kind.file, :link)
    else => fail folder.error(kind.file, :not_file)
  }
}

// Says whether the folder's take list has just the draft's bytes.
fn matches_saved_list(folder: io.Folder, draft: io.File) -> Bool {
  claim never uses files except [io.File.size, io.Folder.stat, io.Folder.open, io.File.read_exact]

  size = draft.size()
  if folder.stat(takes_name)?.size != size { return false }
  saved = folder.open(takes_name)
  for at in 0..size by compare_bytes {
    bytes = min(compare_bytes, size - at)
    piece = draft.read_exact(at, bytes) else fail draft.error(:changed)
    if saved.read_exact(at, bytes) != piece { return false }
    stopping.checkpoint()
  }

  true
}

// Returns the name of the earlier audio, whose permissions the new audio keeps. As `create_new`
// does for the name that it's given, it refuses a link or a folder while the earlier result is
// whole.
fn replaced_audio(folder: io.Folder, kind: AudioKind) -> Str {
  other = kind.other().file
  found = folder.stat(other) else return kind.file
  if found.kind is :folder { fail folder.error(other, :is_folder) }
  if found.kind is :link { fail folder.error(other, :link) }
  if folder.stat(kind.file) is none { other } else { kind.file }
}

spec fn is_draft(name: Str) -> Bool {
  name == AudioKind.raw.draft or name == AudioKind.wav.draft or name == takes_draft
}

spec fn is_audio(name: Str) -> Bool { name == "condensed.raw" or name == "condensed.wav" }

spec fn is_aside(name: Str) -> Bool {
  name == AudioKind.raw.aside or name == AudioKind.wav.aside or name == takes_aside
}

spec fn is_aside_name_of(file: Str, aside: Str) -> Bool {
  (file == AudioKind.raw.file and aside == AudioKind.raw.aside)
    or (file == AudioKind.wav.file and aside == AudioKind.wav.aside)
}

spec fn is_absent(name: Str) -> Bool { io.Folder.stat(path: name) returned none }

spec fn has_seen_no_audio() -> Bool { is_absent("condensed.raw") and is_absent("condensed.wav") }

spec fn is_removed(name: Str) -> Bool { io.Folder.remove(path: name, durable: true) returned _ }

spec fn is_vacated(old_name: Str, name: Str) -> Bool {
  move_if_there(from: old_name, to: name) returned _
}

// Says whether all that this kind of save replaces is out of the way.
spec fn is_cleared(kind: AudioKind?) -> Bool {
  is_vacated(takes_name, takes_aside)
    and if kind is not none {
      is_vacated(AudioKind.raw.file, AudioKind.raw.aside)
        and is_vacated(AudioKind.wav.file, AudioKind.wav.aside)
    }
}

// The new files have to be gone first, and the earlier list has to follow its audio.
spec fn is_next_to_put_back(kind: AudioKind?, from: Str, to: Str) -> Bool {
  (io.Folder.rename(from: takes_draft) never called or is_removed(takes_name))
    and (if kind is some(audio) {
      io.Folder.rename(from: audio.draft) never called or is_removed(audio.file)
    })
    and if from == takes_aside {
      to == takes_name
        and if kind is not none {
          is_vacated(AudioKind.raw.aside, AudioKind.raw.file)
            and is_vacated(AudioKind.wav.aside, AudioKind.wav.file)
        }
    } else {
      is_aside_name_of(to, from)
    }
}

spec fn is_synced(draft: Str) -> Bool {
  any io.Folder.create_new(_, name) returned created {
    name == draft and any io.File.sync(file) returned _ { file.name == created.name }
  }
}

spec fn was_moved(old_name: Str, name: Str) -> Bool {
  io.Folder.rename(from: old_name, to: name, durable: true) returned _
}

fn sync_and_close(take file: io.File) {
  file.sync()
  file.close()
}

fn remove_drafts(folder: io.Folder) {
  for name in draft_names { folder.remove(name, durable: false) }
}

fn remove_set_aside(folder: io.Folder) {
  for name in aside_names { folder.remove(name, durable: false) }
}

fn undo(restore: fn() fails io.Error) {
  restore() catch e {
    Log.line("condense: the earlier result may be left in .old.partial files: {e}")
  }
}

fn clean_up(remove: fn() fails io.Error) {
  as_cleanup(remove) catch e {
    Log.line("condense: couldn't remove an unfinished file: {e}")
  }
}

// Saves the two results so that a take list only ever stands beside the audio that it describes.
import io
import unix { FileControl }
import ./pass { Outputs }
import ./stopping { Stopped }

// A new file is written as a draft. An earlier one is set aside while the new result takes its
// place.
pub table ResultFile | finished: Str   | draft: Str              | aside: Str {
  raw                | "condensed.raw" | "condensed.raw.partial" | "condensed.raw.old.partial"
  wav                | "condensed.wav" | "condensed.wav.partial" | "condensed.wav.old.partial"
  takes              | "takes.txt"     | "takes.txt.partial"     | "takes.txt.old.partial"
}

// A result is one kind of audio, and its take list.
pub table AudioKind | file: ResultFile {
  raw               | :raw
  wav               | :wav
}

// A full run saves audio and its take list. A try saves only the list.
pub type RunKind = full(AudioKind) | try

const take_list = ResultFile.takes

const compare_bytes = 64 << 10

table AudioKind.other(self) -> AudioKind {
  :raw => :wav
  :wav => :raw
}

// The recording is one of the files that a save replaces.
pub data WouldReplaceInput {}

// A try would change the take list that belongs with the folder's audio.
pub data WouldMisdescribeAudio {}

// What a save does with the result that's already in the folder.
type Ending = replace_earlier | keep_earlier

// Has `fill` write the drafts, and puts them in place if it succeeds.
pub fn save<T: Owned, E>(
  path: Path,
  kind: RunKind,
  input: io.Stat,
  fill: fn(Outputs) -> T fails E | io.Error,
) -> T fails E | io.Error | WouldReplaceInput | WouldMisdescribeAudio | Stopped {
  // An earlier result isn't touched until the drafts are safely on the disk.
  claim before io.Folder.sync(_, _) {
    is_synced(take_list.draft) and if kind is :full(audio) { is_synced(audio.file.draft) }
  }

  claim before io.Folder.create_new(_, name) { is_draft(name) }

  // The earlier result is deleted only once the new one is whole. Until then, all that's deleted is
  // what this run has made, or what another left unfinished.
  claim before io.Folder.remove(_, name, _) {
    is_draft(name)
      or (is_aside(name)
        and (io.Folder.rename never called or was_moved(take_list.draft, take_list.finished)))
      or (name == take_list.finished and is_cleared(kind))
      or (kind is :full(audio) and name == audio.file.finished and is_cleared(kind))
  }

  // The take list goes first and comes back last, since it marks the result as finished.
  claim before io.Folder.rename(_, from, to, _, _) {
    io.Folder.sync(path: "") returned _
      and if to == take_list.aside {
        from == take_list.finished
      } else if is_aside(from) {
        is_next_to_put_back(kind, from, to)
      } else if to == take_list.finished {
        from == take_list.draft
          and is_cleared(kind)
          and if kind is :full(audio) { was_moved(audio.file.draft, audio.file.finished) }
      } else if is_audio(from) {
        is_vacated(take_list.finished, take_list.aside) and is_aside_name_of(from, to)
      } else {
        kind is :full(audio)
          and from == audio.file.draft
          and to == audio.file.finished
          and is_cleared(kind)
      }
  }

  claim if succeeds {
    was_moved(take_list.draft, take_list.finished)
      or (kind is :try and matches_saved_list returned true)
  }

  // A try never creates, replaces or removes audio.
  claim before io.Folder.create_new(_, name) { kind is :full(_) or name == "takes.txt.partial" }
  claim before io.Folder.rename(_, from, to, _, _) {
    kind is :full(_) or not (is_audio(from) or is_audio(to))
  }

  claim before io.Folder.remove(_, name, _) { kind is :full(_) or not is_audio(name) }

  // Nor does it touch the saved list, unless it has seen that there's no audio to describe.
  claim before io.Folder.remove(_, name, _) {
    kind is :full(_) or name != take_list.finished or has_seen_no_audio()
  }

  claim before io.Folder.rename(_, _, _, _, _) { kind is :full(_) or has_seen_no_audio() }

  // It opens no other folder, and no earlier file to read but the take list.
  claim before io.Folder.open_or_create(opened) { identical(opened, path) }
  claim before io.Folder.open(_, name) { name == take_list.finished }

  // It has no other way to read or change a file.
  claim never uses files except [
    fill,
    io.Folder.stat,
    io.Folder.open_or_create,
    io.Folder.lock,
    io.Folder.create_new,
    io.Folder.sync,
    io.Folder.remove,
    FileControl.remove_folder_in,
    io.Folder.rename,
    io.File.sync,
    io.File.close,
    matches_saved_list,
  ]

  folder = io.Folder.open_or_create(path)
  _lock = folder.lock()
  refuse_to_replace(folder, input)

  // A run that was killed leaves these behind.
  remove_drafts(folder)
  remove_set_aside(folder)
  fill_and_publish(folder, kind, fill) catch failure {
    clean_up(() => remove_drafts(folder))
    fail failure
  }
}

fn fill_and_publish<T: Owned, E>(
  folder: io.Folder,
  kind: RunKind,
  fill: fn(Outputs) -> T fails E | io.Error,
) -> T fails E | io.Error | WouldMisdescribeAudio | Stopped {
  ending = check_folder(folder, kind)
  drafts = create_drafts(folder, kind)
  filled = fill(drafts)
  match ending {
    :replace_earlier => {
      sync_drafts(folder, drafts)
      stopping.ignore_signals_during(() => replace_result(folder, kind))
    }
    :keep_earlier => {
      if not matches_saved_list(folder, drafts.takes) { fail WouldMisdescribeAudio {} }
      folder.remove(take_list.draft)
    }
  }

  filled
}

fn refuse_to_replace(folder: io.Folder, input: io.Stat) {
  for file in ResultFile.all {
    for name in [file.finished, file.draft, file.aside] {
      if folder.stat(name) is some(found) and found.is_same_file(input) {
        fail WouldReplaceInput {}
      }
    }
  }
}

// Fails if anything in the folder is in this run's way. Otherwise it says how the save will end.
fn check_folder(folder: io.Folder, kind: RunKind) -> Ending {
  match kind {
    :full(audio) => {
      check_replaceable(folder, kind)

      // `create_new` checks the name that it replaces.
      refuse_non_file(folder, kind, audio.other())
    }
    :try => {
      for audio in AudioKind.all { refuse_non_file(folder, kind, audio) }

      // The audio has to stay as it is. So if there's any, its take list has to stay too.
      if has_audio(folder) { return :keep_earlier }
      check_replaceable(folder, kind)
    }
  }

  :replace_earlier
}

// A pipe or a device only stops a try. A full run removes one as it would earlier audio.
fn refuse_non_file(folder: io.Folder, kind: RunKind, audio: AudioKind) {
  name = audio.file.finished
  found = folder.stat(name) else return
  match found.kind {
    :file => {}
    :folder => fail folder.error(name, :is_folder)
    :link => fail folder.error(name, :link)
    else => if kind is :try { fail folder.error(name, :not_file) }
  }
}

fn has_audio(folder: io.Folder) -> Bool {
  for audio in AudioKind.all {
    if folder.stat(audio.file.finished) is not none { return true }
  }

  false
}

// Each draft gets the permissions of the file that it will replace.
fn create_drafts(folder: io.Folder, kind: RunKind) -> Outputs {
  Outputs {
    audio: match kind {
      :full(audio) =>
        folder.create_new(audio.file.draft, replacing: earlier_audio(folder, audio).file.finished)
      :try => none
    },
    takes: folder.create_new(take_list.draft, replacing: take_list.finished),
  }
}

// Returns the other kind if that's the only audio in the folder.
fn earlier_audio(folder: io.Folder, audio: AudioKind) -> AudioKind {
  if folder.stat(audio.other().file.finished) is none { return audio }
  if folder.stat(audio.file.finished) is none { audio.other() } else { audio }
}

fn sync_drafts(folder: io.Folder, take drafts: Outputs) {
  Outputs { audio, takes } = take drafts
  if take audio is some(file) { sync_and_close(file) }
  sync_and_close(takes)
  folder.sync()  // Syncing a file doesn't save its name.
}

// Any of the earlier files may turn out to be locked. So they're only renamed, which can be undone,
// until the new result is whole.
fn replace_result(folder: io.Folder, kind: RunKind) {
  set_aside(folder, kind) catch failure {
    undo(() => put_back(folder, kind))
    fail failure
  }

  {
    if kind is :full(audio) { folder.rename(audio.file.draft, audio.file.finished) }
    folder.rename(take_list.draft, take_list.finished)
  } catch failure {
    // A name may have changed though it couldn't be synced.
    undo(() => {
      folder.remove(take_list.finished)
      if kind is :full(audio) { folder.remove(audio.file.finished) }
      put_back(folder, kind)
    })

    fail failure
  }

  // The result is finished, so the run mustn't fail now. It gets a second go at clearing up.
  discard_earlier(folder) catch _ { clean_up(() => discard_earlier(folder)) }
}

fn set_aside(folder: io.Folder, kind: RunKind) {
  move_if_there(folder, take_list.finished, take_list.aside)
  if kind is :try { return }
  for audio in AudioKind.all { move_if_there(folder, audio.file.finished, audio.file.aside) }
}

fn put_back(folder: io.Folder, kind: RunKind) {
  if kind is :full(_) {
    for audio in AudioKind.all { move_if_there(folder, audio.file.aside, audio.file.finished) }
  }

  move_if_there(folder, take_list.aside, take_list.finished)
}

fn discard_earlier(folder: io.Folder) {
  remove_set_aside(folder)
  folder.sync()
}

fn move_if_there(folder: io.Folder, from: Str, to: Str) {
  claim if succeeds { is_absent(from) or was_moved(from, to) }

  if folder.stat(from) is not none { folder.rename(from, to) }
}

// Fails if the system already denies the removal of a file that this run would replace. That has to
// be known before there are drafts, since an append-only folder would take them and never let them
// go.
fn check_replaceable(folder: io.Folder, kind: RunKind) {
  check_removable(folder, take_list.finished)
  if kind is :try { return }
  for audio in AudioKind.all { check_removable(folder, audio.file.finished) }
}

// This asks to remove the file as a folder, which can't succeed. Linux checks the right to remove a
// name before it checks its kind. `Folder.remove_folder_if_empty` would hide the denial.
fn check_removable(folder: io.Folder, name: Str) {
  if folder.stat(name)?.kind != :file { return }
  if FileControl.remove_folder_in(folder.handle, name) is :failed(:denied) {
    fail folder.error(name, :denied)
  }
}

// Says whether the folder's take list has just the draft's bytes.
fn matches_saved_list(folder: io.Folder, draft: io.File) -> Bool {
  claim never uses files except [io.File.size, io.Folder.stat, io.Folder.open, io.File.read_exact]

  size = draft.size()
  if folder.stat(take_list.finished)?.size != size { return false }
  saved = folder.open(take_list.finished)
  for at in 0..size by compare_bytes {
    bytes = min(compare_bytes, size - at)
    piece = draft.read_exact(at, bytes) else fail draft.error(:changed)
    if saved.read_exact(at, bytes) != piece { return false }
    stopping.checkpoint()
  }

  true
}

spec fn is_draft(name: Str) -> Bool {
  name == ResultFile.raw.draft or name == ResultFile.wav.draft or name == take_list.draft
}

spec fn is_audio(name: Str) -> Bool { name == "condensed.raw" or name == "condensed.wav" }

spec fn is_aside(name: Str) -> Bool {
  name == ResultFile.raw.aside or name == ResultFile.wav.aside or name == take_list.aside
}

spec fn is_aside_name_of(file: Str, aside: Str) -> Bool {
  (file == ResultFile.raw.finished and aside == ResultFile.raw.aside)
    or (file == ResultFile.wav.finished and aside == ResultFile.wav.aside)
}

spec fn is_absent(name: Str) -> Bool { io.Folder.stat(path: name) returned none }

spec fn has_seen_no_audio() -> Bool { is_absent("condensed.raw") and is_absent("condensed.wav") }

spec fn is_removed(name: Str) -> Bool { io.Folder.remove(path: name, durable: true) returned _ }

spec fn is_vacated(old_name: Str, name: Str) -> Bool {
  move_if_there(from: old_name, to: name) returned _
}

// Says whether all that this kind of save replaces is out of the way.
spec fn is_cleared(kind: RunKind) -> Bool {
  is_vacated(take_list.finished, take_list.aside)
    and if kind is :full(_) {
      is_vacated(ResultFile.raw.finished, ResultFile.raw.aside)
        and is_vacated(ResultFile.wav.finished, ResultFile.wav.aside)
    }
}

// The new files have to be gone first, and the earlier list has to follow its audio.
spec fn is_next_to_put_back(kind: RunKind, from: Str, to: Str) -> Bool {
  (io.Folder.rename(from: take_list.draft) never called or is_removed(take_list.finished))
    and (if kind is :full(audio) {
      io.Folder.rename(from: audio.file.draft) never called or is_removed(audio.file.finished)
    })
    and if from == take_list.aside {
      to == take_list.finished
        and if kind is :full(_) {
          is_vacated(ResultFile.raw.aside, ResultFile.raw.finished)
            and is_vacated(ResultFile.wav.aside, ResultFile.wav.finished)
        }
    } else {
      is_aside_name_of(to, from)
    }
}

spec fn is_synced(draft: Str) -> Bool {
  any io.Folder.create_new(_, name) returned created {
    name == draft and any io.File.sync(file) returned _ { file.name == created.name }
  }
}

spec fn was_moved(old_name: Str, name: Str) -> Bool {
  io.Folder.rename(from: old_name, to: name, durable: true) returned _
}

fn sync_and_close(take file: io.File) {
  file.sync()
  file.close()
}

fn remove_drafts(folder: io.Folder) {
  for file in ResultFile.all { folder.remove(file.draft, durable: false) }
}

fn remove_set_aside(folder: io.Folder) {
  for file in ResultFile.all { folder.remove(file.aside, durable: false) }
}

fn undo(restore: fn() fails io.Error) {
  restore() catch e {
    Log.line("condense: the earlier result may be left in .old.partial files: {e}")
  }
}

fn clean_up(remove: fn() fails io.Error) {
  as_cleanup(remove) catch e {
    Log.line("condense: couldn't remove an unfinished file: {e}")
  }
}

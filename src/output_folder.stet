// Saves the two results so that a take list only ever stands beside the audio that it describes.
//
// A save checks the folder, has the drafts written, syncs them, and replaces the earlier result. A
// try that finds audio there replaces nothing, and only compares its list with the saved one.
import io
import unix { FileControl }
import ./pass { Outputs }
import ./stopping { Stopped }

part output_folder/names, output_folder/checks, output_folder/replacing, output_folder/specs

// The recording is one of the files that a save replaces.
pub data WouldReplaceInput {}

// A try would change the take list that belongs with the folder's audio.
pub data WouldMisdescribeAudio {}

// Has `fill` write the drafts, and puts them in place if it succeeds.
pub fn save<T: Owned, E>(
  path: Path,
  kind: RunKind,
  input: io.Stat,
  fill: fn(Outputs) -> T fails E | io.Error,
) -> T fails E | io.Error | WouldReplaceInput | WouldMisdescribeAudio | Stopped {
  // An earlier result isn't touched until the drafts are safely on the disk.
  claim before io.Folder.sync(_, _) {
    is_synced(takes_file.draft) and if kind is :full(audio) { is_synced(audio.file.draft) }
  }

  claim before io.Folder.create_new(_, name) { is_draft(name) }

  // The earlier result is deleted only once the new one is whole, and files move in a safe order.
  claim before io.Folder.remove(_, name, _) { may_remove(kind, name) }
  claim before io.Folder.rename(_, from, to, _, _) {
    io.Folder.sync(path: "") returned _ and may_rename(kind, from, to)
  }

  claim if succeeds {
    was_moved(takes_file.draft, takes_file.finished)
      or (kind is :try and matches_saved_list returned true)
  }

  // A try never creates, replaces or removes audio.
  claim before io.Folder.create_new(_, name) { kind is :full(_) or name == "takes.txt.partial" }
  claim before io.Folder.rename(_, from, to, _, _) {
    kind is :full(_) or not (is_audio(from) or is_audio(to))
  }

  claim before io.Folder.remove(_, name, _) { kind is :full(_) or not is_audio(name) }

  // Nor does it touch the saved list, unless it has seen that there's no audio to describe.
  claim before io.Folder.remove(_, name, _) {
    kind is :full(_) or name != takes_file.finished or has_seen_no_audio()
  }

  claim before io.Folder.rename(_, _, _, _, _) { kind is :full(_) or has_seen_no_audio() }

  // It opens no other folder, and no earlier file to read but the take list.
  claim before io.Folder.open_or_create(opened) { identical(opened, path) }
  claim before io.Folder.open(_, name) { name == takes_file.finished }

  // It has no other way to read or change a file.
  claim never uses files except [
    fill,
    io.Folder.stat,
    io.Folder.open_or_create,
    io.Folder.lock,
    io.Folder.create_new,
    io.Folder.sync,
    io.Folder.remove,
    FileControl.remove_folder_in,
    io.Folder.rename,
    io.File.sync,
    io.File.close,
    matches_saved_list,
  ]

  folder = io.Folder.open_or_create(path)
  _lock = folder.lock()
  refuse_replacing_input(folder, input)

  // A run that was killed leaves these behind.
  remove_drafts(folder)
  remove_set_aside(folder)
  fill_and_publish(folder, kind, fill) catch failure {
    clean_up(() => remove_drafts(folder))
    fail failure
  }
}

fn fill_and_publish<T: Owned, E>(
  folder: io.Folder,
  kind: RunKind,
  fill: fn(Outputs) -> T fails E | io.Error,
) -> T fails E | io.Error | WouldMisdescribeAudio | Stopped {
  ending = check_folder(folder, kind)
  drafts = create_drafts(folder, kind)
  filled = fill(drafts)
  match ending {
    :replace_earlier => {
      sync_drafts(folder, drafts)
      stopping.ignore_signals_during(() => replace_result(folder, kind))
    }
    :keep_earlier => {
      if not matches_saved_list(folder, drafts.takes) { fail WouldMisdescribeAudio {} }
      folder.remove(takes_file.draft)
    }
  }

  filled
}

// Each draft gets the permissions of the file that it will replace.
fn create_drafts(folder: io.Folder, kind: RunKind) -> Outputs {
  Outputs {
    audio: match kind {
      :full(audio) =>
        folder.create_new(audio.file.draft, replacing: earlier_audio(folder, audio).file.finished)
      :try => none
    },
    takes: folder.create_new(takes_file.draft, replacing: takes_file.finished),
  }
}

// Returns the other kind if that's the only audio in the folder.
fn earlier_audio(folder: io.Folder, audio: AudioKind) -> AudioKind {
  if folder.stat(audio.other().file.finished) is none { return audio }
  if folder.stat(audio.file.finished) is none { audio.other() } else { audio }
}

fn sync_drafts(folder: io.Folder, take drafts: Outputs) {
  Outputs { audio, takes } = take drafts
  if take audio is some(file) { sync_and_close(file) }
  sync_and_close(takes)
  folder.sync()  // Syncing a file doesn't save its name.
}

fn sync_and_close(take file: io.File) {
  file.sync()
  file.close()
}

fn remove_drafts(folder: io.Folder) {
  for file in ResultFile.all { folder.remove(file.draft, durable: false) }
}

fn clean_up(remove: fn() fails io.Error) {
  as_cleanup(remove) catch e {
    Log.line("condense: couldn't remove an unfinished file: {e}")
  }
}

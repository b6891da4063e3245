// What a save looks at before it changes a result.
part of output_folder

const compare_bytes = 64 << 10

// What a save does with the result that's already in the folder.
type Ending = replace_earlier | keep_earlier

fn refuse_replacing_input(folder: io.Folder, input: io.Stat) {
  for file in ResultFile.all {
    for name in [file.finished, file.draft, file.aside] {
      if folder.stat(name) is some(found) and found.is_same_file(input) {
        fail WouldReplaceInput {}
      }
    }
  }
}

// Fails if anything in the folder is in this run's way. Otherwise it says how the save will end.
fn check_folder(folder: io.Folder, kind: RunKind) -> Ending {
  match kind {
    :full(audio) => {
      check_replaceable(folder, kind)

      // `create_new` checks the name that it replaces.
      refuse_non_file(folder, kind, audio.other())
    }
    :try => {
      for audio in AudioKind.all { refuse_non_file(folder, kind, audio) }

      // The audio has to stay as it is. So if there's any, its take list has to stay too.
      if has_audio(folder) { return :keep_earlier }
      check_replaceable(folder, kind)
    }
  }

  :replace_earlier
}

// A link or a folder stops any run, and a pipe or a device stops a try. A full run leaves those to
// `create_new`, which refuses one only if the draft would take its permissions.
fn refuse_non_file(folder: io.Folder, kind: RunKind, audio: AudioKind) {
  name = audio.file.finished
  found = folder.stat(name) else return
  match found.kind {
    :file => {}
    :folder => fail folder.error(name, :is_folder)
    :link => fail folder.error(name, :link)
    else => if kind is :try { fail folder.error(name, :not_file) }
  }
}

fn has_audio(folder: io.Folder) -> Bool {
  for audio in AudioKind.all {
    if folder.stat(audio.file.finished) is not none { return true }
  }

  false
}

// Fails if the system already denies the removal of a file that this run would replace. That has to
// be known first, since an append-only folder would take the drafts and never let them go.
fn check_replaceable(folder: io.Folder, kind: RunKind) {
  check_removable(folder, takes_file.finished)
  if kind is :try { return }
  for audio in AudioKind.all { check_removable(folder, audio.file.finished) }
}

// This asks to remove the file as a folder, which can't succeed. Linux checks the right to remove a
// name before it checks its kind. `Folder.remove_folder_if_empty` would hide the denial.
fn check_removable(folder: io.Folder, name: Str) {
  if folder.stat(name)?.kind != :file { return }
  if FileControl.remove_folder_in(folder.handle, name) is :failed(:denied) {
    fail folder.error(name, :denied)
  }
}

// Says whether the folder's take list has just the draft's bytes.
fn matches_saved_list(folder: io.Folder, draft: io.File) -> Bool {
  claim never uses files except [io.File.size, io.Folder.stat, io.Folder.open, io.File.read_exact]

  size = draft.size()
  if folder.stat(takes_file.finished)?.size != size { return false }
  saved = folder.open(takes_file.finished)
  for at in 0..size by compare_bytes {
    bytes = min(compare_bytes, size - at)
    piece = draft.read_exact(at, bytes) else fail draft.error(:changed)
    if saved.read_exact(at, bytes) != piece { return false }
    stopping.checkpoint()
  }

  true
}

// Puts synced drafts in the place of the earlier result, or else leaves that as it was.
part of output_folder

// Any of the earlier files may turn out to be locked. So they're only renamed, which can be undone,
// until the new result is whole.
fn replace_result(folder: io.Folder, kind: RunKind) {
  set_aside(folder, kind) catch failure {
    undo(() => put_back(folder, kind))
    fail failure
  }

  {
    if kind is :full(audio) { folder.rename(audio.file.draft, audio.file.finished) }
    folder.rename(takes_file.draft, takes_file.finished)
  } catch failure {
    // A name may have changed though it couldn't be synced.
    undo(() => {
      folder.remove(takes_file.finished)
      if kind is :full(audio) { folder.remove(audio.file.finished) }
      put_back(folder, kind)
    })

    fail failure
  }

  // The result is finished, so the run mustn't fail now. It gets a second go at clearing up.
  discard_earlier(folder) catch _ { clean_up(() => discard_earlier(folder)) }
}

fn set_aside(folder: io.Folder, kind: RunKind) {
  move_if_there(folder, takes_file.finished, takes_file.aside)
  if kind is :try { return }
  for audio in AudioKind.all { move_if_there(folder, audio.file.finished, audio.file.aside) }
}

fn put_back(folder: io.Folder, kind: RunKind) {
  if kind is :full(_) {
    for audio in AudioKind.all { move_if_there(folder, audio.file.aside, audio.file.finished) }
  }

  move_if_there(folder, takes_file.aside, takes_file.finished)
}

fn discard_earlier(folder: io.Folder) {
  remove_set_aside(folder)
  folder.sync()
}

fn move_if_there(folder: io.Folder, from: Str, to: Str) {
  claim if succeeds { is_absent(from) or was_moved(from, to) }

  if folder.stat(from) is not none { folder.rename(from, to) }
}

fn remove_set_aside(folder: io.Folder) {
  for file in ResultFile.all { folder.remove(file.aside, durable: false) }
}

fn undo(restore: fn() fails io.Error) {
  restore() catch e {
    Log.line("condense: the earlier result may be left in .old.partial files: {e}")
  }
}

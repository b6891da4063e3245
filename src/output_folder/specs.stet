// The terms that the claims of a save are stated in. They're never built.
part of output_folder

// Until the new result is whole, all that's deleted is what this run has made, or what another left
// unfinished.
spec fn may_remove(kind: RunKind, name: Str) -> Bool {
  is_draft(name)
    or (is_aside(name)
      and (io.Folder.rename never called or was_moved(takes_file.draft, takes_file.finished)))
    or (name == takes_file.finished and is_cleared(kind))
    or (kind is :full(audio) and name == audio.file.finished and is_cleared(kind))
}

// The take list goes first and comes back last, since it marks the result as finished.
spec fn may_rename(kind: RunKind, from: Str, to: Str) -> Bool {
  if to == takes_file.aside {
    from == takes_file.finished
  } else if is_aside(from) {
    is_next_to_put_back(kind, from, to)
  } else if to == takes_file.finished {
    from == takes_file.draft
      and is_cleared(kind)
      and if kind is :full(audio) { was_moved(audio.file.draft, audio.file.finished) }
  } else if is_audio(from) {
    is_vacated(takes_file.finished, takes_file.aside) and is_aside_name_of(from, to)
  } else {
    kind is :full(audio)
      and from == audio.file.draft
      and to == audio.file.finished
      and is_cleared(kind)
  }
}

spec fn is_draft(name: Str) -> Bool {
  name == ResultFile.raw.draft or name == ResultFile.wav.draft or name == takes_file.draft
}

spec fn is_audio(name: Str) -> Bool { name == "condensed.raw" or name == "condensed.wav" }

spec fn is_aside(name: Str) -> Bool {
  name == ResultFile.raw.aside or name == ResultFile.wav.aside or name == takes_file.aside
}

spec fn is_aside_name_of(file: Str, aside: Str) -> Bool {
  (file == ResultFile.raw.finished and aside == ResultFile.raw.aside)
    or (file == ResultFile.wav.finished and aside == ResultFile.wav.aside)
}

spec fn is_absent(name: Str) -> Bool { io.Folder.stat(path: name) returned none }

spec fn has_seen_no_audio() -> Bool { is_absent("condensed.raw") and is_absent("condensed.wav") }

spec fn is_removed(name: Str) -> Bool { io.Folder.remove(path: name, durable: true) returned _ }

spec fn is_vacated(old_name: Str, name: Str) -> Bool {
  move_if_there(from: old_name, to: name) returned _
}

// Says whether all that this kind of save replaces is out of the way.
spec fn is_cleared(kind: RunKind) -> Bool {
  is_vacated(takes_file.finished, takes_file.aside)
    and if kind is :full(_) {
      is_vacated(ResultFile.raw.finished, ResultFile.raw.aside)
        and is_vacated(ResultFile.wav.finished, ResultFile.wav.aside)
    }
}

// The new files have to be gone first, and the earlier list has to follow its audio.
spec fn is_next_to_put_back(kind: RunKind, from: Str, to: Str) -> Bool {
  (io.Folder.rename(from: takes_file.draft) never called or is_removed(takes_file.finished))
    and (if kind is :full(audio) {
      io.Folder.rename(from: audio.file.draft) never called or is_removed(audio.file.finished)
    })
    and if from == takes_file.aside {
      to == takes_file.finished
        and if kind is :full(_) {
          is_vacated(ResultFile.raw.aside, ResultFile.raw.finished)
            and is_vacated(ResultFile.wav.aside, ResultFile.wav.finished)
        }
    } else {
      is_aside_name_of(to, from)
    }
}

spec fn is_synced(draft: Str) -> Bool {
  any io.Folder.create_new(_, name) returned created {
    name == draft and any io.File.sync(file) returned _ { file.name == created.name }
  }
}

spec fn was_moved(old_name: Str, name: Str) -> Bool {
  io.Folder.rename(from: old_name, to: name, durable: true) returned _
}

// Saves the two results so that a take list only ever stands beside the audio that it describes.
import io
import ./pass { Outputs }

const audio_name = "condensed.raw"
const takes_name = "takes.txt"
const audio_draft = "condensed.raw.partial"
const takes_draft = "takes.txt.partial"

// The recording is one of the files that a save replaces.
pub data WouldReplaceInput {}

// Has `fill` write two drafts, and puts them in place if it succeeds.
pub fn save<T: Owned, E>(path: Path, input: io.Stat, fill: fn(Outputs) -> T fails E | io.Error) -> T
    fails E | io.Error | WouldReplaceInput {
  folder = io.Folder.open_or_create(path)
  _lock = folder.lock()
  for name in [audio_name, takes_name, audio_draft, takes_draft] {
    if folder.stat(name) is some(found) and found.is_same_file(input) { fail WouldReplaceInput {} }
  }

  remove_drafts(folder)  // A run that was killed leaves them behind.
  fill_and_publish(folder, fill) catch failure {
    as_cleanup(() => remove_drafts(folder)) catch e {
      Log.line("condense: couldn't remove an unfinished file: {e}")
    }

    fail failure
  }
}

fn fill_and_publish<T: Owned, E>(folder: io.Folder, fill: fn(Outputs) -> T fails E | io.Error) -> T
    fails E | io.Error {
  drafts = Outputs {
    audio: folder.create_new(audio_draft, replacing: audio_name),
    takes: folder.create_new(takes_draft, replacing: takes_name),
  }

  filled = fill(drafts)

  // An earlier result isn't touched until both drafts are safely on the disk.
  Outputs { audio, takes } = take drafts
  sync_and_close(audio)
  sync_and_close(takes)

  // The take list goes first and comes back last, since it marks the result as finished.
  folder.remove(takes_name)
  folder.rename(audio_draft, audio_name)
  folder.rename(takes_draft, takes_name)
  filled
}

fn sync_and_close(take file: io.File) {
  file.sync()
  file.close()
}

fn remove_drafts(folder: io.Folder) {
  for name in [audio_draft, takes_draft] { folder.remove(name, durable: false) }
}

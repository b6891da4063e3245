import file_details
import sockets { FakeSignals }
import system { FakeDisk }

with Fs, Disk, FileInfo, FileControl = FakeDisk.new(), Signals = FakeSignals.new()

// A save makes fewer calls than this once its drafts are written.
const most_calls = 100

// Saves a result whose files both say which run made them, and calls `then` once they're written.
fn save_run(label: Str, kind: RunKind, then: fn()) {
  if not io.exists("tape") { io.save("tape", [1, 2]) }
  save("out", kind, io.open("tape").stat(), outputs => {
    if outputs.audio is some(audio) { audio.write_at(0, "{label} audio") }
    outputs.takes.write_at(0, "{label} takes")
    then()
  })
}

// Saves an earlier result of each kind, and returns that with each kind for the next.
fn after_old_run() -> (AudioKind, AudioKind) {
  (old_kind, kind) = (each(AudioKind.all), each(AudioKind.all))
  save_run("old", :full(old_kind), () => {})
  (old_kind, kind)
}

// Says whether a result is whole, and has no other audio beside it.
fn holds(label: Str, kind: AudioKind) -> Bool {
  io.list_names("out").filter(name => not name.ends_with(".partial"))
      == [kind.file.finished, takes_file.finished]
    and io.read_text("out/{kind.file.finished}") == "{label} audio"
    and io.read_text("out/{takes_file.finished}") == "{label} takes"
}

fn holds_only(label: Str, kind: AudioKind) -> Bool {
  holds(label, kind) and io.list_names("out").size == 2
}

fn leave_unfinished_files() {
  for name in ["condensed.raw", "condensed.wav", "takes.txt"] {
    for ending in [".partial", ".old.partial"] { io.save("out/{name}{ending}", "x") }
  }
}

fn has_power() -> Bool {
  io.exists("tape") catch _ { false }
}

test "a run replaces the earlier result, keeps its permissions, and clears away every draft" {
  (old_kind, kind) = after_old_run()
  file_details.chmod("out/{old_kind.file.finished}", 0o600)
  leave_unfinished_files()
  save_run("new", :full(kind), () => {})
  expect holds_only("new", kind)
  expect file_details.metadata("out/{kind.file.finished}", follow: false)?.mode == 0o600
}

test "a folder under either audio name stops a run before it changes anything" {
  (old_kind, kind) = after_old_run()
  io.make_folders("out/{old_kind.other().file.finished}")
  expect save_run("new", :full(kind), () => {}) fails io.Error { reason: :is_folder, .. }
  io.remove("out/{old_kind.other().file.finished}")
  expect holds_only("old", old_kind)
}

test "if either draft can't be synced, the earlier result is left whole" {
  (old_kind, kind) = after_old_run()
  good_syncs = each(0, 1)
  expect save_run("new", :full(kind), () => Disk.syncs_before_failure = good_syncs) fails io.Error {
    ..,
  }

  expect holds_only("old", old_kind)
}

test "after a power cut, the earlier result is whole or both new files are" {
  (old_kind, kind) = after_old_run()
  changes = each(0..=22)
  var is_saved = true
  save_run("new", :full(kind), () => Disk.power_loss_after = changes) catch _ { is_saved = false }
  has_ended = has_power()
  if changes == 22 { expect is_saved and has_ended }  // So no change was left out.
  Disk.restart(each(0..10))

  if is_saved {
    expect if has_ended { holds_only("new", kind) } else { holds("new", kind) }
  } else if io.exists("out/{takes_file.finished}") {
    expect holds("old", old_kind) or holds("new", kind)
  } else {
    audio = if io.exists("out/{kind.file.draft}") { kind.file.draft } else { kind.file.finished }
    expect io.read_text("out/{audio}") == "new audio"
    expect io.read_text("out/{takes_file.draft}") == "new takes"
  }
}

// Once the drafts are written, it lets that many calls work and fails the next.
fn is_saved_despite_failure(kind: RunKind, calls: Int) -> Bool {
  var is_saved = true
  save_run("new", kind, () => Disk.failing_calls = [calls]) catch _ { is_saved = false }
  if calls == most_calls { expect not Disk.failing_calls.is_empty() }  // So no call was left out.
  Disk.failing_calls = []
  is_saved
}

test "whichever call fails, one whole result is left and nothing else" {
  (old_kind, kind) = after_old_run()
  if is_saved_despite_failure(:full(kind), each(0..=most_calls)) {
    expect holds_only("new", kind)
  } else {
    expect holds_only("old", old_kind)
  }
}

test "if undoing a save fails too, no earlier file is lost, and no list misleads" {
  (old_kind, kind) = after_old_run()
  var is_saved = true
  changes = [each(0..=16), each(0..=12)]
  save_run("new", :full(kind), () => Disk.failing_changes = changes) catch _ { is_saved = false }
  Disk.failing_changes = []
  if is_saved {
    expect holds("new", kind)
  } else {
    expect not io.exists("out/takes.txt") or holds("old", old_kind) or holds("new", kind)
    for earlier in ["old audio", "old takes"] {
      expect io.list_names("out").any(name => io.read_text("out/{name}") == earlier)
    }
  }
}

test "if any earlier file is locked during the pass, it's named and they all stay" {
  (old_kind, kind) = after_old_run()
  io.save("out/{old_kind.other().file.finished}", "moved in")
  before = io.list("out")
  locked = "out/{each("condensed.raw", "condensed.wav", "takes.txt")}"
  var failure: io.Error? = none
  save_run("new", :full(kind), () => Disk.denied = [locked]) catch io.Error(e) { failure = e }
  Disk.denied = []
  expect io.list("out") == before and failure == io.Error { path: locked, reason: :denied }
}

test "a recording that's linked into the folder is never changed" {
  (_, kind) = after_old_run()
  name = each("condensed.raw", "condensed.wav", "takes.txt") + each("", ".partial", ".old.partial")
  link: Path = "out/{name}"
  io.remove(link)
  is_hard = each(true, false)
  if is_hard {
    file_details.make_hard_link("tape", link)
  } else {
    file_details.make_symlink("../tape", link)
  }

  if is_hard {
    expect save_run("new", :full(kind), () => {}) fails WouldReplaceInput {}
  } else if name.ends_with(".partial") {
    save_run("new", :full(kind), () => {})
    expect holds_only("new", kind)
  } else {
    expect save_run("new", :full(kind), () => {}) fails io.Error { reason: :link, .. }
  }

  expect io.read("tape") == [1, 2]
}

fn holds_only_list(label: Str) -> Bool {
  io.list_names("out") == [takes_file.finished]
    and io.read_text("out/{takes_file.finished}") == "{label} takes"
}

test "a try replaces an earlier one, keeps its permissions, and clears away every draft" {
  save_run("old", :try, () => {})
  file_details.chmod("out/takes.txt", 0o600)
  leave_unfinished_files()
  save_run("new", :try, () => {
    expect io.list_names("out") == ["takes.txt", "takes.txt.partial"]
  })

  expect holds_only_list("new")
  expect file_details.metadata("out/takes.txt", follow: false)?.mode == 0o600
}

test "beside audio, a try is refused unless its list is the one that's there" {
  kind = each(AudioKind.all)
  save_run("old", :full(kind), () => {})
  before = io.list("out")
  expect save_run(each("new", "", "older"), :try, () => {}) fails WouldMisdescribeAudio {}
  save_run("old", :try, () => {})
  expect holds_only("old", kind) and io.list("out") == before

  // A crash can leave audio with no list, and a new one would make it look finished.
  io.remove("out/takes.txt")
  expect save_run("old", :try, () => {}) fails WouldMisdescribeAudio {}
  expect io.list_names("out") == [kind.file.finished]
}

test "long lists are compared to their last byte" {
  label = "x".repeat(2 * compare_bytes)
  save_run(label, :full(:raw), () => {})
  save_run(label, :try, () => {})

  var list = io.read("out/takes.txt")
  list[each(0, compare_bytes - 1, compare_bytes, list.size - 1)] = '?'
  io.save("out/takes.txt", list)
  expect save_run(label, :try, () => {}) fails WouldMisdescribeAudio {}
}

test "a folder or a link under a result's name stops a try, as it does a full run" {
  io.make_folders("out")
  name = each("condensed.raw", "condensed.wav", "takes.txt")
  if each(true, false) {
    io.make_folders("out/{name}")
  } else {
    file_details.make_symlink("lost", "out/{name}")
  }

  failures = [RunKind.full(:raw), :try].map(kind => {
    save_run("new", kind, () => {}) catch io.Error(e) { return e.text() }
    panic("it's stopped")
  })

  expect failures[0] == failures[1] and io.list_names("out") == [name]
}

test "after a power cut, the earlier list is whole or the new one is" {
  save_run("old", :try, () => {})
  changes = each(0..=14)
  var is_saved = true
  save_run("new", :try, () => Disk.power_loss_after = changes) catch _ { is_saved = false }
  has_ended = has_power()
  if changes == 14 { expect is_saved and has_ended }  // So no change was left out.
  Disk.restart(each(0..10))

  if is_saved {
    if not has_ended { io.remove("out/{takes_file.aside}") }
    expect holds_only_list("new")
  } else if io.exists("out/{takes_file.finished}") {
    expect io.read_text("out/{takes_file.finished}") is "old takes" | "new takes"
  } else {
    expect io.read_text("out/{takes_file.draft}") == "new takes"
  }
}

test "whichever call fails, one whole list is left and nothing else" {
  save_run("old", :try, () => {})
  is_saved = is_saved_despite_failure(:try, each(0..=most_calls))
  expect holds_only_list(if is_saved { "new" } else { "old" })
}

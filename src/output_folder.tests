import file_details
import system { FakeDisk }

with Fs, Disk, FileInfo, FileControl = FakeDisk.new()

// Saves a result whose files both say which run made them, and calls `then` once they're written.
fn save_run(label: Str, then: fn()) {
  if not io.exists("tape") { io.save("tape", [1, 2]) }
  save("out", io.open("tape").stat(), outputs => {
    outputs.audio.write_at(0, "{label} audio")
    outputs.takes.write_at(0, "{label} takes")
    then()
  })
}

fn holds_only(label: Str) -> Bool {
  io.list_names("out") == [audio_name, takes_name]
    and io.read_text("out/{audio_name}") == "{label} audio"
    and io.read_text("out/{takes_name}") == "{label} takes"
}

test "if either draft can't be synced, the earlier result is left whole" {
  save_run("old", () => {})
  good_syncs = each(0, 1)
  expect save_run("new", () => Disk.syncs_before_failure = good_syncs) fails io.Error { .. }
  expect holds_only("old")
}

test "after a power cut, the earlier result is whole or both new files are" {
  save_run("old", () => {})
  changes = each(0..=12)
  var is_saved = true
  save_run("new", () => Disk.power_loss_after = changes) catch _ { is_saved = false }
  if changes == 12 { expect is_saved }  // So no change was left out.
  Disk.restart(each(0..10))

  if is_saved {
    expect holds_only("new")
  } else if io.exists("out/{takes_name}") {
    expect (io.read_text("out/{audio_name}"), io.read_text("out/{takes_name}")) is (
      "old audio",
      "old takes",
    ) | ("new audio", "new takes")
  } else {
    audio = if io.exists("out/{audio_draft}") { audio_draft } else { audio_name }
    expect io.read_text("out/{audio}") == "new audio"
    expect io.read_text("out/{takes_draft}") == "new takes"
  }
}

test "whichever change fails, no draft is left, and nor is a new take list" {
  save_run("old", () => {})
  changes = each(0..=12)
  var is_saved = true
  save_run("new", () => Disk.failing_changes = [changes]) catch _ { is_saved = false }
  if changes == 12 { expect is_saved }  // So no change was left out.

  if is_saved {
    expect holds_only("new")
  } else {
    expect holds_only("old") or io.list_names("out") == [audio_name]
  }
}

test "a recording that's linked into the folder is never changed" {
  save_run("old", () => {})
  name = each(audio_name, takes_name, audio_draft, takes_draft)
  link: Path = "out/{name}"
  io.remove(link)
  is_hard = each(true, false)
  if is_hard {
    file_details.make_hard_link("tape", link)
  } else {
    file_details.make_symlink("../tape", link)
  }

  if is_hard {
    expect save_run("new", () => {}) fails WouldReplaceInput {}
  } else if name.ends_with(".partial") {
    save_run("new", () => {})
    expect holds_only("new")
  } else {
    expect save_run("new", () => {}) fails io.Error { reason: :link, .. }
  }

  expect io.read("tape") == [1, 2]
}

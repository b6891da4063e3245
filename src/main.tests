// These tests run the real main on a simulated machine.
import sim
import unix
import server/scenarios {
  CommandResult, check_concurrent, read_file, read_file_bytes, run_command, start_command,
  write_file,
}
import ./model { drawn }
import ./wav_model {
  Marker, chunk, ds64, extensible_format, long_data, number, plain_format, rf64_file, riff_file,
}

const session = drawn("....##..#...###.....#.")
const stereo = plain_format(1, 16, 2, 1000)
const result_names = ["condensed.raw", "condensed.wav", "takes.txt"]

const would_replace = "the results would replace the recording"

const would_misdescribe =
  "this list wouldn't describe the folder's condensed audio. Try in another folder"

// At this rate a frame lasts a millisecond.
fn command(minimum: Int, kind: AudioKind = :raw) -> Text {
  "{if kind is :wav { "reel" } else { "tape" }} out -r 1000 -m {minimum}ms -j 2 --block-frames 8"
}

fn command_for(kind: RunKind, minimum: Int) -> Text {
  if kind is :full(audio) { command(minimum, audio) } else { "{command(minimum)} --list-only" }
}

fn with_tool(scene: fn()) {
  tape = model.recording(session)
  reel = riff_file([chunk("fmt ", stereo), chunk("data", tape), chunk("note", "loud!")])
  scenarios.run(main, autostart: false, files: [("tape", tape), ("reel", reel)], scene)
}

fn samples_of(levels: [Int], bytes: Size) -> List<u8> {
  levels.flat_map(level => number(level, bytes))
}

// One channel at ten frames a second.
fn slow_format(bits: Int) -> List<u8> { chunk("fmt ", plain_format(1, bits, 1, 10)) }

// Ten frames of 24 bits. The sizes that its ds64 stands in for are 0x7f7f7f7f.
fn bw64_reel() -> List<u8> {
  (loud, unused) = (0x40_0000, number(0x7f7f_7f7f, 4))
  audio = samples_of([loud, loud, 0, 0, 0, 0, loud, 0, 0, loud], 3)
  concat(["BW64", unused, "WAVE", ds64(102, 30, 10), slow_format(24), "data", unused, audio])
}

fn counts(read: Str, kept: Str, removed: Str, takes: Int) -> CommandResult {
  CommandResult { stdout: "read: {read}\nkept: {kept}\nremoved: {removed}\ntakes: {takes}\n" }
}

fn refused(exit_code: u8, message: Str) -> CommandResult {
  CommandResult { exit_code, stderr: "condense: {message}\n" }
}

fn result_files() -> List<List<u8>?> { result_names.map(name => read_file_bytes("out/{name}")) }

fn holds_result(minimum: Int, kind: AudioKind = :raw) -> Bool {
  audio = model.condensed(session, minimum)
  files = (read_file_bytes("out/condensed.raw"), read_file_bytes("out/condensed.wav"))
  is_right = match kind {
    :raw => files == (audio, none)
    :wav => files == (none, wav_model.condensed(stereo, audio, model.takes(session, minimum)))
  }

  is_right and read_file("out/takes.txt") == model.take_list(session, minimum)
}

fn holds_try(minimum: Int) -> Bool {
  read_file("out/takes.txt") == model.take_list(session, minimum)
    and read_file_bytes("out/condensed.raw") is none
    and read_file_bytes("out/condensed.wav") is none
}

fn holds_output_of(kind: RunKind, minimum: Int) -> Bool {
  if kind is :full(audio) { holds_result(minimum, audio) } else { holds_try(minimum) }
}

// An unfinished file is a draft, or an earlier file that was set aside.
fn holds_unfinished_file() -> Bool {
  result_names.any(name => {
    read_file_bytes("out/{name}.partial") is not none
      or read_file_bytes("out/{name}.old.partial") is not none
  })
}

// ---- Cutting ----

test "it condenses a session, and reports the counts" with scenarios {
  with_tool(() => {
    stdout = """
      read: 22 frames (0:00:00.022)
      kept: 10 frames (0:00:00.010)
      removed: 12 frames (0:00:00.012)
      takes: 3

      """
    kind = each(AudioKind.all)
    expect run_command(command(3, kind)) == CommandResult { stdout }
    expect holds_result(3, kind)

    expect run_command("{command(3)} --wav") == CommandResult { stdout }
    expect holds_result(3, :wav)
  })
}

test "the threshold decides what's silent" with scenarios {
  with_tool(() => {
    expect run_command("{command(3)} -t -20").stdout.contains("kept: 0 frames")
    expect run_command("{command(3)} -t -90").stdout.contains("kept: 22 frames")
  })
}

test "by default, a silence is cut at two seconds" with scenarios {
  with_tool(() => {
    write_file("pauses", model.recording(drawn("#{".".repeat(19)}#{".".repeat(20)}#")))
    expect run_command("pauses out -r 10").stdout.contains("removed: 20 frames")
  })
}

// At the default threshold, 32 is the highest 16-bit level that's silent. The first pause is a
// frame short of the default minimum, and the second just reaches it.
test "the defaults at their edges, and then what may be run beside that result" with scenarios {
  with_tool(() => {
    levels = concat([samples_of([33], 2), samples_of([32; 19], 2), samples_of([33], 2)])
    write_file("tape.raw", levels + samples_of([32; 20], 2) + samples_of([33, 33], 2))
    printed =
      counts("43 frames (0:00:04.300)", "23 frames (0:00:02.300)", "20 frames (0:00:02.000)", 2)
    expect run_command("tape.raw out -c 1 -r 10 -j 3 --block-frames 2") == printed
    expect read_file_bytes("out/condensed.raw") == levels + samples_of([33, 33], 2)

    saved = result_files()
    for (line, outcome) in [
      ("tape.raw out -c 1 -r 10 -m 1950ms -j 1 --list-only", printed),
      ("tape.raw out -c 1 -r 10 -m 1900ms --list-only", refused(2, would_misdescribe)),
      ("out/condensed.raw out -c 1 -r 10 --wav", refused(2, would_replace)),
    ] {
      expect run_command(line) == outcome and result_files() == saved
    }
  })
}

test "a minimum is rounded up to whole frames" with scenarios {
  with_tool(() => {
    (hiss, loud) = (0x3a00_0000, 0x3f00_0000)  // These floats are 2^-11 and 0.5.
    (left, right, both, neither) = ([loud, hiss], [hiss, loud], [loud, loud], [hiss, hiss])
    frames = [right, neither, neither, left, neither, neither, neither, both, neither, neither]
    write_file("tape.raw", frames.flat_map(frame => samples_of(frame, 4)))
    expect run_command("tape.raw out -e f32 -r 10 -m 201ms -j 4 --block-frames 1")
      == counts("10 frames (0:00:01.000)", "7 frames (0:00:00.700)", "3 frames (0:00:00.300)", 2)
  })
}

test "a silent recording that's too short to cut is one take" with scenarios {
  with_tool(() => {
    write_file("tape.raw", samples_of([0x20_0000], 4))
    expect run_command("tape.raw out -e s32 -c 1 -r 10 -m 200ms")
      == counts("1 frame (0:00:00.100)", "1 frame (0:00:00.100)", "0 frames (0:00:00.000)", 1)
  })
}

test "an empty recording has no takes" with scenarios {
  with_tool(() => {
    write_file("empty", "")
    expect run_command("empty out").stdout.ends_with("takes: 0\n")
    expect read_file("out/condensed.raw") == ""
    expect read_file("out/takes.txt") == model.take_list([], 1)

    expect run_command("empty out -r 1000 --wav").exit_code == 0
    expect read_file_bytes("out/condensed.wav") == wav_model.condensed(stereo, [], [])

    nothing = "0 frames (0:00:00.000)"
    expect run_command("empty out --wav") == counts(nothing, nothing, nothing, 0)
  })
}

// ---- Reading a WAV ----

test "a WAV gives what its bare samples do, and keeps only its own fmt chunk" (
  runs: model.Runs,
  minimum: model.SmallMinimum,
  extension: List<u8>,
  is_extensible: Bool,
  is_rf64: Bool,
) with scenarios {
  loud = model.expand(runs)
  samples = model.recording(loud)
  format = (if is_extensible { extensible_format(1, 16, 2, 1000) } else { stereo }) + extension
  (before, after) = (chunk("bext", "loud!") + chunk("fmt ", format), chunk("cue ", "louder"))
  wav = if is_rf64 {
    rf64_file([ds64(0, samples.size, loud.size), before, long_data(samples), after])
  } else {
    riff_file([before, chunk("data", samples), after])
  }

  scenarios.run(main, autostart: false, files: [("tape", samples), ("reel", wav)], () => {
    bare = run_command(command(minimum))
    expect bare.exit_code == 0 and run_command("reel out -m {minimum}ms --block-frames 5") == bare
    expect read_file("out/takes.txt") == model.take_list(loud, minimum)
    expect read_file_bytes("out/condensed.wav")
      == wav_model.condensed(format, model.condensed(loud, minimum), model.takes(loud, minimum))
  })
}

test "a reel with chunks on both sides of its audio, worked by hand" with scenarios {
  with_tool(() => {
    (loud, hiss) = (0x4000_0000, 0x0005_0020)
    audio = samples_of([0, 0, 0, 0, loud, hiss, hiss, loud, hiss, hiss, hiss, loud, 0], 4)
    format = chunk("fmt ", plain_format(1, 16, 2, 10))
    write_file("reel.wav", riff_file([
      chunk("JUNK", "abc"),
      format,
      chunk("data", audio),
      chunk("note", "Reel 7"),
    ]))

    expect run_command("reel.wav out -m 300ms")
      == counts("13 frames (0:00:01.300)", "6 frames (0:00:00.600)", "7 frames (0:00:00.700)", 2)
    expect read_file_bytes("out/condensed.wav") == riff_file([
      chunk("JUNK", [0; 28]),
      format,
      chunk("data", samples_of([loud, hiss, hiss, loud, loud, 0], 4)),
      wav_model.markers([
        Marker { at: 0, label: "Take 1 at 0:00:00.400" },
        Marker { at: 4, label: "Take 2 at 0:00:01.100" },
      ]),
    ])
  })
}

test "a 24-bit WAV with no pad byte is read under any name, and so is its result" with scenarios {
  with_tool(() => {
    (loud, hiss) = (0x40_0000, 0x2044)
    audio = samples_of([loud, hiss, hiss, hiss, loud, loud, hiss, hiss, hiss], 3)
    file = riff_file([chunk("fmt ", plain_format(1, 24, 1, 10)), chunk("data", audio)])
    write_file("reel.bin", file[..file.size - 1])
    expect run_command("reel.bin out -m 300ms -e s24 -r 10 -j 4 --block-frames 1")
      == counts("9 frames (0:00:00.900)", "3 frames (0:00:00.300)", "6 frames (0:00:00.600)", 2)
    expect run_command("out/condensed.wav again -m 300ms")
      == counts("3 frames (0:00:00.300)", "3 frames (0:00:00.300)", "0 frames (0:00:00.000)", 1)
    expect run_command("reel.bin out -m 300ms -c 2")
      == refused(2, "--channels disagrees with the WAV, which says 1")
  })
}

test "a BW64 file is read in its own format, and so is its result" with scenarios {
  with_tool(() => {
    write_file("reel.wav", bw64_reel())
    expect run_command("reel.wav out -m 300ms -j 4 --block-frames 1")
      == counts("10 frames (0:00:01.000)", "6 frames (0:00:00.600)", "4 frames (0:00:00.400)", 2)
    expect run_command("out/condensed.wav again -m 300ms")
      == counts("6 frames (0:00:00.600)", "6 frames (0:00:00.600)", "0 frames (0:00:00.000)", 1)
  })
}

test "a WAV's signature means nothing in audio or in a chunk's body" with scenarios {
  with_tool(() => {
    audio = concat(["RIFF", [0; 4], "WAVE", samples_of([0, 0, 0, 0x4000], 2)])
    note = chunk("note", riff_file([]))
    write_file("reel.wav", riff_file([slow_format(16), chunk("data", audio), note]))
    expect run_command("reel.wav out -m 300ms")
      == counts("10 frames (0:00:01.000)", "7 frames (0:00:00.700)", "3 frames (0:00:00.300)", 2)
  })
}

test "samples that only resemble an AIFF's beginning are raw" with scenarios {
  with_tool(() => {
    write_file("tape.raw", concat(["FORM", [0; 6], "AIFF"]))
    expect run_command("tape.raw out -m 300ms -c 1 -r 10")
      == counts("7 frames (0:00:00.700)", "4 frames (0:00:00.400)", "3 frames (0:00:00.300)", 2)
  })
}

test "options may repeat a WAV's format, but not disagree with it" with scenarios {
  with_tool(() => {
    expect run_command("reel out -m 3ms -e s16 -c 2 -r 1000 --wav").exit_code == 0
    for (option, name, found) in [
      ("-e f32", "--encoding", "s16"),
      ("-c 1", "--channels", "2"),
      ("-r 48000", "--rate", "1000"),
    ] {
      expect run_command("reel out {option}")
        == refused(2, "{name} disagrees with the WAV, which says {found}")
    }

    expect holds_result(3, :wav)
  })
}

// ---- Writing a WAV ----

test "--wav replaces a raw result with a WAV that can be read again" with scenarios {
  with_tool(() => {
    write_file("tape.raw", samples_of([0x4000, 0x4000, 0, 0, 0, 0, 0, 0x2000, 0, 0x2000], 2))
    write_file("out/condensed.raw", "AAAA")
    write_file("out/takes.txt", "an earlier list\n")
    expect run_command("tape.raw out -m 300ms -c 1 -r 10 --wav")
      == counts("10 frames (0:00:01.000)", "5 frames (0:00:00.500)", "5 frames (0:00:00.500)", 2)
    expect run_command("out/condensed.wav again -m 300ms")
      == counts("5 frames (0:00:00.500)", "5 frames (0:00:00.500)", "0 frames (0:00:00.000)", 1)
    expect run_command("out/condensed.raw again -m 300ms")
      == refused(1, "\"out/condensed.raw\": no such file or folder")
  })
}

test "a long fmt chunk is copied whole" with scenarios {
  with_tool(() => {
    format = stereo + List.filled_by(150_001, i => u8(i % 251))
    write_file("long", riff_file([chunk("fmt ", format), chunk("data", [])]))
    expect run_command("long out").exit_code == 0
    expect read_file_bytes("out/condensed.wav") == wav_model.condensed(format, [], [])
  })
}

test "audio of an odd size is padded with a zero, and not with the silence that was cut"
    with scenarios {
  with_tool(() => {
    write_file("odd", concat(["one", [7, 0, 0], [7, 0, 0]]))
    expect run_command("odd out -e s24 -c 1 -r 1000 -m 2ms --block-frames 1 --wav").exit_code == 0
    expect read_file_bytes("out/condensed.wav")
      == wav_model.condensed(plain_format(1, 24, 1, 1000), "one", [(0, 0, 1)])
  })
}

// ---- Refusals ----

test "an option that's out of range is refused" with scenarios {
  with_tool(() => {
    for option in [
      "-m 0s", "-m -1s", "-t 1", "-c 0", "-r 0", "-j 0", "-j 257", "--block-frames 0",
    ] {
      expect run_command("tape out {option}").exit_code == 2
    }

    expect run_command("tape out -m 1000000h -r 4000000000 -e {each("s16", "s24")}")
      == refused(2, "--min-silence is too long to count in frames")
  })
}

test "--wav is refused if a header can't hold the format" with scenarios {
  with_tool(() => {
    write_file("empty", "")
    format = each("-c 32768 -r 1", "-r {1 << 30}")
    expect run_command("empty out {format}").exit_code == 0
    expect run_command("empty out {format} --wav") == refused(
      2,
      "--wav needs frames under 64 KiB, and under 4 GiB a second. Check --channels and --rate",
    )
    expect read_file("out/condensed.raw") == ""
  })
}

test "a recording that's missing, is a folder or has a partial frame is refused" with scenarios {
  with_tool(() => {
    expect run_command("lost out") == refused(1, "\"lost\": no such file or folder")
    expect run_command(". out") == refused(1, "\".\": it's a folder")
    expect run_command("tape out -e s24")
      == refused(2, "88 bytes don't divide into frames of 6. Check --encoding and --channels")

    write_file("tape.raw", "loudloud")
    expect run_command("tape.raw out -e s24")
      == refused(2, "8 bytes don't divide into frames of 6. Check --encoding and --channels")
  })
}

test "a device isn't taken for an empty recording" with scenarios {
  with_tool(() => {
    expect run_command("/dev/null out")
      == refused(1, "\"/dev/null\": it's a pipe, a socket or a device that can't be used here")
  })
}

test "the recording is never replaced" with scenarios {
  with_tool(() => {
    ending = each("", ".partial", ".old.partial")
    name = "out/{each("condensed.raw", "condensed.wav", "takes.txt")}{ending}"
    write_file(name, "tape")
    expect run_command("{name} out {each("", "--wav")}") == refused(2, would_replace)
    expect read_file(name) == "tape"
  })
}

test "an AIFF or a FLAC file is refused, whatever the options" with scenarios {
  with_tool(() => {
    common = concat(["COMM", [0, 0, 0, 18, 0, 1, 0, 0, 0, 3, 0, 16, 0x40, 2], [0; 8]])
    sound = concat(["SSND", [0, 0, 0, 14], [0; 8], [0x40, 0, 0x40, 0, 0x40, 0]])
    write_file("reel.aiff", concat(["FORM", [0, 0, 0, 52], "AIFF", common, sound]))
    write_file("reel.bin", concat(["fLaC", [0, 0, 0, 34, 16, 0, 16], [0; 31]]))
    (name, format) = each(("reel.aiff", "AIFF"), ("reel.bin", "FLAC"))
    expect run_command(
      "{name} out -m 300ms -c 1 -r 10 {each("", "--wav", "--list-only", "-e s32")}"
    ) == refused(2, "can't read {format} files. Convert this one to a WAV")
    expect read_file("out/takes.txt") is none
  })
}

test "a transfer whose size was left at 0 is refused" with scenarios {
  with_tool(() => {
    audio = samples_of([0, 0, 0, 0, 0x4000_0000, 0x4000_0000], 4)
    format = chunk("fmt ", plain_format(1, 16, 2, 10))
    write_file("crashed.wav", riff_file([format, chunk("data", []), audio]))
    expect run_command("crashed.wav out -m 300ms") == refused(
      2,
      "this WAV is damaged: there's no chunk at byte 44, so the size before it may be wrong",
    )
  })
}

test "two WAVs that were joined with cat are refused" with scenarios {
  with_tool(() => {
    loud = 0x4000
    first = riff_file([slow_format(16), chunk("data", samples_of([loud, loud, 0, 0, 0, loud], 2))])
    second = riff_file([slow_format(16), chunk("data", samples_of([loud; 4], 2))])
    write_file("ab.wav", first + each(second, bw64_reel()))
    expect run_command("ab.wav out -m 300ms {each("", "--list-only")}") == refused(
      2,
      "this WAV is damaged: it looks like WAVs joined together, with the second at byte 56",
    )
    expect read_file("out/takes.txt") is none
  })
}

test "a WAV that's refused leaves the folder as it was" with scenarios {
  with_tool(() => {
    expect run_command(command(3)).exit_code == 0
    write_file("out/condensed.wav.partial", "left by a crash")
    write_file("short", riff_file([chunk("fmt ", stereo), chunk("data", "loudloud")])[..48])
    write_file("bytes", riff_file([chunk("fmt ", plain_format(1, 8, 2, 1000)), chunk("data", [])]))
    expect run_command("short out")
      == refused(2, "this WAV is damaged: its data chunk runs past the end of the file")
    expect run_command("bytes out") == refused(
      2,
      "can't use this WAV: its encoding (8 bits, format tag 1) isn't s16, s24, s32 or f32",
    )
    expect holds_result(3) and holds_unfinished_file()
  })
}

// ---- Tries ----

test "a try replaces an earlier one, and writes no audio" with scenarios {
  with_tool(() => {
    loud = 0x4000
    write_file("tape.raw", samples_of([0, 0, 0, loud, 0, 0, loud, 0, 0, 0, 0, loud, loud, 0], 2))
    write_file("out/takes.txt", "an earlier try\n")
    expect run_command("tape.raw out -m 300ms -c 1 -r 10 --list-only")
      == counts("14 frames (0:00:01.400)", "7 frames (0:00:00.700)", "7 frames (0:00:00.700)", 2)
    expect run_command("out/condensed.raw again")
      == refused(1, "\"out/condensed.raw\": no such file or folder")
    expect run_command("out/takes.txt again -e s24 -c 1 -r 10")
      == counts("79 frames (0:00:07.900)", "79 frames (0:00:07.900)", "0 frames (0:00:00.000)", 1)
  })
}

test "two tries on a WAV, and then the full run" with scenarios {
  with_tool(() => {
    levels = [0x4000, 0x4000_0000, 0x100, 0x100_0000, 0x100_0100, 0x4000_4000, 0, 0, 0, 0]
    write_file("reel.wav", riff_file([
      chunk("fmt ", plain_format(1, 16, 2, 10)),
      chunk("data", samples_of(levels, 4)),
      chunk("note", "Reel 9"),
    ]))

    whole = "10 frames (0:00:01.000)"
    expect run_command("reel.wav out -m 300ms --list-only")
      == counts(whole, "6 frames (0:00:00.600)", "4 frames (0:00:00.400)", 1)
    chosen = counts(whole, "3 frames (0:00:00.300)", "7 frames (0:00:00.700)", 2)
    expect run_command("reel.wav out -m 300ms -t -40 --list-only -j 4 --block-frames 1") == chosen
    expect run_command("out/condensed.wav again")
      == refused(1, "\"out/condensed.wav\": no such file or folder")
    expect run_command("reel.wav out -m 300ms -t -40") == chosen
    expect run_command("reel.wav out -m 300ms -r 48000 --list-only")
      == refused(2, "--rate disagrees with the WAV, which says 10")
  })
}

test "a try gives the list and the counts that the full run then does" (
  runs: model.Runs,
  minimum: model.SmallMinimum,
  kind: AudioKind,
  asks_for_wav: Bool,
) with scenarios {
  loud = model.expand(runs)
  tape = model.recording(loud)
  reel = riff_file([chunk("fmt ", stereo), chunk("data", tape), chunk("note", "loud!")])
  full_run = command(minimum, kind) + if asks_for_wav { " --wav" } else { "" }
  scenarios.run(main, autostart: false, files: [("tape", tape), ("reel", reel)], () => {
    tried = run_command("{full_run} --list-only")
    expect tried.exit_code == 0 and read_file("out/takes.txt") == model.take_list(loud, minimum)
    expect run_command(full_run) == tried
    expect read_file("out/takes.txt") == model.take_list(loud, minimum)
  })
}

test "a try needs only enough disk for its list" with scenarios {
  with_tool(() => {
    loud = List.filled(999, true)
    write_file("music", model.recording(loud))
    list = model.take_list(loud, 1)
    scenarios.main_host().edit_disk(disk => disk.free_bytes = list.size)
    full_run = "music out -r 1000 {each("", "--wav")}"
    expect run_command(full_run).exit_code == 1
    expect run_command("{full_run} --list-only").exit_code == 0
    expect read_file("out/takes.txt") == list
  })
}

test "a try is refused whatever a full run is, in the same words" with scenarios {
  with_tool(() => {
    write_file("empty", "")
    write_file("short", riff_file([chunk("fmt ", stereo), chunk("data", "loudloud")])[..48])
    write_file("bytes", riff_file([chunk("fmt ", plain_format(1, 8, 2, 1000)), chunk("data", [])]))
    inside = "out/{each("condensed.raw", "condensed.wav", "takes.txt")}{each("", ".partial")}"
    write_file(inside, "tape")
    for full_run in [
      "lost out",
      ". out",
      "/dev/null out",
      "tape empty",
      "short out",
      "bytes out",
      "{inside} out",
      "tape out -e s24",
      "reel out -c 1",
      "empty out -c 32768 --wav",
      "tape out -j 0",
      "tape out -m 1000000h -r 4000000000",
    ] {
      refusal = run_command(full_run)
      expect refusal.exit_code != 0 and run_command("{full_run} --list-only") == refusal
    }

    expect read_file(inside) == "tape"
  })
}

test "a try in a folder with a result is refused if its list differs" with scenarios {
  with_tool(() => {
    (old_kind, kind) = (each(AudioKind.all), each(AudioKind.all))
    saved = run_command(command(5, old_kind))
    expect run_command("{command(3, kind)} --list-only") == refused(2, would_misdescribe)
    expect holds_result(5, old_kind) and not holds_unfinished_file()

    expect run_command("{command(5, kind)} --list-only") == saved
    expect holds_result(5, old_kind) and not holds_unfinished_file()
  })
}

// ---- Failing disks, and runs at the same time ----

test "whatever fails, a take list describes the audio beside it" with scenarios {
  with_tool(() => {
    (old_kind, kind) = (each(AudioKind.all), each(AudioKind.all))
    expect run_command(command(5, old_kind)).exit_code == 0
    outcome = simulate(() => run_command(command(3, kind)))
    if outcome.exit_code == 0 {
      expect holds_result(3, kind)
    } else {
      expect holds_result(5, old_kind)
        or holds_result(3, kind)
        or read_file_bytes("out/takes.txt") is none
      expect run_command(command(3, kind)).exit_code == 0 and holds_result(3, kind)
    }

    expect read_file_bytes("tape") == model.recording(session)
  })
}

test "whatever fails, a try leaves a result whole" with scenarios {
  with_tool(() => {
    kind = each(AudioKind.all)
    expect run_command(command(5, kind)).exit_code == 0
    minimum = each(3, 5)
    outcome = simulate(() => run_command("{command(minimum)} --list-only"))
    expect holds_result(5, kind)
    if minimum == 3 { expect outcome.exit_code != 0 }
  })
}

test "two runs into one folder take turns" with scenarios {
  with_tool(() => check_concurrent(command(3), command(5, each(AudioKind.all))))
}

test "a try takes turns with another try, or with a full run" with scenarios {
  with_tool(() => {
    check_concurrent("{command(3)} --list-only", "{command(5)} {each("", "--list-only")}")
  })
}

// ---- Signals and changes partway through a run ----

const most_operations = 140  // A run on the session makes fewer file operations than this.

type Operation = Int where 1 <= it <= most_operations

fn each_operation() -> Operation { each(1..=most_operations) }

// Calls `interrupt` just before one of the run's file operations. Returns what both return, with
// none for `interrupt` if the run had ended by then.
fn interrupt_at<A, B>(
  operation: Operation,
  run: concurrent fn() -> A,
  interrupt: concurrent fn() -> B,
) -> (A, B?) {
  (ending, found) = sim.pause_at_file_operation(operation, 2m, run, _ => interrupt())
  if operation == most_operations { expect found is none }  // So no operation was left out.
  (ending, found)
}

test "whenever a signal comes, a run or a try leaves one whole result and nothing else"
    with scenarios {
  with_tool(() => {
    (old_kind, kind): (RunKind, RunKind) = if each(true, false) {
      (:full(each(AudioKind.all)), :full(each(AudioKind.all)))
    } else {
      (:try, :try)
    }

    expect run_command(command_for(old_kind, 5)).exit_code == 0
    signal: unix.SignalKind = each(:int, :term, :hup)
    running = start_command(command_for(kind, 3))
    (exit_code, came_early) = interrupt_at(
      each_operation(),
      () => running.wait_for_exit(1m),
      () => {
        running.signal(signal)
        holds_output_of(old_kind, 5)
          and read_file("out/takes.txt.partial") != model.take_list(session, 3)
      },
    )

    is_unheard = running.stderr().is_empty()
    expect exit_code == if is_unheard { 0 } else { Int(signal.exit_code()) }
    expect not holds_unfinished_file()
    if running.stderr() == "condense: interrupted\n" {
      expect holds_output_of(old_kind, 5)
    } else {
      expect holds_output_of(kind, 3) and came_early != true
      expect is_unheard or running.stderr().starts_with("condense: the result is saved")
    }
  })
}

// Sends signals 0.3 s apart to a run that's to replace an earlier result. They may kill it and
// leave its drafts, but only if it hasn't begun to replace that.
fn expect_whole_result(
  old_kind: RunKind,
  kind: RunKind,
  line: Str,
  operation: Operation,
  signals: [unix.SignalKind],
) {
  expect run_command(command_for(old_kind, 5)).exit_code == 0
  earlier = read_file("out/takes.txt")
  running = start_command(line)
  (_, had_begun) = interrupt_at(
    operation,
    () => running.wait_for_exit(5m),
    () => {
      has_begun = read_file("out/takes.txt") != earlier
      for signal in signals {
        running.signal(signal)
        sim.sleep(300ms)
      }

      has_begun
    },
  )

  expect (holds_output_of(kind, 3) and not holds_unfinished_file())
    or (holds_output_of(old_kind, 5) and had_begun == false)
}

test "a second Ctrl-C, or a QUIT, doesn't stop a result from being replaced" with scenarios {
  with_tool(() => {
    signals: List<unix.SignalKind> = each([:int, :int], [:quit])
    expect_whole_result(:full(:raw), :full(:wav), "{command(3)} --wav", each_operation(), signals)
  })
}

test "no signals that can be caught leave less than a whole result" (
  drawn_signals: List<unix.SignalKind>,
  operation: Operation,
  old_audio: AudioKind,
  kind: RunKind,
) with scenarios {
  // Ctrl-Z only suspends a run. Sending 101 more holds it up past its 30 seconds to stop.
  caught = drawn_signals.filter(signal => signal.can_be_received and signal is not :tstp)
  signals = caught + List.filled(each(0, 101), each(unix.SignalKind.term, :hup))
  old_kind: RunKind = if kind is :try { :try } else { :full(old_audio) }
  with_tool(() => expect_whole_result(old_kind, kind, command_for(kind, 3), operation, signals))
}

// What a recording is changed to, and the audio and the take list that it then gives.
data Rewrite { file: List<u8>, audio: List<u8>, list: Text }

fn each_rewrite(audio: AudioKind) -> Rewrite {
  match audio {
    :raw => {
      // The second is as long as the session, so only its modification time gives it away.
      loud = drawn(each("##.....###.#.....####....##", "##.....###.#.....####."))
      Rewrite {
        file: model.recording(loud),
        audio: model.condensed(loud, 3),
        list: model.take_list(loud, 3),
      }
    }
    :wav => {
      // Its chunks are where the reel's are, so it's never taken for a damaged file.
      loud = drawn("#".repeat(22))
      (format, samples) = (plain_format(1, 32, 1, 1000), model.recording(loud))
      Rewrite {
        file: riff_file([chunk("fmt ", format), chunk("data", samples), chunk("note", "loud!")]),
        audio: wav_model.condensed(format, samples, [(0, 0, 22)]),
        list: model.take_list(loud, 3),
      }
    }
  }
}

test "a recording that's rewritten during a run or a try isn't mixed with the old one"
    with scenarios {
  with_tool(() => {
    (audio, is_try) = (each(AudioKind.all), each(false, true))
    rewrite = each_rewrite(audio)
    (outcome, _) = interrupt_at(
      each_operation(),
      () => run_command(command(3, audio) + if is_try { " --list-only" } else { "" }),
      () => write_file(if audio is :wav { "reel" } else { "tape" }, rewrite.file),
    )

    if outcome.exit_code == 0 {
      is_of_old = if is_try { holds_try(3) } else { holds_result(3, audio) }
      is_of_new = read_file("out/takes.txt") == rewrite.list
        and read_file_bytes("out/condensed.{audio.name}")
          == if is_try { none } else { some(rewrite.audio) }
      expect is_of_old or is_of_new
    } else {
      expect outcome.exit_code == 1 and outcome.stderr.contains("changed")
      expect result_files().all(file => file is none) and not holds_unfinished_file()
    }
  })
}

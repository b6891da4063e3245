import ./wav_model { chunk, ds64, long_data, number, rf64_file }

test "a file one step under 4 GiB is RIFF" {
  sizes = Sizes { file_bytes: (1 << 32) - 2, audio_bytes: (1 << 32) - 200, frames: 5 }
  expect sizes.opening()
    == concat(["RIFF", number((1 << 32) - 10, 4), "WAVE", chunk("JUNK", [0; 28])])
  expect sizes.data_header() == concat(["data", number((1 << 32) - 200, 4)])
}

test "a file of 4 GiB or more is RF64, even if its audio is smaller" {
  file_bytes = each(1 << 32, 1 << 40)
  sizes = Sizes { file_bytes, audio_bytes: file_bytes - 200, frames: file_bytes / 2 - 100 }
  expect sizes.opening() == rf64_file([ds64(file_bytes - 8, sizes.audio_bytes, sizes.frames)])
  expect sizes.data_header() == long_data([])
}

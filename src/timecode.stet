// Conversions between frames and time.

// Frames in a second. This has the range that a WAV header allows.
pub type Rate = Int where 1 <= it <= 4_294_967_295

// Returns the fewest frames that last at least this long, or none if there are too many to count.
pub fn frames_lasting(duration: Duration, rate: Rate) -> Int? {
  claim if result is some(frames) {
    (frames - 1) * 1_000_000 < duration.micros() * rate <= frames * 1_000_000
  }

  duration.micros().mul_div(rate, 1_000_000, :ceiling)
}

// Formats a time as in 1:02:03.456, rounded down.
pub fn format(frames: Size, rate: Rate) -> Text {
  seconds = frames / rate
  ms = frames % rate * 1000 / rate
  "{seconds / 3600}:{(seconds / 60 % 60).zero_pad(2)}:{(seconds % 60).zero_pad(2)}.{ms.zero_pad(3)}"
}

test frames_lasting {
  2s, 48_000                => 96_000
  1ms, 44_100               => 45
  1us, 1                    => 1
  1_000_000h, 4_294_967_295 => none
}

test format {
  0, 48_000       => "0:00:00.000"
  47_999, 48_000  => "0:00:00.999"
  3_723_456, 1000 => "1:02:03.456"
  360_000, 1      => "100:00:00.000"
}

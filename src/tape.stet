// What the rules mean, for claims to use. It sees a whole recording at once, and is never built.

// Says which frames of a recording have sound, and how long a silence has to be for a cut.
pub spec data Tape { loud: List<Bool>, minimum: Int } where minimum >= 1

pub spec fn Tape.frames(self) -> Int { @loud.size }

pub spec fn Tape.is_loud(self, at: Int) -> Bool { 0 <= at < @loud.size and @loud[at] }

pub spec fn Tape.is_silent(self, from: Int, to: Int) -> Bool {
  every at in from..to { not @is_loud(at) }
}

// Says whether these frames begin and end with sound, and have no long silence among them.
pub spec fn Tape.is_one_sound(self, from: Int, to: Int) -> Bool {
  from < to
    and @is_loud(from)
    and @is_loud(to - 1)
    and every at in from..to { at + @minimum > to or not @is_silent(at, at + @minimum) }
}

// How a run stops early. A signal cancels it, and a worker's failure cancels the other workers.
// Each task finds out at its next wait or checkpoint, and fails, so the unfinished files are
// removed.
import sockets
import tasks
import unix { SignalKind }

// These cancel a run. QUIT and XCPU ask for an end at once, with a core dump, so they're left out.
const canceling_signals: List<SignalKind> = [:int, :term, :hup]

// A canceled run that takes longer than this ends as if it had been killed.
const time_to_stop = 30s

// These are all that `sockets.ignore_signals` takes. A step that mustn't be left half done needs
// to be safe from QUIT and XCPU too.
const requests_to_stop = canceling_signals + [:quit, :xcpu]

// The other signals that would end the program, and can be caught.
const other_endings = SignalKind.all.filter(signal => {
  signal.can_be_received
    and not requests_to_stop.has(signal)
    and signal is not (:winch | :chld | :cont | :tstp)
})

// The work was canceled, by a signal or by another worker's failure.
pub data Stopped {}

// Returns the exit code of `run`. If a signal cancels it, the program then ends by that signal.
pub fn cancel_on_signal(run: fn() -> u8) -> u8 {
  (exit_code, received) = sockets.until_signal(canceling_signals, time_to_stop, run)
  if received is some(signal) { Signals.exit_with_signal(signal) }
  exit_code
}

// Fails if the work has been canceled. A long loop that may never wait calls this each time around,
// since a signal isn't heard, and no other task on its thread runs, until it gives them a turn.
pub fn checkpoint() {
  if not tasks.yield_now() { fail Stopped {} }
}

// Runs all of `step`, and drops the signals that come meanwhile. After an earlier signal it runs
// none of it, since the time that the program has left to stop may not be enough.
pub fn ignore_signals_during<E>(step: fn() fails E | Stopped) fails E | Stopped {
  // Neither call can do both jobs. Only `ignore_signals` hides a signal from `cancel_on_signal`,
  // but it can't take the other endings. Those go to a queue that's never read.
  sockets.receive_signals(other_endings, _ => sockets.ignore_signals(requests_to_stop, () => {
    // A signal that has just come only cancels this task during a real wait, which 0s isn't.
    if tasks.sleep(1ms) is not :woke { fail Stopped {} }
    step()
  }))
}

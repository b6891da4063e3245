// Keeps signals from ending the program in the middle of a step that mustn't be left half done.
import sockets
import tasks
import unix { SignalKind }
import ./board { Stopped }

const requests_to_stop: List<SignalKind> = [:int, :term, :hup, :quit, :xcpu]

// The other signals that would end the program, and can be caught.
const other_endings = SignalKind.all.filter(signal => {
  signal.can_be_received
    and not requests_to_stop.has(signal)
    and signal is not (:winch | :chld | :cont | :tstp)
})

// Runs all of `step`, and drops the signals that come meanwhile. After an earlier signal it runs
// none of it, since the time that the program has left to stop may not be enough.
pub fn ignore_during<E>(step: fn() fails E | Stopped) fails E | Stopped {
  sockets.receive_signals(other_endings, _ => sockets.ignore_signals(requests_to_stop, () => {
    // A signal that has just come only cancels this task during a real wait, which 0s isn't.
    if tasks.sleep(1ms) is not :woke { fail Stopped {} }
    step()
  }))
}

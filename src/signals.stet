// How a session at a terminal takes signals, so that none of them loses the lists.
import sockets

// How long the editor has after SIGTERM or SIGHUP, which is enough to finish a `plan`.
const grace = 10s

// Runs `f`, which no key's signal can end. SIGTERM and SIGHUP cancel it, and end the editor once it
// has returned. They go no further, since `terminal.prompt` would allow less time.
pub fn until_stopped<E>(f: fn() fails E) {
  sockets.ignore_signals([:int, :quit, :term, :hup], () => {
    (_, received) = sockets.until_signal([:term, :hup], grace, f)
    if received is some(signal) { Signals.exit_with_signal(signal) }
  })
}

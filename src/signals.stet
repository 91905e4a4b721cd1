// How a signal such as SIGTERM may stop the program.
import sockets
import unix

// How long the program has to leave its screen after a signal, before it's ended outright. There
// has to be a limit, or a terminal that takes no output would keep the program alive. It allows for
// a save that's under way, which goes on for up to 5 s after the signal (see progress_file.save),
// and may then be in the middle of a slow sync.
pub const time_to_stop = 10s

const stop_signals: List<unix.SignalKind> = [:term, :int, :hup, :quit]

// Drops any signal that would stop the program while `work` runs.
pub fn ignored_during<R>(work: fn() -> R) -> R { sockets.ignore_signals(stop_signals, work) }

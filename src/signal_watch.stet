// Holds back a signal, so that a save can remove its hidden file before the program ends.
//
// `sockets.until_signal` would do that with a second task. But the runtime only sends a file to the
// disk as it's written if there's no other task. Otherwise all of it waits for the final sync,
// which makes a long save a third slower. So the writer looks for a signal itself.
import file_changes { Writer }
import io
import sockets
import tasks
import unix

const stop_signals: List<unix.SignalKind> = [:int, :term, :hup]

// How long a save has to clean up, before a signal ends the program regardless.
const cleanup_time = 1500ms

// Looking for a signal at every line would slow a save down.
const bytes_between_looks = 100_000

// It has no level if the system won't catch signals, which then have their usual effect.
pub unique type Watch { level: Int?, next_look: Int = bytes_between_looks } must finish

pub fn Watch.new() -> Watch {
  match Signals.catch(stop_signals, false, cleanup_time.ms()) {
    :held(level, _) => Watch { level }
    :failed(_) => Watch { level: none }
  }
}

// Fails if a signal has come. A writer may call this between any two writes.
pub inline fn Watch.look(edit self, out: Writer) {
  if out.position() < @next_look { return }
  @next_look = out.position() + bytes_between_looks
  if @level is some(level) and Signals.received(level, 0) is :ok(_) {
    fail io.Error { path: out.name, reason: :canceled }
  }
}

// Waits until the disk has all that was written, or fails at a signal. The library's own sync can't
// be cut short, and on a slow disk it could outlast `cleanup_time`. This leaves it nothing to do.
pub fn Watch.sync(edit self, edit out: Writer) {
  _ = sockets.until_signal(stop_signals, cleanup_time, () => {
    // One that came since the last look wouldn't cancel the wait.
    @next_look = 0
    @look(out)
    out.sync()
  })
}

// If a signal has come, this ends the program by it, so the failure that it caused isn't reported.
pub fn Watch.finish(take self) {
  Watch { level, .. } = take self
  signal = Signals.release(level else return, false) else return

  // The first call only chooses how the program will end, and the second ends it.
  Signals.exit_with_signal(signal)
  tasks.quit(signal.exit_code())
}

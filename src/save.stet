// Saves a strategy where `--out` says.
import file_changes
import file_details
import io
import ./game { Game }
import ./plan { Plan }
import ./signal_watch { Watch }
import ./strategy_writer { Sent }

// Returns what it passed to the file.
pub fn save_strategy(game: Game, plan: Plan, path: Path) -> ignorable Sent {
  proved require plan.passes(game)
  claim if succeeds { plan.is_said_by(game, result) }

  // It writes to no other file, and succeeds only if the library has saved this one.
  claim never uses files except [
    files.read,
    io.save_or_print,
    file_changes.save_by_writer,
    file_changes.Writer.add,
    file_changes.Writer.sync,
  ]
  claim before io.save_or_print(out, _) { out is some(named) and identical(named, path) }
  claim before file_changes.save_by_writer(named, _, _) { identical(named, path) }
  claim if succeeds {
    io.save_or_print returned _ or file_changes.save_by_writer returned _
  }

  if replace_file(game, plan, path) is some(sent) { return sent }

  // A stream has no hidden file to clean up, so here a signal has its usual effect. If the path is
  // no stream either, this says what's wrong with it.
  var sent: Sent = proof_only([])
  io.save_or_print(path, add => { sent = plan.write(game, add) })
  sent
}

// Writes a hidden file, which then takes the path's name. The library removes it if this fails, as
// it does at a signal.
//
// Returns none, with nothing written, if the path can't be replaced that way. Only trying can tell:
// to `io.stat`, /dev/stdout looks like a plain file once the shell has redirected it to one.
fn replace_file(game: Game, plan: Plan, path: Path) -> Sent? {
  proved require plan.passes(game)
  claim if succeeds and result is some(sent) { plan.is_said_by(game, sent) }

  if is_unfollowed_link(path) { return none }
  var watch = Watch(), is_open = false, sent: Sent = proof_only([])
  file_changes.save_by_writer(path, (edit out) => {
    is_open = true
    sent = plan.write_to(game, edit out, written => watch.look(written))
    watch.sync(edit out)
  }) catch e {
    watch.finish()
    if is_open { fail e }
    return none
  }

  watch.finish()
  sent
}

// The library won't try a link to a standard stream, and would complain of it on standard error.
fn is_unfollowed_link(path: Path) -> Bool {
  (file_details.metadata(path, follow: false) catch _ { none })?.kind == :link
    and Disk.save_target(path) is :same
}

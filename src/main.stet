// holdplan FOLDER [SCRIPT]
//
// Runs the script in batches. A batch is the lines that have arrived so far: it's saved with one
// sync, and only then is its output printed. Other runs may have a turn between batches.
import cli
import io
import system
import ./database { Database }
import ./engine { Engine }
import ./input { BadScript, Input }
import ./session { Session }
import ./storage { Storage }

// A batch ends early once it has this much input, so that a long script is answered as it goes, or
// this much output, to keep that from filling the memory.
const max_batch_input = 1 << 16
const max_batch_output = 1 << 20

// Runs a script of plan changes and sign-ups on a database.
data Options {
  folder: cli.File,   // where the database is kept; it's made if it's missing
  script: cli.File?,  // the statements, one on each line; standard input by default
}

Options is cli.Cli { folder as "FOLDER", script as "SCRIPT" }

// Only the engine makes changes, so its claims cover them all. Recovery repeats the saved ones.
claim never uses Database.apply except [Engine.apply, storage.recover]

// Results are printed only by end_batch, which saves them first.
claim never uses Stdout except [end_batch, cli.read, cli.report]

// Each case holds the message for the user.
type Failure = bad_script(Text) | storage_failed(Text) | output_lost(Text)

// Returns whether any statement was refused.
fn run(options: Options) -> Bool {
  // Whenever reading or recovering the file fails, so does the run.
  claim if succeeds { storage.load never failed }

  var input = Input.open(options.script?.path()) catch e { fail Failure.bad_script(e.message) }
  (opened, database) = storage.open(options.folder.path()) catch e {
    fail Failure.storage_failed("{e}")
  }

  var store = opened, session = Session { engine: Engine(database) }
  var batch_start = 0, problem: Text? = none
  loop {
    // This only waits between batches, when there's nothing left to save.
    statement = {
      line = if input.has_line() {
        input.read_line()
      } else {
        store.while_idle(() => input.read_line())
      }

      (line else break).parse()
    } catch BadScript(bad) {
      problem = bad.message
      break
    }

    if statement is some(parsed) {
      resume(edit store, edit session)
      session.run(parsed)
    }

    is_full =
      input.position() - batch_start >= max_batch_input or session.output.size >= max_batch_output

    if is_full or not input.has_line() {
      end_batch(edit store, edit session)
      batch_start = input.position()
    }
  }

  end_batch(edit store, edit session)
  close(edit store, edit session)
  if problem is some(message) { fail Failure.bad_script(message) }
  session.has_refusals
}

fn resume(edit store: Storage, edit session: Session) {
  changed = store.resume() catch e { fail Failure.storage_failed("{e}") }
  if changed is some(database) { session.engine = Engine(database) }
}

fn checkpoint(edit store: Storage, session: Session) {
  if store.has_log() { store.checkpoint(session.engine.database) }
}

fn end_batch(edit store: Storage, edit session: Session) {
  claim before io.write_stdout(_) { Storage.append returned _ }
  claim before Storage.append(_, changes) {
    last Engine.take_changes returned taken and changes == taken
  }

  store.append(session.engine.take_changes()) catch e { fail Failure.storage_failed("{e}") }
  store.while_idle(() => io.write_stdout(session.output)) catch e {
    fail Failure.output_lost("{e}")
  }

  session.output.clear()
  if store.is_checkpoint_due() {
    resume(edit store, edit session)
    checkpoint(edit store, session) catch e { fail Failure.storage_failed("{e}") }
  }
}

// Leaves a file with no log, in which damage can't be mistaken for a torn write. Once the run has
// its turn back, all of the work is in the log. So a failed checkpoint doesn't fail the run, unless
// it shows that the log is gone.
fn close(edit store: Storage, edit session: Session) {
  if not store.has_log() { return }
  resume(edit store, edit session)
  checkpoint(edit store, session) catch e {
    if e.reason is :changed | :missing { fail Failure.storage_failed("{e}") }
    Log.line("holdplan: everything is saved, but the last checkpoint failed: {e}")
  }
}

fn report_error(exit_code: u8, message: Str) -> u8 {
  io.report(exit_code, "holdplan: {system.unquoted_line(message)}")
}

fn main() -> u8 {
  options = cli.read<Options>("holdplan") catch e { return cli.report(e) }
  has_refusals = run(options) catch failure {
    return match failure {
      :bad_script(message) => report_error(2, message)
      :storage_failed(message) => report_error(3, message)
      :output_lost(message) => report_error(3, "the output is incomplete: {message}")
    }
  }

  if has_refusals { 1 } else { 0 }
}

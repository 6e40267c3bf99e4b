// holdplan FOLDER [SCRIPT]
//
// Runs the script in batches. A batch is the lines that have arrived so far: it's saved with one
// sync, and only then is its output printed. Other runs may have a turn between batches.
import cli
import io
import system
import ./database { Database }
import ./engine { Engine }
import ./input { BadScript, Input, Line }
import ./runner { OutputLost, Runner }
import ./storage { BadFile }

// A batch ends early once it has this much input, so that a long script is answered as it goes, or
// this much output, to keep that from filling the memory.
const max_batch_input = 1 << 16
const max_batch_output = 1 << 20

// Runs a script of plan changes and sign-ups on a database.
data Options {
  folder: cli.File,   // where the database is kept; it's made if it's missing
  script: cli.File?,  // the statements, one on each line; standard input by default
}

Options is cli.Cli { folder as "FOLDER", script as "SCRIPT" }

// Only the engine makes changes, so its claims cover them all. Recovery repeats the saved ones.
claim never uses Database.apply except [Engine.apply, storage.recover]

// Results are printed only by end_batch, which saves them first.
claim never uses Stdout except [Runner.end_batch, cli.read, cli.report]

// Returns whether any statement was refused.
fn run(options: Options) -> Bool {
  // Whenever reading or recovering the file fails, so does the run.
  claim if succeeds { storage.load never failed }

  var input = Input.open(options.script?.path())
  var runner = Runner.open(options.folder.path())
  run_batches(edit input, edit runner) catch BadScript(problem) {
    runner.close()  // The lines before the bad one stand.
    fail problem
  }

  runner.close()
  runner.has_refusals()
}

fn run_batches(edit input: Input, edit runner: Runner) {
  var batch_start = 0
  while next_line(edit input, edit runner) is some(line) {
    if line.parse() is some(statement) { runner.run(statement) }
    is_full = input.position() - batch_start >= max_batch_input
      or runner.unprinted_bytes() >= max_batch_output

    if is_full or not input.has_line {
      runner.end_batch()
      batch_start = input.position()
    }
  }
}

// This only waits between batches, when there's nothing left to save.
fn next_line(edit input: Input, edit runner: Runner) -> Line? {
  if input.has_line { input.read_line() } else { runner.while_idle(() => input.read_line()) }
}

fn report_error(exit_code: u8, message: Str) -> u8 {
  io.report(exit_code, "holdplan: {system.unquoted_line(message)}")
}

fn main() -> u8 {
  options = cli.read<Options>("holdplan") catch e { return cli.report(e) }
  has_refusals = run(options) catch failure {
    return match failure {
      BadScript(problem) => report_error(2, problem.message)
      OutputLost(problem) => report_error(3, "the output is incomplete: {problem.message}")
      BadFile(problem) => report_error(3, "{problem}")
      io.Error(problem) => report_error(3, "{problem}")  // Only the storage's get this far.
    }
  }

  if has_refusals { 1 } else { 0 }
}

// Runs statements on a folder's database, taking turns with other runs. It saves their changes, and
// only then prints their results.
//
// A failure here is an OutputLost, or else the storage's own.
import io
import ./engine { Engine }
import ./script { Statement }
import ./session { Session }
import ./storage { Storage }

pub data OutputLost { message: Text }

pub unique type Runner { store: Storage, session: Session }

// Waits for a turn.
pub fn Runner.open(folder: Path) -> Runner {
  (store, database) = storage.open(folder)
  Runner { store, session: Session { engine: Engine(database) } }
}

// Nothing is saved or printed until `end_batch`.
pub fn Runner.run(edit self, statement: Statement) {
  @resume()
  @session.run(statement)
}

pub fn Runner.unprinted_bytes(self) -> Int { @session.output.size }

pub fn Runner.has_refusals(self) -> Bool { @session.has_refusals }

// Other runs may have a turn during the wait, so this is only for between batches.
pub fn Runner.while_idle<R, E>(edit self, wait: fn() -> R fails E) -> R { @store.while_idle(wait) }

pub fn Runner.end_batch(edit self) {
  claim before io.write_stdout(_) { Storage.append returned _ }
  claim before Storage.append(_, changes) {
    last Engine.take_changes returned taken and changes == taken
  }

  @store.append(@session.engine.take_changes())
  @store.while_idle(() => io.write_stdout(@session.output)) catch e {
    fail OutputLost { message: "{e}" }
  }

  @session.output.clear()
  if @store.is_checkpoint_due() {
    @resume()
    @checkpoint()
  }
}

// Ends the last batch, and leaves a file with no log, in which damage can't be mistaken for a torn
// write. Once the run has its turn back, all of the work is in the log. So a failed checkpoint
// doesn't fail the run, unless it shows that the log is gone.
pub fn Runner.close(edit self) {
  @end_batch()
  if not @store.has_log() { return }
  @resume()
  @checkpoint() catch e {
    if e.reason is :changed | :missing { fail e }
    Log.line("holdplan: everything is saved, but the last checkpoint failed: {e}")
  }
}

// Waits for a turn, and takes up whatever other runs have done since the last.
fn Runner.resume(edit self) {
  if @store.resume() is some(database) { @session.engine = Engine(database) }
}

// Resuming may have left no log.
fn Runner.checkpoint(edit self) {
  if @store.has_log() { @store.checkpoint(@session.engine.database) }
}

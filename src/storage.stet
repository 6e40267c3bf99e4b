// Keeps a database in a folder, and recovers it after a kill or a power cut.
//
// Runs take turns with the folder. One that has to wait for something else lets go of it, and reads
// the file again afterward if another has changed it.
//
// After any failure here, stop using the Storage. The next `open` finds out what was saved.
import bytes
import file_changes
import io
import tasks
import unix { Stderr }
import ./database { Change, Database }
import ./file_format { Position }

const min_log_bytes = 1 << 20

// A run keeps its turn through this much waiting in all, so that a pipe's brief pauses don't let
// another run in among its lines.
const max_idle_time = 100ms

pub unique type Storage {
  folder: Path,
  lock: io.Lock?,  // This is none between turns.
  idle_time: Duration,
  file: io.File,
  as_left: io.Stat,  // the file, as this run last read or wrote it
  log_start: Size,
  end: Position,
}

pub type BadFile = damage(file_format.Damage) | unknown_contents

pub BadFile is Shown {
  fn text(self) -> Text {
    match self {
      :damage(:not_a_database) => "the folder's file \"database\" isn't one of holdplan's"
      :damage(:bad_frame(offset)) => "the database is damaged at byte {offset}"
      :unknown_contents => "the database has contents that this version can't read"
    }
  }
}

// Waits for a turn. Makes an empty database if there's none.
pub fn open(folder: Path) -> (Storage, Database) {
  io.make_folders(folder)
  lock = io.lock("{folder}/")
  path = file_in(folder)
  if not io.exists(path) { io.save(path, file_with(Database()).0) }
  load(folder, lock)
}

fn file_in(folder: Path) -> Path { "{folder}/database" }

fn load(folder: Path, take lock: io.Lock, idle_time: Duration = 0s) -> (Storage, Database) {
  path = file_in(folder)
  as_left = io.stat(path) else fail io.error(path, :missing)
  (database, end, is_clean) = recover(io.read(path))
  file = io.open_to_write(path)
  var storage = Storage { folder, lock, idle_time, file, as_left, log_start: end.offset, end }

  // A log is only left behind by a run that hasn't finished. If that was killed, its end may be
  // torn or may never have been synced, so nothing is built on it.
  if not is_clean { storage.finish_recovery(database) }
  (storage, database)
}

// Runs `wait`, and ends this run's turn if that takes too long. Call `resume` before any more work.
pub fn Storage.while_idle<R, E>(edit self, wait: fn() -> R fails E) -> R {
  start = Clock.monotonic()
  result = tasks.cancel_when_with(edit self, wait, (edit storage) => {
    if tasks.sleep(max(max_idle_time - storage.idle_time, 0s)) is :woke {
      storage.lock = none
      _ = tasks.sleep(forever)  // Returning would cancel the wait.
    }
  })

  @idle_time += Clock.monotonic() - start
  result
}

// Waits for a turn, unless this run has one. Returns the database, if it has changed meanwhile.
pub fn Storage.resume(edit self) -> Database? {
  if @lock is not none { return none }
  lock = io.lock("{@folder}/")
  if @is_as_left() {
    @lock = lock
    return none
  }

  (loaded, database) = load(@folder, lock, @idle_time)
  self = loaded
  database
}

// Another run either adds to the file or replaces it. The new one can't have this one's identity,
// since this one is still open.
fn Storage.is_as_left(self) -> Bool { io.stat(file_in(@folder)) == @as_left }

// The lock doesn't stop anyone from moving the folder or restoring a backup. The file that's there
// then isn't this run's to write.
fn Storage.check_file(self) {
  if not @is_as_left() { fail @file.error(:changed) }
}

// Also returns where the log ends, and whether the file has nothing after its checkpoint.
fn recover(file: [u8]) -> (Database, Position, Bool) {
  contents = file_format.read(file) catch damage { fail BadFile.damage(damage) }
  var database = bytes.try_decode<Database>(contents.checkpoint) else fail BadFile.unknown_contents
  for batch in contents.batches {
    changes = bytes.try_decode<List<Change>>(batch) else fail BadFile.unknown_contents
    for change in changes { database.apply(change) }
  }

  is_clean = contents.batches.is_empty() and contents.end.offset == file.size
  (database, contents.end, is_clean)
}

// Makes these changes durable, all of them or none.
pub fn Storage.append(edit self, changes: List<Change>) {
  require changes.is_empty() or @lock is not none
  claim if succeeds and not changes.is_empty() { io.File.sync returned _ }
  claim before io.File.sync { io.File.write_at returned _ }
  claim if succeeds {
    after io.File.write_at returned _ { io.File.sync returned _ }
  }

  if changes.is_empty() { return }
  frame = file_format.frame(bytes.encode(changes), @end)
  @check_file()
  @file.write_at(@end.offset, frame)
  @file.sync()
  @end.offset += frame.size
  @as_left = @file.stat()
}

pub fn Storage.has_log(self) -> Bool { @end.offset > @log_start }

// Waiting for the log to outgrow the checkpoint keeps the cost of rewriting in proportion.
pub fn Storage.is_checkpoint_due(self) -> Bool {
  @end.offset - @log_start >= max(@log_start, min_log_bytes)
}

// Replaces the checkpoint and the log with this database, which has to be what they add up to.
pub fn Storage.checkpoint(edit self, database: Database) {
  require @lock is not none

  @rewrite(database, _ => {})
}

// A checkpoint of what was recovered, which says so if it drops something that followed the log.
fn Storage.finish_recovery(edit self, database: Database) {
  (kept, size) = (@end.offset, @as_left.size)

  // If that were said after the file is replaced, a kill could leave it unsaid. If it were said
  // before the sync, a full disk could make it false.
  @rewrite(database, new_file => if size > kept {
    new_file.sync()
    report_dropped(kept, size)
  })
}

// Writes a new file with just this database, and then puts it in the old one's place.
fn Storage.rewrite(
  edit self,
  database: Database,
  before_replacing: fn(edit file_changes.Writer) fails io.Error,
) {
  (contents, end) = file_with(database)
  @check_file()  // Encoding takes a while, so this comes after it.
  file_changes.save_by_writer(file_in(@folder), new_file => {
    new_file.add(contents)
    before_replacing(edit new_file)
  })

  @end = end
  @log_start = @end.offset
  @file = io.open_to_write(file_in(@folder))
  @as_left = @file.stat()
}

// Unlike Log.line, this fails if the line can't be written.
fn report_dropped(from: Int, to: Int) {
  message = "holdplan: recovery dropped an unfinished or damaged end of the log"
  if Stderr.write("{message}, from byte {from} to byte {to}\n") is :failed(reason) {
    fail io.Error { path: "standard error", reason }
  }
}

fn file_with(database: Database) -> (List<u8>, Position) {
  file_format.new_file(bytes.encode(database))
}

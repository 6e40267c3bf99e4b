// Keeps a database in a folder, and recovers it after a kill or a power cut.
//
// After any failure here, stop using the Storage. The next `open` finds out what was saved.
import bytes
import io
import ./database { Change, Database }
import ./file_format { Position }

const min_log_bytes = 1 << 20

pub unique type Storage {
  path: Path,
  _lock: io.Lock,
  file: io.File,
  log_start: Size,
  end: Position,
}

pub type BadFile = damage(file_format.Damage) | unknown_contents

pub fn BadFile.message(self) -> Text {
  match self {
    :damage(:not_a_database) => "the folder's file \"database\" isn't one of holdplan's"
    :damage(:bad_frame(offset)) => "the database is damaged at byte {offset}"
    :unknown_contents => "the database has contents that this version can't read"
  }
}

// Waits for any other run that has the folder open. Makes an empty database if there's none.
pub fn open(folder: Path) -> (Storage, Database) {
  io.make_folders(folder)
  lock = io.lock("{folder}/")
  path: Path = "{folder}/database"
  if not io.exists(path) { _ = save_checkpoint(path, Database()) }

  (database, clean_end) = recover(io.read(path))

  // A log is only left behind by a run that didn't finish. Its end may be torn, or may never have
  // been synced, so nothing is built on it.
  end = clean_end else save_checkpoint(path, database)
  file = io.open_to_write(path)
  (Storage { path, _lock: lock, file, log_start: end.offset, end }, database)
}

// Also returns where the file ends, if that's right after its checkpoint.
fn recover(file: [u8]) -> (Database, Position?) {
  contents = file_format.read(file) catch damage { fail BadFile.damage(damage) }
  var database = bytes.try_decode<Database>(contents.checkpoint) else fail BadFile.unknown_contents
  for batch in contents.batches {
    changes = bytes.try_decode<List<Change>>(batch) else fail BadFile.unknown_contents
    for change in changes { database.apply(change) }
  }

  is_clean = contents.batches.is_empty() and contents.end.offset == file.size
  (database, if is_clean { some(contents.end) } else { none })
}

// Makes these changes durable, all of them or none.
pub fn Storage.append(edit self, changes: List<Change>) {
  claim if succeeds and not changes.is_empty() { io.File.sync returned _ }
  claim before io.File.sync { io.File.write_at returned _ }
  claim if succeeds {
    after io.File.write_at returned _ { io.File.sync returned _ }
  }

  if changes.is_empty() { return }
  frame = file_format.frame(bytes.encode(changes), @end)
  @file.write_at(@end.offset, frame)
  @file.sync()
  @end.offset += frame.size
}

pub fn Storage.has_log(self) -> Bool { @end.offset > @log_start }

// Waiting for the log to outgrow the checkpoint keeps the cost of rewriting in proportion.
pub fn Storage.is_checkpoint_due(self) -> Bool {
  @end.offset - @log_start >= max(@log_start, min_log_bytes)
}

// Replaces the checkpoint and the log with this database, which has to be what they add up to.
pub fn Storage.checkpoint(edit self, database: Database) {
  @end = save_checkpoint(@path, database)
  @log_start = @end.offset
  @file = io.open_to_write(@path)
}

fn save_checkpoint(path: Path, database: Database) -> Position {
  (file, end) = file_format.new_file(bytes.encode(database))
  io.save(path, file)
  end
}

import sim
import system { FakeDisk }
import ./engine { Engine, open_with }

with Fs, Disk, FileInfo, FileControl = FakeDisk.new()

// Saves three batches, with a checkpoint after the second. `states` gets the database as it is
// before the first and after each, and `saved` counts the batches that were confirmed.
fn enroll(edit states: List<Database>, edit saved: Int) {
  (opened, database) = open("db")
  var storage = opened, engine = Engine(database)
  for batch in 0..3 {
    _ = engine.run_single(:create(batch, "A plan"))
    _ = open_with(edit engine, "ann{batch}", :sign_up("ann", batch))
    _ = open_with(edit engine, "edit{batch}", :describe(batch, "Dental"))
    _ = engine.run_single(:delete(batch))
    states.push(engine.database)
    storage.append(engine.take_changes())
    saved += 1
    if batch == 1 { storage.checkpoint(engine.database) }
  }
}

fn reopened() -> Database { open("db").1 }

test "groups, drafts and waits come back from the checkpoint and the log" {
  var states: List<Database> = [Database()], saved = 0
  enroll(edit states, edit saved)
  expect reopened() == states[3]
  expect file_format.read(io.read("db/database")).batches.is_empty()
  expect reopened() == states[3]
}

test "a power cut at any write keeps each confirmed batch, and no part of another" {
  var states: List<Database> = [Database()], saved = 0
  Disk.power_loss_after = each(0..30)
  enroll(edit states, edit saved) catch _ {}
  Disk.restart(each(0..10))
  expect states[saved..].has(reopened())
}

test "a failing disk loses nothing that was confirmed, or that a later run has seen" {
  var states: List<Database> = [Database()], saved = 0
  simulate(() => {
    enroll(edit states, edit saved) catch _ {}
  })

  seen = reopened()
  expect states[saved..].has(seen)
  Disk.restart(Sim.below(9))
  expect reopened() == seen
}

test "a damaged file is refused and left alone" {
  var states = List<Database>(), saved = 0
  enroll(edit states, edit saved)
  Fs.files["db/database"][40] ^= 1
  damaged = io.read("db/database")
  expect reopened() fails BadFile.damage(:bad_frame(11))
  expect io.read("db/database") == damaged
}

test "a checkpoint is due once the log has reached a megabyte" {
  (opened, _) = open("db")
  var storage = opened
  storage.append([:begin("ann", :explicit)])
  expect storage.has_log() and not storage.is_checkpoint_due()
  storage.append([:begin("a".repeat(1 << 20), :explicit)])
  expect storage.is_checkpoint_due()
}

test "a run whose folder was moved away doesn't overwrite the database that took its place" {
  (opened, database) = open("db")
  var storage = opened, states = List<Database>(), saved = 0
  io.rename("db", "archive")
  enroll(edit states, edit saved)
  expect storage.checkpoint(database) fails io.Error { reason: :changed, .. }
  expect reopened() == states[2]
}

// What a person or a backup program might do to the folder, with no regard for its lock.
type Meddling = move_folder | swap_folder | replace | overwrite | cut | extend | remove

fn meddle(how: Meddling, backup: [u8]) {
  if how is :move_folder | :swap_folder { io.rename("db", "archive") }
  match how {
    :move_folder => {}
    :swap_folder | :replace => {
      io.make_folders("db")
      io.save("db/database", backup)
    }
    :overwrite => io.open_to_write("db/database").write_at(0, backup)
    :cut => io.open_to_write("db/database").resize(backup.size - 1)
    :extend => io.open_to_write("db/database").write_at(backup.size, "more")
    :remove => io.remove("db/database")
  }
}

fn with_plan(description: Str) -> Database {
  var engine = Engine(Database())
  _ = engine.run_single(:create(7, description))
  engine.database
}

test "whatever is done to the file during a run's turn, the run stops and writes nothing more" {
  (opened, _) = open("db")
  var storage = opened

  // The two files have the same size.
  storage.checkpoint(with_plan("Vision"))
  backup = io.read("db/database")
  storage.checkpoint(with_plan("Dental"))

  Fs.time += 1_000_000_000
  meddle(each(Meddling.all), backup)
  files = copy Fs.files
  if each(true, false) {
    expect storage.append([:begin("ann", :explicit)]) fails io.Error { reason: :changed, .. }
  } else {
    expect storage.checkpoint(with_plan("Dental")) fails io.Error { reason: :changed, .. }
  }

  expect Fs.files == files
}

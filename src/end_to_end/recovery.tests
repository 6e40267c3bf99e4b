// A file that's torn, damaged or foreign, and what a run says about it.
import server/scenarios { CommandResult, HostProcess, start_command, write_file }
import ./tool { expect_transcript, kill, run_script, saved_file, send, with_tool }

// Starts a run that has logged this many sign-ups for plan 7, one to a batch. Also returns its
// file, and the size that the file had before the first sign-up and after each.
fn start_with_log(signups: Int) -> (HostProcess, List<u8>, List<Int>) {
  expect_transcript("@0: create 7 Dental -> ok")
  process = start_command("db")
  var sizes: List<Int> = [saved_file().size]
  for n in 1..=signups {
    send(process, "@{n}: signup p{n} 7 -> ok")
    sizes.push(saved_file().size)
  }

  (process, saved_file(), sizes)
}

fn plans_with(signups: Int) -> Text {
  "plans -> 1 plan\n  7  {signups.with_noun("sign-up", "sign-ups")}  Dental\n"
}

fn dropped_message(from: Int, to: Int) -> Text {
  "holdplan: recovery dropped an unfinished or damaged end of the log, "
    + "from byte {from} to byte {to}\n"
}

// When a run finds what has become of its file.
type Discovery = at_start | at_later_turn | at_close

// Puts this file in the place of the open run's. Its first `kept` bytes are sound, and have this
// many sign-ups.
fn expect_recovery(process: HostProcess, when: Discovery, file: [u8], kept: Int, signups: Int) {
  if when is :at_start { kill(process) } else { scenarios.wait(1s) }
  write_file("db/database", file)
  finder = if when is :at_start { start_command("db") } else { process }
  if when is not :at_close { send(finder, plans_with(signups).trim()) }
  finder.close_input()
  expect finder.wait_for_exit(1s) == 0
  expect finder.stderr() == if kept == file.size { "" } else { dropped_message(kept, file.size) }
  expect run_script("plans") == CommandResult { stdout: plans_with(signups) }
}

// Returns the torn file, and what recovery has to say of it.
fn tear_log() -> (List<u8>, Text) {
  (process, file, sizes) = start_with_log(2)
  kill(process)
  write_file("db/database", file[..file.size - 1])
  (saved_file(), dropped_message(sizes[1], file.size - 1))
}

fn limit_file_size(bytes: Int) -> Int {
  scenarios.main_host().edit_disk(disk => replace(edit disk.max_file_size, bytes))
}

test "a damaged or foreign file is refused" with scenarios {
  with_tool(() => {
    _ = run_script("create 7 Dental")
    file = saved_file()
    write_file("db/database", file[..file.size - 1])
    expect run_script("delete 7")
      == CommandResult { exit_code: 3, stderr: "holdplan: the database is damaged at byte 11\n" }

    write_file("db/database", each("notes", "my notes\n"))
    expect run_script(each("delete 7", "plans")) == CommandResult {
      exit_code: 3,
      stderr: "holdplan: the folder's file \"database\" isn't one of holdplan's\n",
    }
  })
}

test "a run says that it dropped the end of a file that was cut in half" with scenarios {
  with_tool(() => {
    (process, file, sizes) = start_with_log(20)
    kill(process)
    write_file("db/database", file[..file.size / 2])
    expect run_script("plans")
      == CommandResult { stdout: plans_with(9), stderr: dropped_message(sizes[9], file.size / 2) }
  })
}

test "wherever a log is cut, a run says once what it dropped, unless that's nothing"
    with scenarios {
  with_tool(() => {
    (process, file, sizes) = start_with_log(3)
    cut = each(sizes[0]..=file.size)
    signups = sizes[1..].count(size => size <= cut)
    expect_recovery(process, each(Discovery.all), file[..cut], sizes[signups], signups)
  })
}

test "a run says that it dropped a damaged last batch, or junk after the log" with scenarios {
  when = each(Discovery.all)
  with_tool(() => {
    (process, file, sizes) = start_with_log(2)
    if each(true, false) {
      var damaged = copy file
      damaged[each(sizes[1]..file.size)] ^= 1
      expect_recovery(process, when, damaged, sizes[1], 1)
    } else {
      expect_recovery(process, when, file + List.filled(5000, u8(0)), file.size, 2)
    }
  })
}

test "whatever fails, recovery leaves the file as it is unless it has said what it drops"
    with scenarios {
  with_tool(() => {
    (torn, message) = tear_log()
    result = simulate(() => run_script("plans"))
    expect saved_file() == torn or result.stderr.starts_with(message)
  })
}

test "a recovery that has no room for its copy doesn't say that it dropped anything"
    with scenarios {
  with_tool(() => {
    (torn, message) = tear_log()
    room = scenarios.main_host().edit_disk(disk => replace(edit disk.free_bytes, 0))
    result = run_script("plans")
    expect result.exit_code == 3 and not result.stderr.contains("dropped") and saved_file() == torn

    scenarios.main_host().edit_disk(disk => { disk.free_bytes = room })
    expect run_script("plans") == CommandResult { stdout: plans_with(1), stderr: message }
  })
}

test "whatever fails, a run that finds its log torn says what's dropped, or else fails"
    with scenarios {
  when = each(Discovery.at_later_turn, Discovery.at_close)
  with_tool(() => {
    (process, file, sizes) = start_with_log(2)
    scenarios.wait(1s)
    write_file("db/database", file[..file.size - 1])
    exit_code = simulate(() => {
      if when is :at_later_turn { process.type_text("plans\n") }
      process.close_input()
      process.wait_for_exit(10m) else panic("it's still running")
    })

    has_warned = process.stderr().starts_with(dropped_message(sizes[1], file.size - 1))
    expect has_warned or (exit_code != 0 and not process.stderr().contains("everything is saved"))
  })
}

test "a recovery that fails as a run ends is an error, and a last checkpoint is a warning"
    with scenarios {
  is_cut = each(true, false)
  with_tool(() => {
    (process, file, sizes) = start_with_log(2)
    scenarios.wait(1s)
    if is_cut { write_file("db/database", file[..file.size - 5]) }
    limit = limit_file_size(20)
    process.close_input()
    expect process.wait_for_exit(1s) == if is_cut { 3 } else { 0 }
    warning = if is_cut { "" } else { "everything is saved, but the last checkpoint failed: " }
    expect process.stderr() == "holdplan: {warning}\"db/database\": it's too large\n"

    _ = limit_file_size(limit)
    expect run_script("plans")
      == if is_cut {
        CommandResult { stdout: plans_with(1), stderr: dropped_message(sizes[1], file.size - 5) }
      } else {
        CommandResult { stdout: plans_with(2) }
      }
  })
}

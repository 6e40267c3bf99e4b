// Runs that share a folder, with each other or with someone who restores a backup.
import random
import sim
import server/scenarios {
  HostProcess, becomes_true, check_concurrent, power_loss, start_command, write_file,
}
import ./enrollment { Work, wind_down, with_closed_plans, with_enrollment }
import ./tool { exchanges_in, expect_transcript, run_script, saved_file, send, with_tool }

// Starts a run that has saved plan 8, and returns it with a copy of the file from before that.
fn start_with_backup() -> (HostProcess, List<u8>) {
  expect_transcript("@0: create 7 Dental -> ok")
  backup = saved_file()
  process = start_command("db")
  send(process, "@1: create 8 Vision -> ok")
  (process, backup)
}

test "an edit doesn't wait for a run that's in the middle of a sign-up" with scenarios {
  with_tool(() => {
    enrolling = start_command("db")
    enrolling.type_text("create 7 Dentl\nann: begin\nann: signup ann 7\n")
    expect becomes_true(1s, () => enrolling.stdout().ends_with("ann: signup ann 7 -> ok\n"))

    staff = start_command("db")
    staff.type_text("describe 7 Dental\n")
    staff.close_input()
    expect staff.wait_for_exit(1s) == 0 and staff.stdout() == "@2: describe 7 Dental -> ok\n"

    enrolling.type_text("ann: commit\n")
    enrolling.close_input()
    expect enrolling.wait_for_exit(1s) == 0
    expect_transcript("plans -> 1 plan\n  7  1 sign-up  Dental")
  })
}

test "two runs at once act as if one ran after the other" with scenarios {
  (first, second) = (each(Work.all), each(Work.all))
  with_enrollment(() => check_concurrent("db {first.name}", "db {second.name}", reads: ["db show"]))
}

test "a merge and another run's sign-ups act as if one ran after the other" with scenarios {
  with_enrollment(() => {
    expect run_script("@4: rollback\ncreate 8 Plus\nann: commit\nbob: commit").exit_code == 0
    write_file("retire", "staff: commit\nclose 7\nmerge 7 8\n")
    check_concurrent("db retire", "db join", reads: ["db show"])
  })
}

test "a purge and another run's sign-up act as if one ran after the other" with scenarios {
  with_closed_plans(() => {
    write_file("rejoin", "reopen 8\ncy: begin\ncy: signup cy 8\nclose 8\n")
    check_concurrent("db purge", "db rejoin", reads: ["db show"])
  })
}

test "runs that stay open can share a script in any way, even if some are killed" (seed: u64)
    with scenarios {
  var rng = random.new(seed)
  with_enrollment(() => {
    var runs = List.filled_by(3, _ => start_command("db"))
    for exchange in exchanges_in(wind_down) {
      send(runs[rng.below(3)], exchange)
      if rng.below(4) == 0 {
        victim = rng.below(3)
        runs[victim].signal(:kill)
        runs[victim] = start_command("db")
      }
    }

    for process in runs { process.close_input() }
    for process in runs { expect process.wait_for_exit(1s) == 0 }
    power_loss()
    expect_transcript("signups 8 -> 1 sign-up\n  di\ntransactions -> 0 open transactions")
  })
}

test "a steady trickle of sign-ups doesn't keep an edit out" with scenarios {
  with_enrollment(() => {
    (enrolling, staff) = (start_command("db"), start_command("db"))
    for n in 0..50 {
      enrolling.type_text("t{n}: begin\nt{n}: signup p{n} 7\n")
      if n == 10 { staff.type_text("staff: describe 7 Teeth\n") }
      scenarios.wait(20ms)
    }

    expect staff.stdout() == "staff: describe 7 Teeth -> ok\n"
  })
}

test "whatever fails, runs that work at the same time lose nothing that they reported"
    with scenarios {
  with_enrollment(() => {
    runs = simulate(() => {
      started = List.filled_by(3, _ => start_command("db"))
      for round in 0..2 {
        scenarios.wait(200ms)
        for n, process in started { process.type_text("signup p{n}-{round} 7\n") }
      }

      for process in started { process.close_input() }
      for process in started { expect process.wait_for_exit(10m) is not none }
      started
    })

    power_loss()
    saved = run_script("signups 7")
    expect saved.exit_code == 0
    for n, process in runs {
      for round in 0..2 {
        was_reported = process.stdout().contains("signup p{n}-{round} 7 -> ok")
        expect was_reported or process.exit_code() != 0
        expect saved.stdout.contains("p{n}-{round}") or not was_reported
      }
    }
  })
}

test "a run goes on from a backup that's restored between its turns" with scenarios {
  with_tool(() => {
    (process, backup) = start_with_backup()
    scenarios.wait(1s)
    write_file("db/database", backup)
    send(process, "@1: create 9 Legal -> ok")
    process.close_input()
    expect process.wait_for_exit(1s) == 0
    expect_transcript("plans -> 2 plans\n  7  0 sign-ups  Dental\n  9  0 sign-ups  Legal")
  })
}

test "a run that finds its file gone at the end doesn't say that all is saved" with scenarios {
  with_tool(() => {
    (process, _) = start_with_backup()
    scenarios.wait(1s)
    scenarios.remove_file("db/database")
    process.close_input()
    expect process.wait_for_exit(1s) == 3
    expect process.stderr() == "holdplan: \"db/database\": no such file or folder\n"
  })
}

test "a backup that's restored at any point of a run isn't mixed with the file it replaces"
    with scenarios {
  operation = each(1..=40)
  with_tool(() => {
    _ = run_script("create 1 Restored")
    backup = saved_file()
    _ = run_script("delete 1\ncreate 2 Newer")
    (result, restore) = sim.pause_at_file_operation(
      operation,
      1m,
      () => run_script("create 3 Added"),
      _ => write_file("db/database", backup),
    )

    if operation == 40 { expect restore is none }  // So no operation was left out.
    plans = run_script("plans").stdout
    kept = ["Restored", "Newer", "Added"].filter(text => plans.contains(text)).join(" ")

    // Either the run noticed, or the restore came before it, after it or just as it wrote.
    expect (result.exit_code, kept) is (3, "Restored")
      | (0, "Restored Added" | "Restored" | "Newer Added")
  })
}

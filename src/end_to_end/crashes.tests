// Kills, power cuts and failing disks, in the middle of work.
import server/scenarios {
  becomes_true, check_all_or_nothing, power_loss, run_command, start_command, write_file,
}
import ./enrollment {
  Work, enrollment, show_everything, wind_down, with_closed_plans, with_enrollment,
}
import ./tool {
  exchanges_in, expect_transcript, kill, run_script, saved_file, script_of, send, with_tool,
}

// So does this, in which the merge gains and loses each kind of blocker.
const retirement = """
  @4: rollback -> ok
  @5: create 8 Plus -> ok
  @6: signup bob 8 -> ok
  web: begin -> ok
  web: signup cy 8 -> ok
  staff: close 7 -> ok
  staff: merge 7 8 -> waits for ann, bob
  ann: commit -> ok
  @8: signup cy 7 -> ok
  bob: commit -> ok
  @9: cancel cy 7 -> ok
  staff: merge 7 8 -> after waiting, ok, 1 sign-up moved, 1 duplicate dropped
  audit: begin read-only -> ok
  @11: close 8 -> ok
  web: commit -> ok
  staff: commit -> ok
  audit: plans -> 2 plans
    7  2 sign-ups  Dentl
    8  1 sign-up   Plus
  plans -> 1 plan
    8  3 sign-ups, closed  Plus
  """

// Gives a run the start of a transcript, kills it and cuts the power, and has a new run do the
// rest. This tries each place between two statements.
fn expect_transcript_across_kill(transcript: Str, exit_code: Int = 0) {
  exchanges = exchanges_in(transcript)
  cut = each(1..exchanges.size)
  process = start_command("db")
  send(process, exchanges[..cut].join("\n"))
  kill(process)
  power_loss()
  expect_transcript(exchanges[cut..].join("\n"), exit_code)
}

test "a line is answered as it arrives, and its lock outlasts a kill" with scenarios {
  with_tool(() => {
    process = start_command("db")
    process.type_text("create 7 Dental\nann: begin\nann: signup ann 7\ndele")
    expect becomes_true(1s, () => process.stdout().ends_with("ann: signup ann 7 -> ok\n"))
    kill(process)
    expect_transcript("@2: delete 7 -> waits for ann")
  })
}

test "whatever fails, a batch happens completely or not at all" with scenarios {
  work = each(Work.join, Work.leave, Work.finish)
  with_enrollment(() => check_all_or_nothing("db {work.name}", reads: ["db show"]))
}

test "whatever fails, a new database is empty or complete" with scenarios {
  with_tool(() => {
    write_file("enroll", "{enrollment}\n")
    write_file("show", show_everything)
    check_all_or_nothing("db enroll", reads: ["db show"])
  })
}

test "whatever fails, a sign-up that was reported still holds its plan" with scenarios {
  with_enrollment(() => {
    result = simulate(() => run_command("db join"))
    power_loss()
    blockers = run_script("blockers").stdout
    expect blockers.contains("ann ") and blockers.contains("bob ")
    expect blockers.contains("cy ") or not result.stdout.contains("signup")
  })
}

test "after a kill and a power cut at any line, a script goes on where it was" with scenarios {
  transcript = each(wind_down, retirement)
  with_enrollment(() => expect_transcript_across_kill(transcript))
}

test "whatever fails, a renumber and the waiters after it happen together or not at all"
    with scenarios {
  with_enrollment(() => {
    write_file("wind_down", "{script_of(wind_down)}\n")
    check_all_or_nothing("db wind_down", reads: ["db show"])
  })
}

test "whatever fails, a merge happens completely or not at all" with scenarios {
  (before, some(rest)) = script_of(retirement).cut_text("bob: commit\n") else panic("it's there")
  with_enrollment(() => {
    expect run_script("{before}bob: commit").exit_code == 0
    write_file("retire", "{rest}\ncleanup\n")
    write_file("show", "{show_everything}signups 8\ninspect 8\n")
    check_all_or_nothing("db retire", reads: ["db show"])
  })
}

test "whatever fails, a purge happens completely or not at all" with scenarios {
  with_closed_plans(() => check_all_or_nothing("db purge", reads: ["db show"]))
}

test "a purge outlasts a kill, unless its end is cut off, and then none of it does" with scenarios {
  lost_bytes = each(0, 1, 20)
  with_closed_plans(() => {
    before = run_script("plans").stdout
    process = start_command("db")
    send(process, "purge -> deleted 2 plans\n  8  Vision\n  9  Legal")
    kill(process)
    power_loss()
    file = saved_file()
    write_file("db/database", file[..file.size - lost_bytes])
    after = "plans -> 1 plan\n  7  0 sign-ups, closed  Dental\n"
    expect run_script("plans").stdout == if lost_bytes == 0 { after } else { before }
  })
}

test "a waiting change knows that its plan was replaced, after a kill and a power cut at any line"
    with scenarios {
  transcript = """
    @0: create 9 Legal -> ok
    s: begin -> ok
    s: create 8 Other -> ok
    @2: merge 9 8 -> waits for s
    @3: delete 9 -> ok
    cleanup -> versions: 3 to 1, groups: 3 to 1
    @4: create 9 Legal -> ok
    s: commit -> ok
    @2: merge 9 8 -> after waiting, refused: plan 9 was replaced
    """

  with_tool(() => expect_transcript_across_kill(transcript, exit_code: 1))
}

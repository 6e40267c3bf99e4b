// How a script is read: bad lines, lines that are cut short, and files that are overwritten.
import sim
import server/scenarios {
  CommandResult, becomes_true, read_file_bytes, run_command, start_command, write_file,
}
import ./tool { expect_transcript, run_script, script_of, with_tool }

fn no_newline_message(line_number: Int) -> Text {
  "holdplan: line {line_number}: the line has no newline, so it may have been cut short\n"
}

// Part of one of these may be another statement, a mistake, or half of a character.
const fed_lines: List<Text> = [
  "\u{feff}create 7 Zähne\n",
  "create 71 Eyes\r\n",
  " \t\r\n",
  "a: begin\n",
  "a: signup a 71\n",
  "  # für a\n",
  "delete 71\n",
  " signups 71\n",
  "a: rollback\r\n",
  "renumber 7 80\n",
  "delete 7\n",
  "plans\n",
]

// A script that takes several reads. Versions with plans of as many digits have the same size.
fn script_version(plan: Int) -> Text {
  List.filled_by(4, n => "#{" ".repeat(4080)}\ncreate {plan}{n} Plan {plan}\n").join("")
}

test "a plan's number can be as high as 2^63 - 1, and no higher" with scenarios {
  highest = "9223372036854775807"
  reported = """
    @0: create 0 Lowest -> ok
    @1: renumber 0 {highest} -> ok
    plans -> 1 plan
      {highest}  0 sign-ups  Lowest
    """

  with_tool(() => {
    expect run_script("{script_of(reported)}\ncreate 9223372036854775808 Too high\nplans")
      == CommandResult {
        exit_code: 2,
        stdout: "{reported}\n",
        stderr: "holdplan: line 4: expected a plan's number, from 0 to {highest}, "
          + "but found \"9223372036854775808\"\n",
      }
  })
}

test "a bad line stops the script, and the lines before it stand" with scenarios {
  with_tool(() => {
    write_file("script", "create 7 Dental\n\ndrop 7\ncreate 8 Vision\n")
    expect run_command("db script") == CommandResult {
      exit_code: 2,
      stdout: "@0: create 7 Dental -> ok\n",
      stderr: "holdplan: line 3: there's no statement \"drop\"\n",
    }

    expect_transcript("@1: delete 7 -> ok\n@2: create 8 Vision -> ok")
    expect run_command("db missing")
      == CommandResult { exit_code: 2, stderr: "holdplan: \"missing\": no such file or folder\n" }
  })
}

test "a feeder that dies in the middle of \"delete 71\" deletes nothing" with scenarios {
  with_tool(() => {
    expect run_command("db", input: "create 7 Dental\ncreate 71 Vision\ndelete 7")
      == CommandResult {
        exit_code: 2,
        stdout: "@0: create 7 Dental -> ok\n@1: create 71 Vision -> ok\n",
        stderr: no_newline_message(3),
      }

    expect_transcript("""
      @2: signup ann 71 -> ok
      plans -> 2 plans
        7   0 sign-ups  Dental
        71  1 sign-up   Vision
      """)
  })
}

test "wherever piped input is cut, just the whole lines before the cut are run" with scenarios {
  index = each(0..fed_lines.size)
  whole_lines = fed_lines[..index].join("")
  rest = fed_lines[index].bytes[..each(1..fed_lines[index].size)]
  with_tool(() => {
    uncut = run_command("twin", input: whole_lines)
    expect uncut.stderr == ""
    expected = if (rest.strip_prefix("\u{feff}") else rest).trim() is [] | ['#', ..] {
      uncut
    } else {
      CommandResult { exit_code: 2, stdout: uncut.stdout, stderr: no_newline_message(index + 1) }
    }

    expect run_command("db", input: concat([whole_lines, rest])) == expected
    expect read_file_bytes("db/database") == read_file_bytes("twin/database")
  })
}

test "a rollback that's cut short leaves its transaction open, and its waiter waiting"
    with scenarios {
  input = "create 7 Dental\r\nann: begin\r\nann: signup ann 7\r\ndelete 7\r\nann: rollback\r"
  reported = """
    @0: create 7 Dental -> ok
    ann: begin -> ok
    ann: signup ann 7 -> ok
    @2: delete 7 -> waits for ann
    """

  with_tool(() => {
    expect run_command("db", input)
      == CommandResult { exit_code: 2, stdout: "{reported}\n", stderr: no_newline_message(5) }

    expect_transcript("""
      blockers -> 1 waiting change
        @2: delete 7 is blocked by
          ann  key-share lock on plan 7
      ann: rollback -> ok
      @2: delete 7 -> after waiting, ok
      """)
  })
}

test "a missing newline is the only complaint about its line, and a comment needs none"
    with scenarios {
  with_tool(() => {
    expect run_command("mistake", input: "signup ann 7\nsign") == CommandResult {
      exit_code: 2,
      stdout: "@0: signup ann 7 -> refused: there's no plan 7\n",
      stderr: no_newline_message(2),
    }

    expect run_command("report", input: "plans")
      == CommandResult { exit_code: 2, stderr: no_newline_message(1) }

    expect run_command("comment", input: "create 7 Dental\n  # that's al")
      == CommandResult { stdout: "@0: create 7 Dental -> ok\n" }
  })
}

test "an ordinary file that's named as the script needs no last newline" with scenarios {
  with_tool(() => {
    write_file("script.txt", "create 7 Dental\nsignup ann 7")
    expect run_command("db script.txt")
      == CommandResult { stdout: "@0: create 7 Dental -> ok\n@1: signup ann 7 -> ok\n" }
  })
}

test "a script that's overwritten while it waits for its turn is run as it was" with scenarios {
  with_tool(() => {
    other = start_command("db")
    other.type_text("create 9 Dental\ncreate 71 Vision\ncreate 710 Legal\n")
    write_file("job", "delete 9\n")
    scenarios.wait(10ms)
    job = start_command("db job")
    scenarios.wait(10ms)
    expect job.stdout() == ""

    write_file("job", "delete 710\n")
    expect job.wait_for_exit(1s) == 0 and job.stdout() == "@3: delete 9 -> ok\n"
  })
}

test "a script that's overwritten at any point of a run is run as one version, or stops"
    with scenarios {
  (operation, old_plan, new_plan) = (each(1..=60), 55, each(7, 77, 777))
  with_tool(() => {
    whole_runs = [old_plan, new_plan].map(plan => run_command("{plan}", script_version(plan)))
    write_file("job", script_version(old_plan))
    scenarios.wait(1s)
    (result, overwrite) = sim.pause_at_file_operation(
      operation,
      1m,
      () => run_command("db job"),
      _ => write_file("job", script_version(new_plan)),
    )

    if operation == 60 { expect overwrite is none }  // So no operation was left out.
    has_stopped_in_time =
      result.exit_code == 2 and whole_runs.any(whole => whole.stdout.starts_with(result.stdout))

    expect whole_runs.has(result) or (has_stopped_in_time and overwrite is not none)
  })
}

test "a line that comes in pieces is run at its newline, and keeps nobody out until then"
    with scenarios {
  with_tool(() => {
    process = start_command("db")
    for piece in ["dele", "te 7", "1", "\r"] {
      process.type_text(piece)
      scenarios.wait(10ms)
    }

    expect_transcript("@0: create 71 Vision -> ok")
    expect process.stdout() == ""
    process.type_text("\n")
    expect becomes_true(1s, () => process.stdout() == "@1: delete 71 -> ok\n")
  })
}

test "a reader that goes away stops the script" with scenarios {
  with_tool(() => {
    process = start_command("db")
    process.close_output()
    process.type_text("create 7 Dental\n")
    expect process.wait_for_exit(1m) == 3
  })
}

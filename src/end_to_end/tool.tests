// Helpers for the tests in this folder, which run the real main on a simulated machine.
//
// Most are written as a transcript, which is just what the program prints. Each statement is
// repeated there, so it gives the script too.
import server/scenarios { CommandResult, HostProcess, becomes_true, read_file_bytes, run_command }
import ../main

pub fn with_tool(scene: fn()) { scenarios.run(main.main, autostart: false, scene) }

// Adds the last line's newline.
pub fn run_script(script: Str) -> CommandResult { run_command("db", input: "{script}\n") }

pub fn saved_file() -> List<u8> {
  read_file_bytes("db/database") else panic("it was just saved")
}

pub fn kill(process: HostProcess) {
  process.signal(:kill)
  _ = process.wait_for_exit(1s)
}

// Cuts a transcript into a piece for each statement: its own line, and those that it brought about.
pub fn exchanges_in(transcript: Str) -> List<Text> {
  var exchanges = List<Text>()
  for line in transcript.lines() {
    if line.contains(" -> ") and not line.contains("after waiting") {
      exchanges.push(line)
    } else {
      exchanges[exchanges.size - 1].add("\n{line}")
    }
  }

  exchanges
}

// A single action's name is left off, since the program gave it.
fn statement_of(exchange: Str) -> Text {
  line = exchange.cut_text(" -> ").0
  if line.starts_with("@") and not line.ends_with("rollback") {
    line.cut(' ').1 else ""
  } else {
    line
  }
}

pub fn script_of(transcript: Str) -> Text {
  exchanges_in(transcript).map(exchange => statement_of(exchange)).join("\n")
}

// Runs the statements in a transcript, and expects the transcript as the output.
pub fn expect_transcript(transcript: Str, exit_code: Int = 0) {
  expect run_script(script_of(transcript)) == CommandResult { exit_code, stdout: "{transcript}\n" }
}

// Like expect_transcript, for a run whose input stays open.
pub fn send(process: HostProcess, transcript: Str) {
  expected = "{process.stdout()}{transcript}\n"
  process.type_text("{script_of(transcript)}\n")
  expect becomes_true(1s, () => process.stdout() == expected)
}

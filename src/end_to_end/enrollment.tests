// An enrollment that's under way, for the tests of crashes and of shared runs to start from.
import server/scenarios { write_file }
import ./tool { run_script, with_tool }

// Two sign-ups and an edit hold plan 7, and a delete waits for them.
pub const enrollment = """
  create 7 Dentl
  ann: begin
  ann: signup ann 7
  staff: begin
  staff: describe 7 Dental
  bob: begin
  bob: signup bob 7
  delete 7
  """

pub const show_everything = "plans\nsignups 7\ninspect 7\ngroups\ntransactions\nblockers\n"

// Each of these is short enough to be one batch.
pub table Work | lines: Str {
  join         | "cy: begin\ncy: signup cy 7\n"
  leave        | "ann: rollback\ncleanup\n"
  finish       | "staff: commit\nann: rollback\nbob: rollback\n"
  look         | "blockers\n"
}

pub fn with_enrollment(scene: fn()) {
  with_tool(() => {
    expect run_script(enrollment).exit_code == 0
    write_file("show", show_everything)
    for work in Work.all { write_file(work.name, work.lines) }
    scene()
  })
}

// Plans 7, 8 and 9 are closed and empty, but plan 7 is held.
pub fn with_closed_plans(scene: fn()) {
  with_enrollment(() => {
    closing = "staff: commit\ncreate 8 Vision\ncreate 9 Legal\nclose 7\nclose 8\nclose 9"
    expect run_script(closing).exit_code == 0
    write_file("purge", "purge\n")
    scene()
  })
}

// This follows `enrollment`.
pub const wind_down = """
  staff: renumber 7 8 -> waits for ann, bob
  ann: rollback -> ok
  bob: rollback -> ok
  staff: renumber 7 8 -> after waiting, ok
  cy: begin -> ok
  cy: signup cy 8 -> waits for staff
  @4: rollback -> ok
  staff: commit -> ok
  cy: signup cy 8 -> after waiting, ok
  @6: cancel cy 8 -> waits for cy
  cy: signup di 8 -> ok
  cy: commit -> ok
  @6: cancel cy 8 -> after waiting, ok
  plans -> 1 plan
    8  1 sign-up  Dental
  """

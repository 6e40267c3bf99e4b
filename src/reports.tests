import ./engine { Engine }
import ./session { Session }

// The parser decides what a script may hold, so this leaves the control characters to it.
fn is_allowed(text: Str) -> Bool {
  _ = script.parse("create 7 <{text}>") catch _ { return false }
  true
}

fn Session.answer(edit self, line: Str) -> Text {
  @run(script.parse(line) else panic("it's a statement"))
  replace(edit @output, "")
}

fn expect_shown_exactly(text: Str) {
  word = "<{text.words().list().join("").replace(":", "")}>"
  (writer, waiter, person) = ("a{word}", "b{word}", "p{word}")
  description = "<{text}>"
  var session = Session { engine: Engine(Database()) }
  for line in [
    "create 7 {description}",
    "{writer}: begin",
    "{writer}: signup {person} 7",
    "{writer}: describe 7 new {description}",
    "{waiter}: begin",
    "{waiter}: cancel {person} 7",
    "describe 7 last {description}",
  ] {
    _ = session.answer(line)
  }

  expect session.answer("plans").ends_with("  {description}\n")
  expect session.answer("{writer}: signups 7").ends_with("  {person}\n")
  for (report, parts) in [
    ("inspect 7", ["  {description}\n", "  new {description}\n", "\n  {writer}  edit\n"]),
    ("transactions", ["\n  {writer}  ", " cancel {person} 7\n", " last {description}\n"]),
    ("blockers", ["\n  {waiter}: ", " to {person}'s sign-up", " last {description} is blocked"]),
  ] {
    shown = session.answer(report)
    for part in parts { expect shown.contains(part) }
  }
}

test "the reports show any name, person or description just as it was given" (text: Text) {
  expect_shown_exactly(text.char_list().map(c => "{c}").filter(c => is_allowed(c)).join(""))
}

test "that goes for every character that a script may have" {
  var text = ""
  for code in 0..=0xffff {
    if Char.of(u32(code)) is some(c) and is_allowed("{c}") { text.push_char(c) }
  }

  expect_shown_exactly(text)
}

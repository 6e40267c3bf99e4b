fn problem(line: [u8]) -> Text {
  _ = parse(line) catch e { return e.message }
  "none"
}

test "each request reads back as it's spelled" (number: PlanNumber, other: PlanNumber) {
  requests: List<Request> = [
    :begin,
    :begin_reader,
    :commit,
    :roll_back,
    :act(:create(number, "Dental:  kids #1")),
    :act(:describe(number, "Zähne")),
    :act(:delete(number)),
    :act(:renumber(number, other)),
    :act(:sign_up("zoë", number)),
    :act(:cancel("ann", number)),
    :act(:close(number)),
    :act(:reopen(number)),
    :act(:merge(number, other)),
  ]

  for wanted in requests {
    expect parse("t1: {request_text(wanted)}") == :request("t1", wanted)
  }
}

expect parse("  # a comment") is none and parse(" \r") is none
expect parse("\tann:signup\t ann  7 \r") == :request("ann", :act(:sign_up("ann", 7)))
expect parse("create 7 Note: new") == :single(:create(7, "Note: new"))
expect parse("@3: rollback") == :request("@3", :roll_back)
expect parse("purge") == :purge and parse("purge: begin") == :request("purge", :begin)
expect parse("cleanup") == :clean_up and parse("abandon") == :abandon

test "a mistake says what was expected" {
  expect problem("drop 7") == `there's no statement "drop"`
  expect problem("ann:") == `there's no statement ""`
  expect problem("create 7") == `expected "create PLAN DESCRIPTION"`
  expect problem("delete 7 8") == `expected "delete PLAN"`
  expect problem("commit") == `expected a transaction's name, as in "ann: commit"`
  expect problem(": commit") == "expected a transaction's name before the colon"
  expect problem("ann: abandon") == `"abandon" can't be part of a transaction`
  expect problem("@3: begin") == "a new transaction's name can't start with @"
  expect problem(concat(["create 7 a", [27]])) == "the line has a control character"
  expect problem([255]) == "the line isn't UTF-8"
  number = each("-1", "+1", "seven", "9223372036854775808")
  expect problem("delete {number}").starts_with("expected a plan's number")
}

test "no line makes the parser panic" (verb: Verb, before: List<u8>, after: Text) {
  _ = problem(before)
  _ = problem(concat([before, ": {verb.name} {after}"]))
  _ = problem("{verb.name} 7 {after}")
}

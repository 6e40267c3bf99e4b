// The script language. A line is `NAME: STATEMENT` for a transaction's statement, or just
// `STATEMENT` for one that stands alone.
import ./actions { Action, Request }
import ./plans { PlanNumber }

pub type Statement =
  | request(name: Text, request: Request)
  | single(Action)
  | report(name: Text?, report: Report)
  | purge
  | clean_up
  | abandon

pub type Report =
  | plans
  | signups(PlanNumber)
  | inspect(PlanNumber)
  | groups
  | transactions
  | blockers

pub data SyntaxError { message: Text }

table Verb     | operands: Str {
  begin        | " [read-only]"
  commit       | ""
  rollback     | ""
  create       | " PLAN DESCRIPTION"
  describe     | " PLAN DESCRIPTION"
  delete       | " PLAN"
  renumber     | " PLAN NEW-NUMBER"
  signup       | " PERSON PLAN"
  cancel       | " PERSON PLAN"
  close        | " PLAN"
  reopen       | " PLAN"
  merge        | " PLAN TARGET"
  plans        | ""
  signups      | " PLAN"
  inspect      | " PLAN"
  groups       | ""
  transactions | ""
  blockers     | ""
  purge        | ""
  cleanup      | ""
  abandon      | ""
}

const blank = ascii_set(" \t")

// Returns none for a blank line or a comment, and fails with a SyntaxError.
pub fn parse(line: [u8], is_unfinished: Bool = false) -> Statement? {
  if line.trim().is_empty() or line.trim().starts_with("#") { return none }
  if is_unfinished {
    fail syntax_error("the line has no newline, so it may have been cut short")
  }

  text = line.trim().utf8() else fail syntax_error("the line isn't UTF-8")
  if text.char_list().any(c => c != '\t' and c.is_unsafe_to_print()) {
    fail syntax_error("the line has a control character")
  }

  (name, after_colon) = first_word(text).0.cut(':')
  if after_colon is none { return parse_statement(none, text) }
  if name.is_empty() {
    fail syntax_error("expected a transaction's name before the colon")
  }

  parse_statement(name, text[name.size + 1..].trim())
}

fn parse_statement(name: Str?, text: Str) -> Statement {
  (word, rest) = first_word(text)
  verb = Verb.from_name(word) else fail syntax_error("there's no statement \"{word}\"")
  match (verb, rest.words().list()) {
    (:begin, []) => request(new_name(name), verb, :begin)
    (:begin, ["read-only"]) => request(new_name(name), verb, :begin_reader)
    (:commit, []) => request(name, verb, :commit)
    (:rollback, []) => request(name, verb, :roll_back)
    (:create, [plan, _, ..]) => action(name, :create(plan_number(plan), first_word(rest).1))
    (:describe, [plan, _, ..]) => action(name, :describe(plan_number(plan), first_word(rest).1))
    (:delete, [plan]) => action(name, :delete(plan_number(plan)))
    (:renumber, [from, to]) => action(name, :renumber(plan_number(from), plan_number(to)))
    (:signup, [person, plan]) => action(name, :sign_up(person, plan_number(plan)))
    (:cancel, [person, plan]) => action(name, :cancel(person, plan_number(plan)))
    (:close, [plan]) => action(name, :close(plan_number(plan)))
    (:reopen, [plan]) => action(name, :reopen(plan_number(plan)))
    (:merge, [from, to]) => action(name, :merge(plan_number(from), plan_number(to)))
    (:plans, []) => :report(name, :plans)
    (:signups, [plan]) => :report(name, :signups(plan_number(plan)))
    (:inspect, [plan]) => unnamed(name, verb, :report(none, :inspect(plan_number(plan))))
    (:groups, []) => unnamed(name, verb, :report(none, :groups))
    (:transactions, []) => unnamed(name, verb, :report(none, :transactions))
    (:blockers, []) => unnamed(name, verb, :report(none, :blockers))
    (:purge, []) => unnamed(name, verb, :purge)
    (:cleanup, []) => unnamed(name, verb, :clean_up)
    (:abandon, []) => unnamed(name, verb, :abandon)
    else => fail syntax_error("expected \"{verb.name}{verb.operands}\"")
  }
}

fn action(name: Str?, take wanted: Action) -> Statement {
  if name is some(given) { :request(given, :act(wanted)) } else { :single(wanted) }
}

fn request(name: Str?, verb: Verb, take wanted: Request) -> Statement {
  given = name else fail syntax_error("expected a transaction's name, as in \"ann: {verb.name}\"")
  :request(given, wanted)
}

fn unnamed(name: Str?, verb: Verb, take statement: Statement) -> Statement {
  if name is not none {
    fail syntax_error("\"{verb.name}\" can't be part of a transaction")
  }

  statement
}

// The engine gives names like @12 to single actions.
fn new_name(name: Str?) -> Str? {
  if name is some(given) and given.starts_with("@") {
    fail syntax_error("a new transaction's name can't start with @")
  }

  name
}

fn plan_number(word: Str) -> PlanNumber {
  if word.to_u64() is some(digits) and PlanNumber.of(digits) is some(number) { return number }
  fail syntax_error("expected a plan's number, from 0 to {Int.max_value()}, but found \"{word}\"")
}

// Returns the first word, and the rest of the text.
fn first_word(text: Str) -> (Str, Str) {
  end = text.find_in(blank) else text.size
  (text[..end], text[end..].trim())
}

fn syntax_error(message: Str) -> SyntaxError { SyntaxError { message } }

// Spells a request as a script would.
pub fn request_text(wanted: Request) -> Text {
  match wanted {
    :begin => "begin"
    :begin_reader => "begin read-only"
    :commit => "commit"
    :roll_back => "rollback"
    :act(:create(number, description)) => "create {number} {description}"
    :act(:describe(number, description)) => "describe {number} {description}"
    :act(:delete(number)) => "delete {number}"
    :act(:renumber(from, to)) => "renumber {from} {to}"
    :act(:sign_up(person, number)) => "signup {person} {number}"
    :act(:cancel(person, number)) => "cancel {person} {number}"
    :act(:close(number)) => "close {number}"
    :act(:reopen(number)) => "reopen {number}"
    :act(:merge(from, to)) => "merge {from} {to}"
  }
}

pub fn report_text(report: Report) -> Text {
  match report {
    :plans => "plans"
    :signups(number) => "signups {number}"
    :inspect(number) => "inspect {number}"
    :groups => "groups"
    :transactions => "transactions"
    :blockers => "blockers"
  }
}

// The statements that only read. They take no locks and never wait. Each answers with a summary,
// and then an indented table.
import unicode
import ./database { Database }
import ./decisions { Blocker }
import ./groups { GroupId }
import ./plans { Details, PlanNumber, PlanVersion }
import ./rows { View }
import ./script { Report }
import ./transactions { TxId }

// `view` is for plans and sign-ups. The other reports show the engine as it is now.
pub fn text(database: Database, report: Report, view: View) -> Text {
  match report {
    :plans => list_plans(database, view)
    :signups(number) => list_signups(database, number, view)
    :inspect(number) => list_versions(database, number) + list_holders(database, number)
    :groups => list_groups(database)
    :transactions => list_transactions(database)
    :blockers => list_blockers(database)
  }
}

fn list_plans(database: Database, view: View) -> Text {
  var lines = List<List<Text>>()
  for number in database.plans.keys().sorted() {
    details = database.details(number, view) else continue
    signups = counted(database.count_signups(number, view), "sign-up")
    lines.push(["{number}", marked_if_closed(signups, details), details.description])
  }

  section(counted(lines.size, "plan"), lines)
}

// A purge's answer is laid out like `plans`.
pub fn list_purged(purged: [(PlanNumber, Text)]) -> Text {
  lines = purged.map(((number, description)) => cells(["{number}", description]))
  section("deleted {counted(lines.size, "plan")}", lines)
}

fn list_signups(database: Database, number: PlanNumber, view: View) -> Text {
  if database.details(number, view) is none { return "there's no plan {number}\n" }
  people = database.members(number, view).sorted()
  section(counted(people.size, "sign-up"), people.map(person => cells([person])))
}

fn list_versions(database: Database, number: PlanNumber) -> Text {
  var lines = List<List<Text>>()
  if database.plans.get(number) is some(plan) {
    for version in plan.row.older + [plan.row.current] {
      if version.since > 0 {
        lines.push(version_cells("commit {version.since}", version.value))
      }
    }

    if plan.row.draft is some(draft) {
      lines.push(version_cells("draft by {name_of(database, draft.writer)}", draft.value))
    }
  }

  section(counted(lines.size, "version"), lines)
}

fn version_cells(origin: Str, version: PlanVersion) -> List<Text> {
  stamp = if version.stamp is some(id) { "group {id}" } else { "no group" }
  details = version.details else return [origin, stamp, "(deleted)"]
  [marked_if_closed(origin, details), stamp, details.description]
}

fn marked_if_closed(cell: Str, details: Details) -> Text {
  if details.is_closed { "{cell}, closed" } else { cell }
}

fn list_holders(database: Database, number: PlanNumber) -> Text {
  holders = database.holders(number).into_list().sorted_by(holder => Int(holder.0))
  lines = holders.map(((tx, strength)) => cells([name_of(database, tx), strength.label]))
  section("  and {counted(lines.size, "holder")}", lines)
}

// The stored groups that aren't on a plan are parts of those that are, or are waiting for a
// cleanup.
fn list_groups(database: Database) -> Text {
  var stamped = Map<GroupId, List<PlanNumber>>()
  for number in database.plans.keys().sorted() {
    if database.stamp(number) is some(id) { stamped.get_or_insert(id, []).push(number) }
  }

  lines = stamped.map((id, numbers) => cells([
    "group {id}",
    counted(database.holders(numbers[0]).size, "holder"),
    numbers.map(number => "plan {number}").join(", "),
  ]))

  section("{lines.size} on plans, {database.groups.stored.size} stored", lines)
}

fn list_transactions(database: Database) -> Text {
  lines = database.transactions.open.keys().sorted_by(tx => Int(tx)).map(tx => {
    transaction = database.transactions.get(tx)
    state = if transaction.wait is some(wait) {
      "waits to {script.request_text(:act(wait.action))}"
    } else if transaction.mode is :reader(commit) {
      "reads as of commit {commit}"
    } else {
      "holds {counted(transaction.written.size, "plan")}"
    }

    cells([transaction.name, state])
  })

  section(counted(lines.size, "open transaction"), lines)
}

fn list_blockers(database: Database) -> Text {
  waiters = database.transactions.waiting()
  var out = "{counted(waiters.size, "waiting change")}\n"
  for tx in waiters {
    wait = database.transactions.get(tx).wait else panic("it was listed as waiting")
    found = decisions.blockers(database, tx, wait.action).sorted_by(blocker => {
      (Int(blocker.tx), if blocker.obstacle is :signup(person) { person[..] } else { "" })
    })

    lines = found.map(blocker => cells([name_of(database, blocker.tx), obstacle_text(blocker)]))
    heading = "  {name_of(database, tx)}: {script.request_text(:act(wait.action))} is blocked by"
    out.add(section(heading, lines, indent: "    "))
  }

  out
}

fn obstacle_text(blocker: Blocker) -> Text {
  match blocker.obstacle {
    :lock(strength) => "{strength.label} lock on plan {blocker.number}"
    :signup(person) => "unfinished change to {person}'s sign-up for plan {blocker.number}"
  }
}

// This lines up the columns itself, since unicode.format_table would replace a description's tabs.
fn section(summary: Str, lines: [List<Text>], indent: Str = "  ") -> Text {
  var widths = List<Int>(), out = "{summary}\n"
  for line in lines {
    widths.grow_to(line.size, 0)
    for column, cell in line {
      widths[column] = max(widths[column], unicode.display_width(cell))
    }
  }

  for line in lines {
    out.add(indent)
    for column, cell in line {
      is_last = column == line.size - 1
      out.add(if is_last { "{cell}\n" } else { unicode.pad_end(cell, widths[column] + 2) })
    }
  }

  out
}

fn cells(texts: [Str]) -> List<Text> { texts.map(cell => copy cell) }

pub fn counted(count: Int, noun: Str) -> Text { count.with_noun(noun, "{noun}s") }

fn name_of(database: Database, tx: TxId) -> Str { database.transactions.get(tx).name }

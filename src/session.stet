// Runs a script's statements on an engine, and words what happened.
import ./actions { Outcome, Refusal }
import ./engine { Engine, Event }
import ./reports { counted }
import ./script { Report, Statement }

// A wait names this many of its blockers, and counts the rest.
const max_names = 5

// `output` mustn't be shown until the engine's changes have been saved.
pub data Session { engine: Engine, output: Text = "", has_refusals: Bool = false }

pub fn Session.run(edit self, statement: Statement) {
  match statement {
    :request(name, request) => for event in @engine.run(name, request) { @tell(event) }
    :single(action) => for event in @engine.run_single(action) { @tell(event) }
    :report(name, report) => @show(name, report)
    :purge => @output.add("purge -> {reports.list_purged(@engine.purge())}")
    :clean_up => @clean_up()
    :abandon => {
      @output.add(
        "abandon -> rolled back {@engine.abandon().with_noun("transaction", "transactions")}\n"
      )
    }
  }
}

fn Session.show(edit self, name: Text?, report: Report) {
  if name is some(given) { @output.add("{given}: ") }
  @output.add("{script.report_text(report)} -> ")
  database = @engine.database
  tx = if name is some(given) { database.transactions.named(given) } else { none }
  if name is not none and tx is none {
    @has_refusals = true
    @output.add("{outcome_text(:refused(:not_open))}\n")
  } else {
    @output.add(reports.text(database, report, database.view(tx)))
  }
}

fn Session.clean_up(edit self) {
  (versions, groups) = (@engine.database.count_versions(), @engine.database.groups.stored.size)
  @engine.clean_up()
  @output.add("cleanup -> versions: {versions} to {@engine.database.count_versions()}, ")
  @output.add("groups: {groups} to {@engine.database.groups.stored.size}\n")
}

fn Session.tell(edit self, event: Event) {
  if event.outcome is :refused(_) | :deadlock(_) { @has_refusals = true }
  when = if event.has_waited { "after waiting, " } else { "" }
  @output.add(
    "{event.name}: {script.request_text(event.request)} -> {when}{outcome_text(event.outcome)}\n"
  )
}

fn outcome_text(outcome: Outcome) -> Text {
  match outcome {
    :done => "ok"
    :merged(moved, duplicates) =>
      "ok, {counted(moved, "sign-up")} moved, {counted(duplicates, "duplicate")} dropped"
    :waits(blockers) => {
      others = if blockers.size > max_names { " and {blockers.size - max_names} more" } else { "" }
      "waits for {blockers.first_items(max_names).join(", ")}{others}"
    }
    :refused(refusal) => "refused: {refusal_text(refusal)}"
    :deadlock(circle) => {
      "deadlock, rolled back: it would wait for {circle.join(", who waits for ")}, who waits for it"
    }
  }
}

fn refusal_text(refusal: Refusal) -> Text {
  match refusal {
    :no_plan(number) => "there's no plan {number}"
    :replaced(number) => "plan {number} was replaced"
    :number_taken(number) => "plan {number} exists already"
    :has_signups(number, count) => "plan {number} has {count.with_noun("sign-up", "sign-ups")}"
    :already_signed_up(person, number) => "{person} is signed up for plan {number} already"
    :not_signed_up(person, number) => "{person} isn't signed up for plan {number}"
    :closed(number) => "plan {number} is closed"
    :already_closed(number) => "plan {number} is closed already"
    :not_closed(number) => "plan {number} isn't closed"
    :merge_into_itself => "a plan can't be merged into itself"
    :would_deadlock => "it would deadlock"
    :already_open => "the transaction is open already"
    :not_open => "no such transaction is open"
    :still_waiting => "the transaction is still waiting"
    :read_only => "the transaction is read-only"
  }
}

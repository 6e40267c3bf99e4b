// The table of open transactions.
//
// A lock counts only while its holder is in this table, and an id is never used twice. So removing
// one entry releases all of that transaction's locks, without touching any holder group.
import bytes { Bytes }
import ./actions { Action }
import ./plans { PlanId, PlanNumber }
import ./rows { CommitNumber }

pub type TxId = distinct Int

pub type Mode =
  | explicit              // It lasts until it's told to end.
  | single                // It ends with its one action.
  | reader(CommitNumber)  // It changes nothing, and sees this commit for as long as it's open.

// Waiting actions are tried again in the order of their tickets. `meant` has those of the
// action's plans that its transaction saw when it was given.
pub data Wait { action: Action, ticket: Int, meant: List<PlanId> = [] }

pub data Transaction {
  name: Text,
  mode: Mode = :explicit,
  wait: Wait? = none,
  written: Map<PlanNumber, Set<Text>> = Map(),  // Where its drafts are: plans, and people in them.
}

pub type Transactions {
  pub readonly open: Map<TxId, Transaction> = Map(),
  by_name: Map<Text, TxId> = Map(),
  begun: Int = 0,
  tickets: Int = 0,
}
  claim every id, _ in @open { Int(id) < @begun }

pub Transactions is Bytes

pub fn Transactions.new() -> Transactions { Transactions {} }

pub spec fn Transactions.has_begun(self, id: TxId) -> Bool { Int(id) < @begun }

pub fn Transactions.is_open(self, id: TxId) -> Bool { @open.has(id) }

pub fn Transactions.is_waiting(self, id: TxId) -> Bool { @open.get(id)?.wait is not none }

pub fn Transactions.holds_a_plan(self, id: TxId) -> Bool { not @open[id].written.is_empty() }

// This is none for a transaction that isn't open.
pub spec fn Transactions.mode_of(self, id: TxId) -> Mode? { @open.get(id)?.mode }

pub fn Transactions.next_id(self) -> TxId { TxId(@begun) }

pub fn Transactions.named(self, name: Str) -> TxId? { @by_name.get(name) }

pub fn Transactions.get(self, id: TxId) -> read Transaction { @open[id] }

pub fn Transactions.oldest_snapshot(self) -> CommitNumber? {
  claim every _, open in @open {
    if open.mode is :reader(commit) { result is some(oldest) and oldest <= commit }
  }

  @open
    .filter_map((_, open) => if open.mode is :reader(commit) { some(commit) } else { none })
    .min()
}

pub spec fn Transactions.notes_plan(self, id: TxId, number: PlanNumber) -> Bool {
  @open.get(id) is some(open) and open.written.has(number)
}

pub spec fn Transactions.notes_signup(self, id: TxId, number: PlanNumber, person: Text) -> Bool {
  @open.get(id) is some(open) and open.written.get(number) is some(people) and people.has(person)
}

// Notes that a transaction has a draft of a plan, or of a person's sign-up for it.
pub fn Transactions.note_draft(edit self, id: TxId, number: PlanNumber, person: Str?) {
  edit people = @open[id].written.get_or_insert(number, Set())
  if person is some(name) { people.add(name) }
}

pub fn Transactions.start_wait(edit self, id: TxId, action: Action, take meant: List<PlanId>) {
  @open[id].wait = Wait { action, ticket: @tickets, meant }
  @tickets += 1
}

pub fn Transactions.end_wait(edit self, id: TxId) { @open[id].wait = none }

// Returns the transactions that are waiting, the one that has waited longest first.
pub fn Transactions.waiting(self) -> List<TxId> {
  @open
    .filter_map((id, transaction) => transaction.wait.map(wait => (wait.ticket, id)))
    .sorted_by(entry => entry.0)
    .map(entry => entry.1)
}

pub fn Transactions.begin(edit self, take transaction: Transaction) -> ignorable TxId {
  require @named(transaction.name) is none

  // The id is new, so a group that still lists a finished holder never comes back to life.
  claim Int(result) == old @begun and @begun == old @begun + 1
  claim every id: TxId { @is_open(id) == (id == result or (old self).is_open(id)) }

  id = @next_id()
  @begun += 1
  @by_name[transaction.name] = id
  @open[id] = transaction
  id
}

pub fn Transactions.end(edit self, id: TxId) -> ignorable Transaction {
  claim every other: TxId {
    @is_open(other) == (other != id and (old self).is_open(other))
  }

  claim @begun == old @begun

  transaction = @open.swap_remove(id) else panic("only an open transaction can end")
  @by_name.swap_remove(transaction.name)
  transaction
}

test "a name can be used again, but an id can't" {
  var transactions = Transactions()
  first = transactions.begin(Transaction { name: "ann" })
  transactions.end(first)
  expect transactions.named("ann") is none

  second = transactions.begin(Transaction { name: "ann" })
  expect transactions.named("ann") == second and not transactions.is_open(first)
}

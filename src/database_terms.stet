// For claims only: the terms in which they describe a database, and what one change does to it.
// Those that compare any two databases are in src/comparisons.stet.
part of database

pub spec fn Database.has_plan(self, number: PlanNumber, view: View) -> Bool {
  @details(number, view) is not none
}

pub spec fn Database.has_signup(self, number: PlanNumber, person: Str, view: View) -> Bool {
  has_signup_in(@plans, number, person, view)
}

pub spec fn Database.plan_head(self, number: PlanNumber) -> Head<Details?> {
  plan_head_in(@plans, number)
}

pub spec fn Database.signup_head(self, number: PlanNumber, person: Text) -> Head<Bool> {
  signup_head_in(@plans, number, person)
}

pub spec fn Database.created(self, number: PlanNumber) -> CommitNumber? {
  created_in(@plans, number)
}

spec fn created_in(all: Plans, number: PlanNumber) -> CommitNumber? { all.get(number)?.created }

// A commit sets `created` just where it has written with an exclusive lock, even to delete.
spec fn created_after(earlier: Database, number: PlanNumber, tx: TxId) -> CommitNumber? {
  is_set = earlier.transactions.notes_plan(tx, number) and earlier.lock_of(number, tx) == :exclusive
  if is_set { earlier.last_commit + 1 } else { earlier.created(number) }
}

// The heads are what statements really read.
pub proof fn heads_are_read(database: Database, number: PlanNumber, person: Text, tx: TxId) {
  spec plan = database.plan_head(number)
  spec signup = database.signup_head(number, person)
  claim database.details(number, :latest) == plan.committed
  claim database.details(number, :own(tx)) == plan.seen_by(tx)
  claim database.has_signup(number, person, :latest) == signup.committed
  claim database.has_signup(number, person, :own(tx)) == signup.seen_by(tx)
}

// Each transaction's notes lead to all of its drafts, and to nobody else's.
pub spec fn Database.are_drafts_noted(self) -> Bool {
  (every number: PlanNumber, tx: TxId {
    if @plan_head(number).writer() == tx { @transactions.notes_plan(tx, number) }
  })
    and every number: PlanNumber, person: Text, tx: TxId {
      (@signup_head(number, person).writer() == tx)
        == @transactions.notes_signup(tx, number, person)
    }
}

spec fn plan_head_in(all: Plans, number: PlanNumber) -> Head<Details?> {
  if all.get(number) is some(plan) { plan.head() } else { Head { committed: none, draft: none } }
}

spec fn signup_head_in(all: Plans, number: PlanNumber, person: Text) -> Head<Bool> {
  plan = all.get(number) else return Head { committed: false, draft: none }
  plan.signup_head(person)
}

spec fn has_signup_in(all: Plans, number: PlanNumber, person: Str, view: View) -> Bool {
  all.get(number) is some(plan) and plan.has_signup(person, view)
}

// A write makes one draft, and a merge makes one for its plan and two for each member. A commit
// publishes all of its transaction's drafts, and a rollback drops them. Nothing else happens to any
// row.
pub spec fn rows_follow(earlier: Plans, later: Plans, change: Change) -> Bool {
  (every number: PlanNumber {
    plan_head_in(later, number) == plan_after(plan_head_in(earlier, number), number, change)
  })
    and every number: PlanNumber, person: Text {
      signup_head_in(later, number, person)
        == signup_after(signup_head_in(earlier, number, person), number, person, change)
    }
}

spec fn plan_after(head: Head<Details?>, number: PlanNumber, change: Change) -> Head<Details?> {
  match change {
    :write_plan(tx, plan, details) if plan == number => head.after_write(tx, details)
    :merge(tx, from, _, _) if from == number => head.after_write(tx, none)
    :commit(tx) => head.after_commit(tx)
    :roll_back(tx) => head.after_rollback(tx)
    else => head
  }
}

spec fn signup_after(
  head: Head<Bool>,
  number: PlanNumber,
  person: Text,
  change: Change,
) -> Head<Bool> {
  match change {
    :write_signup(tx, plan, who, value) if plan == number and who == person =>
      head.after_write(tx, value)
    :merge(tx, from, to, members) if (number == from or number == to) and members.has(person) =>
      head.after_write(tx, number == to)
    :commit(tx) => head.after_commit(tx)
    :roll_back(tx) => head.after_rollback(tx)
    else => head
  }
}

pub spec fn transactions_follow(
  earlier: Transactions,
  later: Transactions,
  change: Change,
) -> Bool {
  every tx: TxId {
    (mode, waits) = (later.mode_of(tx), later.is_waiting(tx))
    match change {
      :begin(_, wanted) if tx == earlier.next_id() => mode == wanted and not waits
      :commit(ended) | :roll_back(ended) if tx == ended => mode is none
      :start_wait(waiter, _) if tx == waiter => mode == earlier.mode_of(tx) and waits
      :end_wait(waiter) if tx == waiter => mode == earlier.mode_of(tx) and not waits
      else => mode == earlier.mode_of(tx) and waits == earlier.is_waiting(tx)
    }
  }
}

pub spec fn locks_follow(earlier: Database, later: Database, change: Change) -> Bool {
  match change {
    :lock(number, holder) => grants_only(earlier, later, number, holder)
    :commit(tx) | :roll_back(tx) => releases_only(earlier, later, tx)
    // A new transaction, a new version, a wait or a cleanup makes no difference to any lock.
    else => has_same_locks(earlier, later)
  }
}

// The holder has its lock on `locked`. Every other lock, on that plan or another, is as it was.
spec fn grants_only(
  earlier: Database,
  later: Database,
  locked: PlanNumber,
  holder: Holder,
) -> Bool {
  every number: PlanNumber, tx: TxId {
    held = earlier.lock_of(number, tx)
    later.lock_of(number, tx)
      == if number == locked and tx == holder.tx {
        some(upgraded(held, holder.strength))
      } else {
        held
      }
  }
}

// On every plan, `ended` has lost its lock, and every other holder's is exactly as it was.
spec fn releases_only(earlier: Database, later: Database, ended: TxId) -> Bool {
  every number: PlanNumber, tx: TxId {
    later.lock_of(number, tx) == if tx == ended { none } else { earlier.lock_of(number, tx) }
  }
}

// For claims only: the ways in which a later database can be like an earlier one.
part of database

// No lock was taken or released, and no row was written.
pub spec fn changes_nothing(earlier: Database, later: Database) -> Bool {
  has_same_locks(earlier, later) and has_same_rows(earlier.plans, later.plans)
}

pub spec fn has_same_locks(earlier: Database, later: Database) -> Bool {
  every number: PlanNumber, tx: TxId { later.lock_of(number, tx) == earlier.lock_of(number, tx) }
}

pub spec fn has_same_rows(earlier: Plans, later: Plans) -> Bool {
  (every number: PlanNumber { plan_head_in(later, number) == plan_head_in(earlier, number) })
    and every number: PlanNumber, person: Text {
      signup_head_in(later, number, person) == signup_head_in(earlier, number, person)
    }
}

pub spec fn has_same_signups(earlier: Database, later: Database) -> Bool {
  every number: PlanNumber, person: Text {
    later.signup_head(number, person) == earlier.signup_head(number, person)
  }
}

// The same transactions are open, each in the same mode. Their locks and waits may differ.
pub spec fn has_same_modes(earlier: Database, later: Database) -> Bool {
  every tx: TxId {
    later.transactions.mode_of(tx) == earlier.transactions.mode_of(tx)
  }
}

// Each open reader sees what it did.
spec fn keeps_snapshots(earlier: Database, later: Database) -> Bool {
  every _, open in earlier.transactions.open {
    if open.mode is :reader(commit) { looks_the_same(earlier.plans, later.plans, :as_of(commit)) }
  }
}

spec fn looks_the_same(earlier: Plans, later: Plans, view: View) -> Bool {
  (every number: PlanNumber {
    later.get(number)?.details(view) == earlier.get(number)?.details(view)
  })
    and every number: PlanNumber, person: Text {
      has_signup_in(later, number, person, view) == has_signup_in(earlier, number, person, view)
    }
}

// Everyone but `actor` has exactly the locks that they had, and still waits if they did.
pub spec fn leaves_others_alone(earlier: Database, later: Database, actor: TxId?) -> Bool {
  (every number: PlanNumber, tx: TxId {
    tx == actor or later.lock_of(number, tx) == earlier.lock_of(number, tx)
  })
    and every tx: TxId {
      tx == actor or later.transactions.is_waiting(tx) == earlier.transactions.is_waiting(tx)
    }
}

// Everyone but `actor` has exactly the locks that they had, or more if their wait has ended.
pub spec fn keeps_other_locks(earlier: Database, later: Database, actor: TxId?) -> Bool {
  every number: PlanNumber, tx: TxId {
    had = earlier.lock_of(number, tx)
    has = later.lock_of(number, tx)
    was_woken = earlier.transactions.is_waiting(tx) and not later.transactions.is_waiting(tx)
    tx == actor or has == had or was_woken and rank(has) > rank(had)
  }
}

pub spec fn rank(lock: Strength?) -> Int {
  match lock {
    none => 0
    some(:key_share) => 1
    some(:no_key_update) => 2
    some(:exclusive) => 3
  }
}

pub spec fn loses_no_lock(earlier: Database, later: Database, tx: TxId) -> Bool {
  every number: PlanNumber {
    rank(later.lock_of(number, tx)) >= rank(earlier.lock_of(number, tx))
  }
}

// Some waiters have gone on, and nothing else has happened to any lock or wait.
pub spec fn only_wakes(earlier: Database, later: Database) -> Bool {
  keeps_other_locks(earlier, later, none) and every tx: TxId {
    if later.transactions.is_waiting(tx) { earlier.transactions.is_waiting(tx) }
  }
}

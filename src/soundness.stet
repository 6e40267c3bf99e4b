// For claims only: why the locks keep every sign-up's plan in existence. An empty database is
// sound, a change that's permitted keeps it so, and the engine makes no other kind.
import ./database { Change, Database, locks_follow, rows_follow }
import ./locks { Strength, conflicts }
import ./plans { PlanNumber }
import ./transactions { TxId }

pub spec fn is_sound(database: Database) -> Bool {
  database.are_drafts_noted()
    and are_holders_compatible(database)
    and are_plan_drafts_locked(database)
    and are_signups_protected(database)
}

spec fn are_holders_compatible(database: Database) -> Bool {
  every number: PlanNumber, tx: TxId {
    if database.lock_of(number, tx) is some(held) { is_free(database, number, tx, held) }
  }
}

// Whether no other holder's lock conflicts with this one.
spec fn is_free(database: Database, number: PlanNumber, tx: TxId, wanted: Strength) -> Bool {
  every other: TxId {
    if other != tx and database.lock_of(number, other) is some(held) { not conflicts(held, wanted) }
  }
}

// A plan's writer has at least an edit lock. While it's coming or going, it's held exclusively.
spec fn are_plan_drafts_locked(database: Database) -> Bool {
  every number: PlanNumber, tx: TxId {
    plan = database.plan_head(number)
    match database.lock_of(number, tx) {
      none => plan.writer() != tx
      some(:key_share) => plan.writer() != tx and plan.committed is not none
      some(:no_key_update) => plan.committed is not none and plan.seen_by(tx) is not none
      some(:exclusive) => true
    }
  }
}

// A sign-up's writer holds its plan, and whoever sees a sign-up sees its plan.
spec fn are_signups_protected(database: Database) -> Bool {
  every number: PlanNumber, person: Text, tx: TxId {
    signup = database.signup_head(number, person)
    (signup.writer() != tx or database.lock_of(number, tx) is not none)
      and (not signup.seen_by(tx) or database.plan_head(number).seen_by(tx) is not none)
  }
}

pub spec fn permits(database: Database, change: Change) -> Bool {
  is_harmless(database, change) and has_lock_for(database, change)
}

// What a change asks of the rows and of the other holders.
pub spec fn is_harmless(database: Database, change: Change) -> Bool {
  match change {
    :lock(number, holder) => is_free(database, number, holder.tx, holder.strength)
      and (holder.strength == :exclusive
        or database.plan_head(number).seen_by(holder.tx) is not none)
    :write_plan(tx, number, description) => description is not none
      or every person: Text { not database.signup_head(number, person).seen_by(tx) }
    :write_signup(tx, number, person, _) => database.plan_head(number).seen_by(tx) is not none
      and (database.signup_head(number, person).writer() else tx) == tx
    :begin(_, _) | :start_wait(_, _) | :end_wait(_) | :commit(_) | :roll_back(_) | :clean_up => true
  }
}

// What a write asks of its own transaction's lock.
pub spec fn has_lock_for(database: Database, change: Change) -> Bool {
  if change is :write_plan(tx, number, _) | :write_signup(tx, number, _, _) {
    database.lock_of(number, tx) is some(held) and is_enough(held, change)
  } else {
    true
  }
}

spec fn is_enough(held: Strength, write: Change) -> Bool {
  match write {
    :write_plan(_, _, none) => held == :exclusive
    :write_plan(_, _, some(_)) => held != :key_share
    else => true
  }
}

pub proof fn stays_sound(earlier: Database, later: Database, change: Change) {
  require is_sound(earlier) and permits(earlier, change)
  require later.are_drafts_noted()
  require locks_follow(earlier, later, change) and rows_follow(earlier.plans, later.plans, change)
  claim are_holders_compatible(later)
  claim are_plan_drafts_locked(later)
  claim are_signups_protected(later)
}

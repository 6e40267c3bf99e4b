// For claims only: why the locks keep every sign-up's plan in existence. An empty database is
// sound, a change that's permitted keeps it so, and the engine makes no other kind.
import ./database { Change, Database, locks_follow, rows_follow }
import ./groups { Holder }
import ./locks { Strength, conflicts }
import ./plans { PlanNumber }
import ./transactions { TxId }

pub spec fn is_sound(database: Database) -> Bool {
  database.are_drafts_noted()
    and are_holders_compatible(database)
    and are_plan_drafts_locked(database)
    and are_signups_protected(database)
}

// What holds between statements. A single action commits as soon as it has taken its locks.
pub spec fn is_settled(database: Database) -> Bool {
  is_sound(database) and every number: PlanNumber, tx: TxId {
    if database.transactions.mode_of(tx) is some(:single) { database.lock_of(number, tx) is none }
  }
}

spec fn are_holders_compatible(database: Database) -> Bool {
  every number: PlanNumber, tx: TxId {
    if database.lock_of(number, tx) is some(held) { is_free(database, number, tx, held) }
  }
}

// Whether no other holder's lock conflicts with this one.
spec fn is_free(database: Database, number: PlanNumber, tx: TxId, wanted: Strength) -> Bool {
  every other: TxId {
    if other != tx and database.lock_of(number, other) is some(held) { not conflicts(held, wanted) }
  }
}

// A plan's writer has at least an edit lock. While it's coming or going, it's held exclusively.
spec fn are_plan_drafts_locked(database: Database) -> Bool {
  every number: PlanNumber, tx: TxId {
    plan = database.plan_head(number)
    match database.lock_of(number, tx) {
      none => plan.writer() != tx
      some(:key_share) => plan.writer() != tx and plan.committed is not none
      some(:no_key_update) => plan.committed is not none and plan.seen_by(tx) is not none
      some(:exclusive) => true
    }
  }
}

// A sign-up's writer holds its plan, and whoever sees a sign-up sees its plan.
spec fn are_signups_protected(database: Database) -> Bool {
  every number: PlanNumber, person: Text, tx: TxId {
    signup = database.signup_head(number, person)
    (signup.writer() != tx or database.lock_of(number, tx) is not none)
      and (not signup.seen_by(tx) or database.plan_head(number).seen_by(tx) is not none)
  }
}

pub spec fn permits(database: Database, change: Change) -> Bool {
  is_harmless(database, change) and has_lock_for(database, change)
}

// What a change asks of the rows and of the other holders.
pub spec fn is_harmless(database: Database, change: Change) -> Bool {
  match change {
    :lock(number, holder) => is_free(database, number, holder.tx, holder.strength)
      and (holder.strength == :exclusive
        or database.plan_head(number).seen_by(holder.tx) is not none)
    :write_plan(tx, number, details) => details is not none
      or every person: Text { not database.signup_head(number, person).seen_by(tx) }
    :write_signup(tx, number, person, _) => database.plan_head(number).seen_by(tx) is not none
      and (database.signup_head(number, person).writer() else tx) == tx
    :merge(tx, from, to, members) => from != to
      and database.plan_head(to).seen_by(tx) is not none
      and every person: Text {
        members.has(person) == database.signup_head(from, person).seen_by(tx)
          and (not members.has(person) or (database.signup_head(to, person).writer() else tx) == tx)
      }
    :begin(_, _) | :start_wait(_, _) | :end_wait(_) | :commit(_) | :roll_back(_) | :clean_up => true
  }
}

// What a write asks of its own transaction's lock.
pub spec fn has_lock_for(database: Database, change: Change) -> Bool {
  match change {
    :write_plan(tx, number, _) | :write_signup(tx, number, _, _) =>
      database.lock_of(number, tx) is some(held) and is_enough(held, change)
    :merge(tx, from, to, _) =>
      database.lock_of(from, tx) == :exclusive and database.lock_of(to, tx) is not none
    else => true
  }
}

spec fn is_enough(held: Strength, write: Change) -> Bool {
  match write {
    :write_plan(_, _, none) => held == :exclusive
    :write_plan(_, _, some(_)) => held != :key_share
    else => true
  }
}

pub proof fn stays_sound(earlier: Database, later: Database, change: Change) {
  require is_sound(earlier) and permits(earlier, change)
  require later.are_drafts_noted()
  require locks_follow(earlier, later, change) and rows_follow(earlier.plans, later.plans, change)
  claim are_holders_compatible(later)
  claim are_plan_drafts_locked(later)
  claim are_signups_protected(later)
}

// Whether these are one transaction's locks and writes, in pairs that are each about another plan.
// So each write has its lock, and no pair can spoil what was checked for a later one.
spec fn are_paired(tx: TxId, changes: [Change]) -> Bool {
  (changes.size == 2 or changes.size == 4)
    and is_pair(tx, changes[0], changes[1])
    and (changes.size == 2
      or is_pair(tx, changes[2], changes[3]) and plan_of(changes[0]) != plan_of(changes[2]))
}

spec fn is_pair(tx: TxId, first: Change, second: Change) -> Bool {
  first is :lock(locked, holder)
    and second is :write_plan(writer, number, _) | :write_signup(writer, number, _, _)
    and holder.tx == tx
    and writer == tx
    and number == locked
    and is_enough(holder.strength, second)
}

// Whether these are the two locks that a merge needs, and then the merge.
spec fn is_merger(tx: TxId, changes: [Change]) -> Bool {
  changes.size == 3
    and changes[2] is :merge(writer, from, to, _)
    and writer == tx
    and from != to
    and changes[0] == Change.lock(from, Holder { tx, strength: :exclusive })
    and changes[1] == Change.lock(to, Holder { tx, strength: :key_share })
}

pub spec fn are_in_order(tx: TxId, changes: [Change]) -> Bool {
  are_paired(tx, changes) or is_merger(tx, changes)
}

spec fn plan_of(change: Change) -> PlanNumber? {
  if change is :lock(number, _) { number } else { none }
}

// Whether a transaction can make these changes one after another, and each will be permitted.
pub spec fn permits_all(database: Database, tx: TxId, changes: [Change]) -> Bool {
  are_in_order(tx, changes) and permits_rest(database, changes, 0)
}

// The same, once the changes before `at` have been made.
pub spec fn permits_rest(database: Database, changes: [Change], at: Int) -> Bool {
  (changes.get(at) is none or has_lock_for(database, changes[at]))
    and every later, change in changes { later < at or is_harmless(database, change) }
    and if changes.get(at - 1) is some(:lock(number, holder)) and holder.strength == :exclusive {
      database.lock_of(number, holder.tx) == :exclusive
    }
}

pub proof fn rest_stays_permitted(
  earlier: Database,
  later: Database,
  tx: TxId,
  changes: [Change],
  at: Size,
) {
  require are_in_order(tx, changes) and at < changes.size and permits_rest(earlier, changes, at)
  require locks_follow(earlier, later, changes[at])
  require rows_follow(earlier.plans, later.plans, changes[at])
  claim permits_rest(later, changes, at + 1)
}

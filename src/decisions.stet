// Decides whether an action waits, is refused or goes ahead. An action takes all of its locks at
// once or none of them, and only a lock that's held can block it, never another that's waited for.
// So an edit can't get stuck behind a delete that is itself waiting for sign-ups.
import ./actions { Action, Refusal }
import ./database { Change, Database }
import ./groups { Holder }
import ./locks { Strength }
import ./plans { Details, PlanNumber }
import ./purge_rules { is_purgeable }
import ./rules
import ./soundness { is_sound, permits_all }
import ./transactions { TxId }

pub type Obstacle =
  | lock(Strength)
  | signup(person: Text)  // The blocker has a draft of this very sign-up.

pub data Blocker { tx: TxId, number: PlanNumber, obstacle: Obstacle }

pub type Decision = wait(List<Blocker>) | refuse(Refusal) | proceed(List<Change>)

pub fn decide(database: Database, tx: TxId, action: Action) -> Decision {
  // An action waits just when someone blocks it. Otherwise it goes ahead just when it can.
  claim (result is :wait(_)) == rules.is_blocked(database, tx, action)
  claim if result is :refuse(refusal) {
    not rules.can_go_ahead(database, tx, action) and rules.is_true(database, tx, refusal)
  }

  claim if result is :proceed(changes) {
    rules.can_go_ahead(database, tx, action) and rules.carries_out(database, tx, action, changes)
  }

  claim if is_sound(database) and result is :proceed(changes) { permits_all(database, tx, changes) }

  // The claims above are only as good as src/rules.stet. While that's right, the rest follow from
  // them. But these state the promises that matter most straight from the locks and the rows,
  // without its `blocks`, `is_valid` or `carries_out`. So they'd catch a slip that it shared with
  // this code.

  // An edit of a plan that exists goes ahead, however many sign-ups hold the plan.
  claim if action is :describe(number, _) and only_sharers_besides(database, number, tx) {
    if database.details(number, :own(tx)) is none or rules.meant_another(database, tx, number) {
      result is :refuse(_)
    } else {
      result is :proceed(_)
    }
  }

  // Nor do sign-ups hold up a close or a reopen.
  claim if action is :close(number) | :reopen(number)
      and only_sharers_besides(database, number, tx) {
    result is not :wait(_)
  }

  // A delete or a renumber waits for every other holder, and never strands a sign-up that it sees.
  claim if removed_plan(action) is some(number) {
    every other: TxId {
      if other != tx and database.lock_of(number, other) is not none { result is :wait(_) }
    }
  }

  claim if removed_plan(action) is some(number) and result is :proceed(_) {
    database.count_signups(number, :own(tx)) == 0
  }

  // With no other holders, a plan that exists and has no sign-ups can always be deleted.
  claim if action is :delete(number)
      and every other: TxId { other == tx or database.lock_of(number, other) is none } {
    (result is :proceed(_))
      == (database.details(number, :own(tx)) is not none
        and not rules.meant_another(database, tx, number)
        and database.count_signups(number, :own(tx)) == 0)
  }

  // A sign-up goes ahead only for a plan that's open and isn't being removed, and then locks it.
  claim if action is :sign_up(person, number) and result is :proceed(changes) {
    database.details(number, :own(tx))?.is_closed == false
      and changes.size == 2
      and changes[0] == Change.lock(number, Holder { tx, strength: :key_share })
      and changes[1] == Change.write_signup(tx, number, person, true)
      and every other: TxId { other == tx or database.lock_of(number, other) != :exclusive }
  }

  // A merge waits for every other holder of its plan, and puts nobody on a closed one.
  claim if action is :merge(from, to) and result is :proceed(_) {
    database.details(to, :own(tx))?.is_closed == false
      and every other: TxId { other == tx or database.lock_of(from, other) is none }
  }

  found = blockers(database, tx, action)
  prove if found.first() is some(first) {
    first.tx != tx and rules.blocks(database, first.tx, tx, action)
  }

  if not found.is_empty() { return :wait(found) }
  :proceed(changes_for(database, tx, action) catch refusal { return :refuse(refusal) })
}

spec fn only_sharers_besides(database: Database, number: PlanNumber, tx: TxId) -> Bool {
  every other: TxId {
    other == tx or database.lock_of(number, other) is none | some(:key_share)
  }
}

spec fn removed_plan(action: Action) -> PlanNumber? {
  if action is :delete(number) | :renumber(number, _) { number } else { none }
}

pub fn blockers(database: Database, tx: TxId, action: Action) -> List<Blocker> {
  // The list names only those who are in the way, and is empty only if nobody is.
  claim if result.is_empty() { not rules.is_blocked(database, tx, action) }
  claim every blocker in result {
    blocker.tx != tx and rules.blocks(database, blocker.tx, tx, action)
  }

  claim every other: TxId {
    if is_sound(database) and other != tx and rules.blocks(database, other, tx, action) {
      result.any(blocker => blocker.tx == other)
    }
  }

  match action {
    // Key-share is enough to learn whether a number is taken, so a create doesn't wait for sign-ups
    // only to be refused. If the number is free and nobody is changing that, it has no holders.
    :create(number, _) => lock_blockers(database, tx, number, :key_share)
    :describe(number, _) | :close(number) | :reopen(number) =>
      lock_blockers(database, tx, number, :no_key_update)
    :delete(number) => lock_blockers(database, tx, number, :exclusive)
    :renumber(from, to) => move_blockers(database, tx, from, to)
    :sign_up(person, number) | :cancel(person, number) => {
      on_plan = lock_blockers(database, tx, number, :key_share)
      if on_plan.is_empty() { signup_blockers(database, tx, number, person) } else { on_plan }
    }
    :merge(from, to) => {
      on_plans = move_blockers(database, tx, from, to)
      if on_plans.is_empty() { member_blockers(database, tx, from, to) } else { on_plans }
    }
  }
}

// The locks that hold up a renumber or a merge.
pub fn move_blockers(
  database: Database,
  tx: TxId,
  from: PlanNumber,
  to: PlanNumber,
) -> List<Blocker> {
  claim every blocker in result {
    blocker.tx != tx and rules.locks_out(database, blocker.tx, from, to)
  }

  claim every other: TxId {
    if other != tx and rules.locks_out(database, other, from, to) {
      result.any(blocker => blocker.tx == other)
    }
  }

  on_old = lock_blockers(database, tx, from, :exclusive)
  if from == to { on_old } else { on_old + lock_blockers(database, tx, to, :key_share) }
}

fn member_blockers(
  database: Database,
  tx: TxId,
  from: PlanNumber,
  to: PlanNumber,
) -> List<Blocker> {
  claim every blocker in result {
    blocker.tx != tx and rules.changes_member(database, blocker.tx, tx, from, to)
  }

  claim every other: TxId {
    if other != tx and rules.changes_member(database, other, tx, from, to) {
      result.any(blocker => blocker.tx == other)
    }
  }

  database.members(from, :own(tx)).flat_map(person => signup_blockers(database, tx, to, person))
}

fn lock_blockers(
  database: Database,
  tx: TxId,
  number: PlanNumber,
  strength: Strength,
) -> List<Blocker> {
  // The list has just the other holders whose locks conflict, each with its true strength.
  claim every blocker in result {
    blocker.tx != tx
      and blocker.number == number
      and blocker.obstacle is :lock(held)
      and database.lock_of(number, blocker.tx) == held
      and locks.conflicts(held, strength)
  }

  claim every other: TxId {
    if other != tx
        and database.lock_of(number, other) is some(held)
        and locks.conflicts(held, strength) {
      result.any(blocker => blocker.tx == other)
    }
  }

  database.groups.blockers(database.stamp(number), Holder { tx, strength }, database.transactions)
    .map((other, held) => Blocker { tx: other, number, obstacle: :lock(held) })
}

fn signup_blockers(database: Database, tx: TxId, number: PlanNumber, person: Str) -> List<Blocker> {
  writer = database.signup_writer(number, person) else return []
  if writer == tx { [] } else { [Blocker { tx: writer, number, obstacle: :signup(person) }] }
}

// The plans that a purge deletes, lowest number first. It can't wait, so it leaves any that's held:
// the holder may yet commit a sign-up for it, or reopen it.
pub fn plans_to_purge(database: Database) -> List<PlanNumber> {
  claim every number: PlanNumber { result.has(number) == is_purgeable(database, number) }

  database.plans.keys().filter(number => can_purge(database, number)).sorted()
}

fn can_purge(database: Database, number: PlanNumber) -> Bool {
  claim result == is_purgeable(database, number)

  database.details(number, :latest)?.is_closed == true
    and database.count_signups(number, :latest) == 0
    and database.holders(number).is_empty()
}

// Fails with a Refusal. Nobody blocks the action by now, so what it sees can't change under it.
fn changes_for(database: Database, tx: TxId, action: Action) -> List<Change> {
  match action {
    :create(number, description) => creation(database, tx, number, Details { description })
    :describe(number, description) => {
      details = Details { ..details_of(database, tx, number), description }
      [lock(tx, number, :no_key_update), :write_plan(tx, number, details)]
    }
    :delete(number) => removal(database, tx, number)
    :renumber(from, to) => {
      removal(database, tx, from) + creation(database, tx, to, details_of(database, tx, from))
    }
    :sign_up(person, number) => signup_change(database, tx, number, person, true)
    :cancel(person, number) => signup_change(database, tx, number, person, false)
    :close(number) => closing_change(database, tx, number, true)
    :reopen(number) => closing_change(database, tx, number, false)
    :merge(from, to) => merger(database, tx, from, to)
  }
}

fn merger(database: Database, tx: TxId, from: PlanNumber, to: PlanNumber) -> List<Change> {
  _ = details_of(database, tx, from)
  target = details_of(database, tx, to)
  if from == to { fail Refusal.merge_into_itself }
  if target.is_closed { fail Refusal.closed(to) }
  members = database.members(from, :own(tx))
  [lock(tx, from, :exclusive), lock(tx, to, :key_share), :merge(tx, from, to, members)]
}

fn closing_change(
  database: Database,
  tx: TxId,
  number: PlanNumber,
  is_closed: Bool,
) -> List<Change> {
  details = details_of(database, tx, number)
  if is_closed and details.is_closed { fail Refusal.already_closed(number) }
  if not is_closed and not details.is_closed { fail Refusal.not_closed(number) }
  [lock(tx, number, :no_key_update), :write_plan(tx, number, Details { ..details, is_closed })]
}

fn creation(database: Database, tx: TxId, number: PlanNumber, details: Details) -> List<Change> {
  if database.details(number, :own(tx)) is not none { fail Refusal.number_taken(number) }
  [lock(tx, number, :exclusive), :write_plan(tx, number, details)]
}

fn removal(database: Database, tx: TxId, number: PlanNumber) -> List<Change> {
  _ = details_of(database, tx, number)
  count = database.count_signups(number, :own(tx))
  if count > 0 { fail Refusal.has_signups(number, count) }
  [lock(tx, number, :exclusive), :write_plan(tx, number, none)]
}

// A cancel holds the plan too, so that a delete waits to learn whether the sign-up is really gone.
fn signup_change(
  database: Database,
  tx: TxId,
  number: PlanNumber,
  person: Str,
  is_signing_up: Bool,
) -> List<Change> {
  details = details_of(database, tx, number)
  if is_signing_up and details.is_closed { fail Refusal.closed(number) }
  is_signed_up = database.plans[number].has_signup(person, :own(tx))
  if is_signing_up and is_signed_up { fail Refusal.already_signed_up(person, number) }
  if not is_signing_up and not is_signed_up { fail Refusal.not_signed_up(person, number) }
  [lock(tx, number, :key_share), :write_signup(tx, number, person, is_signing_up)]
}

fn details_of(database: Database, tx: TxId, number: PlanNumber) -> read Details {
  details = database.details(number, :own(tx)) else fail Refusal.no_plan(number)
  if database.is_replaced(number, tx) { fail Refusal.replaced(number) }
  details
}

fn lock(tx: TxId, number: PlanNumber, strength: Strength) -> Change {
  :lock(number, Holder { tx, strength })
}

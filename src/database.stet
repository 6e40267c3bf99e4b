// The whole state of a database, and the small changes that are the only way to alter it.
part comparisons, database_terms

import bytes { Bytes }
import ./actions { Action }
import ./groups { Groups, Holder, Stamp }
import ./heads { Head }
import ./locks { Strength, upgraded }
import ./plans { Details, Plan, PlanId, PlanNumber }
import ./rows { CommitNumber, View }
import ./rules
import ./soundness { is_settled, is_sound }
import ./transactions { Mode, Transaction, Transactions, TxId }

const min_changes_between_cleanups = 10_000

pub type Plans = Map<PlanNumber, Plan>

pub type Database {
  pub readonly plans: Plans,
  pub readonly groups: Groups,
  pub readonly transactions: Transactions,
  pub readonly last_commit: CommitNumber,
  changes_since_cleanup: Int = 0,
  size_after_cleanup: Int = 0,
}
  // A stamp refers to a group that's stored, so storing another can't change what it means.
  claim every _, plan in @plans { @groups.has(plan.stamp()) }
  // A group lists only transactions that have begun, so a new one starts with no locks.
  claim @groups.lists_only_begun(@transactions)

// A change has been decided already, so applying one never waits and is never refused.
pub type Change =
  | begin(name: Text, mode: Mode)
  | lock(number: PlanNumber, holder: Holder)
  | write_plan(tx: TxId, number: PlanNumber, details: Details?)
  | write_signup(tx: TxId, number: PlanNumber, person: Text, is_signed_up: Bool)
  | merge(tx: TxId, from: PlanNumber, to: PlanNumber, members: List<Text>)
  | start_wait(tx: TxId, action: Action)
  | end_wait(TxId)
  | commit(TxId)
  | roll_back(TxId)
  | clean_up

pub Database is Bytes { is_saved = true }
pub Change is Bytes { is_saved = true }

pub fn Database.new() -> Database {
  claim is_settled(result)

  Database { plans: Map(), groups: Groups(), transactions: Transactions(), last_commit: 0 }
}

// What a transaction reads, or with none, what a statement outside any transaction does.
pub fn Database.view(self, tx: TxId?) -> View {
  id = tx else return :latest
  if @transactions.get(id).mode is :reader(commit) { :as_of(commit) } else { :own(id) }
}

pub fn Database.details(self, number: PlanNumber, view: View) -> read Details? {
  (try @plans.get(number)).details(view)
}

fn Database.plan_id(self, number: PlanNumber) -> PlanId? {
  PlanId { number, created: (try @plans.get(number)).created }
}

// Whether this transaction is waiting, and the plan that it meant by this number has given way.
pub fn Database.is_replaced(self, number: PlanNumber, tx: TxId) -> Bool {
  wait = @transactions.open.get(tx)?.wait else return false
  wait.meant.any(id => id.number == number and id != @plan_id(number))
}

pub fn Database.is_member(self, number: PlanNumber, person: Str, view: View) -> Bool {
  @plans.get(number) is some(plan) and plan.has_signup(person, view)
}

// Returns the transaction that has an unfinished change to this sign-up.
pub fn Database.signup_writer(self, number: PlanNumber, person: Str) -> TxId? {
  (try @plans.get(number)).signups.get(person)?.writer()
}

pub fn Database.count_signups(self, number: PlanNumber, view: View) -> Int {
  if @plans.get(number) is some(plan) { plan.count_signups(view) } else { 0 }
}

pub fn Database.members(self, number: PlanNumber, view: View) -> List<Text> {
  claim every person: Text { result.has(person) == @has_signup(number, person, view) }

  if @plans.get(number) is some(plan) { plan.members(view) } else { [] }
}

pub fn Database.stamp(self, number: PlanNumber) -> Stamp { stamp_in(@plans, number) }

pub spec fn Database.lock_of(self, number: PlanNumber, tx: TxId) -> Strength? {
  @groups.lock_of(@stamp(number), tx, @transactions)
}

pub fn Database.holders(self, number: PlanNumber) -> Map<TxId, Strength> {
  claim every tx: TxId { result.get(tx) == @lock_of(number, tx) }

  @groups.holders(@stamp(number), @transactions)
}

pub fn Database.strong_holder(self, number: PlanNumber) -> Holder? {
  @groups.strong_holder(@stamp(number), @transactions)
}

pub fn Database.count_versions(self) -> Int {
  var count = 0
  for _, plan in @plans { count += plan.count_versions() }
  count
}

// A cleanup visits the whole database, so this spaces them out as it grows.
pub fn Database.is_cleanup_due(self) -> Bool {
  @changes_since_cleanup >= max(@size_after_cleanup, min_changes_between_cleanups)
}

pub fn Database.apply(edit self, change: Change) {
  claim locks_follow(old self, self, change)
  claim transactions_follow(old @transactions, @transactions, change)
  claim if (old self).are_drafts_noted() { @are_drafts_noted() }
  claim if (old self).are_drafts_noted() { rows_follow(old @plans, @plans, change) }
  claim if change is :clean_up { keeps_snapshots(old self, self) }
  claim before plans.stop_for_orphan() { not is_sound(old self) }

  @changes_since_cleanup += 1
  match change {
    :begin(name, mode) => @begin(Transaction { name, mode })
    :lock(number, holder) => @lock(number, holder)
    :write_plan(tx, number, details) => @write_plan(tx, number, details)
    :write_signup(tx, number, person, is_signed_up) =>
      @write_signup(tx, number, person, is_signed_up)
    :merge(tx, from, to, members) => @merge(tx, from, to, members)
    :start_wait(tx, action) => @start_wait(tx, action)
    :end_wait(tx) => @transactions.end_wait(tx)
    :commit(tx) => @commit(tx)
    :roll_back(tx) => @roll_back(tx)
    :clean_up => @clean_up()
  }
}

fn Database.begin(edit self, take transaction: Transaction) {
  claim has_same_locks(old self, self)

  spec id = @transactions.next_id()
  prove every number: PlanNumber {
    groups.recorded(@groups.stored, @stamp(number), id) is none
  } by {
    groups.unlisted_has_no_lock(@groups.stored, @stamp(number), id)
  }

  @transactions.begin(transaction)
}

fn Database.lock(edit self, number: PlanNumber, holder: Holder) {
  require @transactions.is_open(holder.tx)
  claim grants_only(old self, self, number, holder)
  claim has_same_rows(old @plans, @plans)

  // allow(slow-guard): Only an exclusive lock walks the group, and deciding on it did so too.
  stamp = @groups.join(@stamp(number), holder, @transactions)
  @plans.get_or_insert(number, Plan()).restamp(stamp)
  prove every other: PlanNumber, tx: TxId {
    @groups.lock_of((old self).stamp(other), tx, @transactions) == (old self).lock_of(other, tx)
  } by {
    groups.growth_keeps_groups(old @groups.stored, @groups.stored, (old self).stamp(other), tx)
  }
}

fn Database.write_plan(edit self, tx: TxId, number: PlanNumber, details: Details?) {
  @plans[number].write(tx, details)
  @transactions.note_draft(tx, number, none)
}

fn Database.write_signup(edit self, tx: TxId, number: PlanNumber, person: Str, is_signed_up: Bool) {
  spec change = Change.write_signup(tx, number, person, is_signed_up)
  claim every other: PlanNumber { @stamp(other) == (old self).stamp(other) }
  claim transactions_follow(old @transactions, @transactions, change)
  claim if (old self).are_drafts_noted() { @are_drafts_noted() }
  claim rows_follow(old @plans, @plans, change)

  @plans[number].write_signup(tx, person, is_signed_up)
  @transactions.note_draft(tx, number, person)
}

// A duplicate gets a draft too, so that nobody can cancel the one sign-up that they'll have left.
fn Database.merge(edit self, tx: TxId, from: PlanNumber, to: PlanNumber, members: List<Text>) {
  spec change = Change.merge(tx, from, to, members)
  claim has_same_locks(old self, self)
  claim transactions_follow(old @transactions, @transactions, change)
  claim if (old self).are_drafts_noted() { @are_drafts_noted() }
  claim rows_follow(old @plans, @plans, change)

  @write_plan(tx, from, none)
  @transactions.note_draft(tx, to, none)  // It holds the target, even if it moves nobody.
  for at, person in members {
    invariant every number: PlanNumber { @stamp(number) == (old self).stamp(number) }
    invariant transactions_follow(old @transactions, @transactions, change)
    invariant if (old self).are_drafts_noted() { @are_drafts_noted() }
    invariant every number: PlanNumber {
      @plan_head(number) == plan_after((old self).plan_head(number), number, change)
    }

    invariant every number: PlanNumber, other: Text {
      head = (old self).signup_head(number, other)
      @signup_head(number, other)
        == if members[..at].has(other) { signup_after(head, number, other, change) } else { head }
    }

    @write_signup(tx, from, person, false)
    @write_signup(tx, to, person, true)
  }

  @changes_since_cleanup += 2 * members.size
}

fn Database.start_wait(edit self, tx: TxId, action: Action) {
  // The wait notes just those of the action's plans that its transaction sees.
  claim @transactions.open.get(tx)?.wait is some(wait) and every id: PlanId {
    wait.meant.has(id)
      == (rules.works_on(action, id.number)
        and @has_plan(id.number, :own(tx))
        and @created(id.number) == id.created)
  }

  meant = actions.plans_meant(action)
    .filter(number => @details(number, :own(tx)) is not none)
    .filter_map(number => @plan_id(number))

  @transactions.start_wait(tx, action, meant)
}

fn Database.commit(edit self, tx: TxId) {
  claim releases_only(old self, self, tx)
  claim if (old self).are_drafts_noted() { rows_follow(old @plans, @plans, :commit(tx)) }
  claim @last_commit == old @last_commit + 1
  claim every number: PlanNumber { @created(number) == created_after(old self, number, tx) }
  claim before plans.stop_for_orphan() { not is_sound(old self) }

  @last_commit += 1
  ended = @transactions.end(tx)
  for number, people in ended.written {
    invariant if (old self).are_drafts_noted() {
      every other: PlanNumber {
        head = (old self).plan_head(other)
        @plan_head(other) == if _rest.has(other) { head } else { head.after_commit(tx) }
      }
    }

    invariant if (old self).are_drafts_noted() {
      every other: PlanNumber, person: Text {
        head = (old self).signup_head(other, person)
        @signup_head(other, person) == if _rest.has(other) { head } else { head.after_commit(tx) }
      }
    }

    invariant every other: PlanNumber {
      @created(other)
        == if _rest.has(other) {
          (old self).created(other)
        } else {
          created_after(old self, other, tx)
        }
    }

    invariant every other: PlanNumber {
      if _rest.has(other) { @stamp(other) == (old self).stamp(other) }
    }

    // An exclusive lock is taken only to bring a plan or to remove one. So any plan that's here
    // after this commit is a new one, even if it looks like the last.
    edit plan = @plans[number]
    if @groups.records_exclusive(plan.stamp(), tx) { plan.created = @last_commit }
    plan.commit(tx, people, @last_commit)
  }
}

fn Database.roll_back(edit self, tx: TxId) {
  claim releases_only(old self, self, tx)
  claim if (old self).are_drafts_noted() { rows_follow(old @plans, @plans, :roll_back(tx)) }

  ended = @transactions.end(tx)
  for number, people in ended.written {
    invariant if (old self).are_drafts_noted() {
      every other: PlanNumber {
        head = (old self).plan_head(other)
        @plan_head(other) == if _rest.has(other) { head } else { head.after_rollback(tx) }
      }
    }

    invariant if (old self).are_drafts_noted() {
      every other: PlanNumber, person: Text {
        head = (old self).signup_head(other, person)
        @signup_head(other, person) == if _rest.has(other) { head } else { head.after_rollback(tx) }
      }
    }

    @plans[number].roll_back(tx, people)
  }
}

// Drops the versions that nobody can read, and moves the open holders to a fresh store of groups.
fn Database.clean_up(edit self) {
  claim has_same_locks(old self, self)
  claim has_same_rows(old @plans, @plans)
  claim keeps_snapshots(old self, self)

  @rebuild_groups()
  @prune(@transactions.oldest_snapshot() else @last_commit)
  @changes_since_cleanup = 0
  @size_after_cleanup = @count_versions() + @groups.stored.size + @transactions.open.size
}

fn Database.rebuild_groups(edit self) {
  claim has_same_locks(old self, self)
  claim has_same_rows(old @plans, @plans)
  claim every commit: CommitNumber { looks_the_same(old @plans, @plans, :as_of(commit)) }

  @groups = regroup(edit @plans, @groups, @transactions)
}

// Returns a store with just the plans' open holders, and stamps each plan with its group there.
fn regroup(edit all: Plans, stale: Groups, open: Transactions) -> Groups {
  claim has_same_rows(old all, all)
  claim every commit: CommitNumber { looks_the_same(old all, all, :as_of(commit)) }
  claim result.lists_only_begun(open)
  claim every number: PlanNumber { result.has(stamp_in(all, number)) }
  claim every number: PlanNumber, tx: TxId {
    result.lock_of(stamp_in(all, number), tx, open)
      == stale.lock_of(stamp_in(old all, number), tx, open)
  }

  var fresh = Groups()
  numbers = all.keys()
  for at, number in numbers {
    invariant has_same_rows(old all, all)
    invariant every commit: CommitNumber { looks_the_same(old all, all, :as_of(commit)) }
    invariant fresh.lists_only_begun(open)
    invariant every other: PlanNumber {
      if numbers[..at].has(other) {
        fresh.has(stamp_in(all, other))
      } else {
        stamp_in(all, other) == stamp_in(old all, other)
      }
    }

    invariant every other: PlanNumber, tx: TxId {
      if numbers[..at].has(other) {
        fresh.lock_of(stamp_in(all, other), tx, open)
          == stale.lock_of(stamp_in(old all, other), tx, open)
      }
    }

    spec earlier = fresh
    stamp = fresh.adopt(stale, all[number].stamp(), open)
    prove every other: PlanNumber, tx: TxId {
      if numbers[..at].has(other) {
        fresh.lock_of(stamp_in(all, other), tx, open)
          == earlier.lock_of(stamp_in(all, other), tx, open)
      }
    } by {
      groups.growth_keeps_groups(earlier.stored, fresh.stored, stamp_in(all, other), tx)
    }

    all[number].restamp(stamp)
  }

  fresh
}

fn stamp_in(all: Plans, number: PlanNumber) -> Stamp { (try all.get(number)).stamp() }

fn Database.prune(edit self, horizon: CommitNumber) {
  claim every number: PlanNumber { @stamp(number) == (old self).stamp(number) }
  claim has_same_rows(old @plans, @plans)
  claim every commit: CommitNumber {
    if commit >= horizon { looks_the_same(old @plans, @plans, :as_of(commit)) }
  }

  for number in @plans.keys() {
    invariant every commit: CommitNumber {
      if commit >= horizon { looks_the_same(old @plans, @plans, :as_of(commit)) }
    }

    invariant has_same_rows(old @plans, @plans)
    invariant every other: PlanNumber { @stamp(other) == (old self).stamp(other) }

    @plans[number].prune(horizon)
    if @plans[number].is_vacant() { @plans.swap_remove(number) }
  }
}

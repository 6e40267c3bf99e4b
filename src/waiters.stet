// The waiting transactions, and whose turn is next. Each is in one of two indexes, for plain waits
// or for merges, which follow the database's changes. None of this is saved.
import sorted { SortedMap }
import ./actions { Action }
import ./database { Change, Database }
import ./merges { Merges }
import ./needs { can_block }
import ./plain_waits { PlainWaits }
import ./plans { PlanNumber }
import ./transactions { TxId }

pub type Waiters {
  plain: PlainWaits = PlainWaits(),
  pub readonly merges: Merges = Merges(),
  ready: SortedMap<Int, TxId> = SortedMap(),  // Those to look at again, by their tickets.
}

pub fn Waiters.new(database: Database) -> Waiters {
  var waiters = Waiters {}
  for tx, transaction in database.transactions.open {
    if transaction.wait is some(wait) { waiters.add(database, tx, wait.action) }
  }

  waiters
}

// Returns the others who are waiting for this transaction and could be part of a circle, the oldest
// first.
pub fn Waiters.blocked_by(self, tx: TxId) -> List<TxId> {
  var found = @plain.holders_behind(tx) + @merges.holders_behind(tx)
  found.sort_by_int(other => Int(other))
  found.dedup()
  found
}

// Keeps up with a change that's about to be applied to the database.
pub fn Waiters.follow(edit self, database: Database, change: Change) {
  match change {
    :start_wait(tx, action) => {
      @add(database, tx, action)
      @merges.note_wait(tx)
      if @may_link_cleared_merge(tx) { @merges.forget_cleared() }
    }
    :end_wait(tx) => @remove(database, tx)
    :lock(number, holder) => if can_block(database, holder.tx) {
      @plain.note_lock(number, holder)
      @merges.note_lock(number, holder)
    }
    :write_signup(tx, number, person, _) => @note_draft(tx, number, person)
    :merge(tx, from, to, members) => for person in members {
      for number in [from, to] { @note_draft(tx, number, person) }
    }
    :commit(tx) | :roll_back(tx) => {
      @remove(database, tx)
      for waiter in @plain.release(database, tx) { @make_ready(database, waiter) }
      if change is :commit(_) { @merges.note_commit(database, tx) }
      for merge in @merges.release(database, tx) { @make_ready(database, merge) }
    }
    :begin(_, _) | :write_plan(_, _, _) | :clean_up => {}
  }
}

pub fn Waiters.note_blockers(edit self, tx: TxId, blockers: [TxId]) {
  if not @merges.has(tx) { @plain.note_blockers(tx, blockers) }
}

pub fn Waiters.mark_checked(edit self, merge: TxId) { @merges.mark_checked(merge) }

// Of the waiters that may be able to go on, returns the one that came first.
pub fn Waiters.take_ready(edit self) -> TxId? { @ready.pop_first()?.value }

fn Waiters.make_ready(edit self, database: Database, tx: TxId) {
  wait = database.transactions.get(tx).wait else panic("only a waiter is ready")
  _ = @ready.put(wait.ticket, tx)
}

// Whether a new wait by `tx` may leave one of the cleared merge's writers waiting for that merge.
// It would have to be the writer's own wait, or have others behind it.
fn Waiters.may_link_cleared_merge(self, tx: TxId) -> Bool {
  merge = @merges.cleared else return false
  @merges.has_writer(merge, tx) or @blocked_by(tx).any(other => other != merge)
}

fn Waiters.add(edit self, database: Database, tx: TxId, action: Action) {
  if action is :merge(from, to) {
    @merges.add(database, tx, from, to)
  } else {
    @plain.add(database, tx, action)
  }
}

fn Waiters.remove(edit self, database: Database, tx: TxId) {
  wait = database.transactions.get(tx).wait else return
  if @merges.has(tx) { @merges.remove(tx) } else { @plain.remove(database, tx, wait.action) }
  @merges.note_end_of_wait(tx)
  _ = @ready.remove(wait.ticket)
}

fn Waiters.note_draft(edit self, tx: TxId, number: PlanNumber, person: Str) {
  @plain.note_draft(tx, number, person)
  @merges.note_draft(tx, number, person)
}

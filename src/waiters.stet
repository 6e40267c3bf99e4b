// The waiting transactions, and whose turn is next. Each is in one of two indexes, for plain waits
// or for merges, which follow the database's changes. None of this is saved.
import sorted { SortedMap }
import ./actions { Action }
import ./database { Change, Database }
import ./deadlocks
import ./merges { Merges }
import ./needs { can_block }
import ./plain_waits { PlainWaits }
import ./plans { PlanNumber }
import ./transactions { TxId }

pub type Waiters {
  plain: PlainWaits = PlainWaits(),
  merges: Merges = Merges(),
  ready: SortedMap<Int, TxId> = SortedMap(),  // Those to look at again, by their tickets.
}

// What's to be done with the waiter whose turn has come.
pub type Turn =
  | retry(TxId)       // It may have no blockers left.
  | deadlocked(TxId)  // It's a merge that has gained a blocker who's waiting for it.

pub fn Waiters.new(database: Database) -> Waiters {
  var waiters = Waiters {}
  for tx, transaction in database.transactions.open {
    if transaction.wait is some(wait) { waiters.add(database, tx, wait.action) }
  }

  waiters
}

// Keeps up with a change that's about to be applied to the database.
pub fn Waiters.follow(edit self, database: Database, change: Change) {
  match change {
    :start_wait(tx, action) => {
      @add(database, tx, action)
      @merges.note_wait(tx)
      if deadlocks.may_link_circle_free(@plain, @merges, tx) { @merges.forget_circle_free() }
    }
    :end_wait(tx) => @remove(database, tx)
    :lock(number, holder) => if can_block(database, holder.tx) {
      @plain.note_lock(number, holder)
      @merges.note_lock(number, holder)
    }
    :write_signup(tx, number, person, _) => @note_draft(tx, number, person)
    :merge(tx, from, to, members) => for person in members {
      for number in [from, to] { @note_draft(tx, number, person) }
    }
    :commit(tx) | :roll_back(tx) => {
      @remove(database, tx)
      for waiter in @plain.release(database, tx) { @make_ready(database, waiter) }
      if change is :commit(_) { @merges.note_commit(database, tx) }
      for merge in @merges.release(database, tx) { @make_ready(database, merge) }
    }
    :begin(_, _) | :write_plan(_, _, _) | :clean_up => {}
  }
}

// A merge's index knows its blockers already.
pub fn Waiters.note_blockers(edit self, tx: TxId, blockers: [TxId]) {
  if not @merges.has(tx) { @plain.note_blockers(tx, blockers) }
}

// Returns the others in the circle that `tx` would close by waiting for these blockers, if any.
pub fn Waiters.circle(self, database: Database, tx: TxId, blockers: [TxId]) -> List<TxId>? {
  deadlocks.circle(database, @plain, @merges, tx, blockers)
}

// Of the waiters whose wait may be over, returns the one that came first.
pub fn Waiters.next_turn(edit self) -> Turn? {
  while @ready.pop_first()?.value is some(tx) {
    if not @merges.has(tx) { return :retry(tx) }
    if deadlocks.has_gained_circle(@plain, @merges, tx) { return :deadlocked(tx) }
    if not @merges.is_blocked(tx) { return :retry(tx) }
    @merges.dismiss_suspects(tx)
  }

  none
}

fn Waiters.make_ready(edit self, database: Database, tx: TxId) {
  wait = database.transactions.get(tx).wait else panic("only a waiter is ready")
  _ = @ready.put(wait.ticket, tx)
}

fn Waiters.add(edit self, database: Database, tx: TxId, action: Action) {
  if action is :merge(from, to) {
    @merges.add(database, tx, from, to)
  } else {
    @plain.add(database, tx, action)
  }
}

fn Waiters.remove(edit self, database: Database, tx: TxId) {
  wait = database.transactions.get(tx).wait else return
  if @merges.has(tx) { @merges.remove(tx) } else { @plain.remove(database, tx, wait.action) }
  @merges.note_end_of_wait(tx)
  _ = @ready.remove(wait.ticket)
}

fn Waiters.note_draft(edit self, tx: TxId, number: PlanNumber, person: Str) {
  @plain.note_draft(tx, number, person)
  @merges.note_draft(tx, number, person)
}

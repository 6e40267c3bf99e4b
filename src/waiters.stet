// An index of the waiting transactions by what they need. It finds those that one transaction holds
// up, without going through the other waiters or a plan's holders. It isn't saved.
import sorted { SortedMap }
import ./actions { Action }
import ./database { Change, Database }
import ./holdups { Holdups }
import ./merges { Merges }
import ./needs { Need, NeedIndex }
import ./set_map { SetMap }
import ./transactions { TxId }

pub type Waiters {
  by_need: NeedIndex = SetMap(),

  // A blocker stays one until it ends, so there's no need to try again while a waiter has any here.
  // Without this, each of a plan's holders would walk the whole group as it ended.
  known_blockers: Map<TxId, Set<TxId>> = Map(),
  pub readonly merges: Merges = Merges(),  // They're kept apart, since their blockers come and go.
  holdups: Holdups = Holdups(),
  ready: SortedMap<Int, TxId> = SortedMap(),  // Those to look at again, by their tickets.
}

pub fn Waiters.new(database: Database) -> Waiters {
  var waiters = Waiters {}
  for tx, transaction in database.transactions.open {
    if transaction.wait is some(wait) { waiters.add(database, tx, wait.action) }
  }

  waiters
}

// What decisions.blockers looks at for this action, unless it's a merge.
fn needs_of(action: Action) -> List<Need> {
  match action {
    :create(number, _) => [:lock(number, :key_share)]
    :describe(number, _) | :close(number) | :reopen(number) => [:lock(number, :no_key_update)]
    :delete(number) => [:lock(number, :exclusive)]
    :renumber(from, to) => [:lock(from, :exclusive), :lock(to, :key_share)]
    :sign_up(person, number) | :cancel(person, number) => [
      :lock(number, :key_share),
      :signup(number, person),
    ]
    :merge(_, _) => []
  }
}

// Returns the others who are waiting for this transaction and could be part of a circle, the oldest
// first.
pub fn Waiters.blocked_by(self, tx: TxId) -> List<TxId> {
  var found = @holdups.blocked_by(tx) + @merges.blocked_by(tx)
  found.sort_by_int(other => Int(other))
  found.dedup()
  found
}

// Keeps up with a change that's about to be applied to the database.
pub fn Waiters.follow(edit self, database: Database, change: Change) {
  @holdups.follow(change)
  match change {
    :start_wait(tx, action) => {
      @add(database, tx, action)
      @merges.note_wait(tx)
      if @may_link_cleared_merge(tx) { @merges.forget_cleared() }
    }
    :end_wait(tx) => @remove(database, tx)
    :lock(number, holder) => if can_block(database, holder.tx) {
      // A new holder passes a waiting delete or renumber, which then waits for it too.
      for waiter in @by_need.get(:lock(number, :exclusive)) {
        if waiter != holder.tx { @known_blockers[waiter].add(holder.tx) }
      }

      @merges.note_lock(number, holder)
    }
    :write_signup(tx, number, person, _) => @merges.note_draft(tx, number, person)
    :merge(tx, from, to, members) => for person in members {
      for number in [from, to] { @merges.note_draft(tx, number, person) }
    }
    :commit(tx) | :roll_back(tx) => {
      @remove(database, tx)
      if can_block(database, tx) { @release(database, tx) }
      if change is :commit(_) { @merges.note_commit(database, tx) }
      for merge in @merges.release(database, tx) { @make_ready(database, merge) }
    }
    :begin(_, _) | :write_plan(_, _, _) | :clean_up => {}
  }
}

pub fn Waiters.note_blockers(edit self, tx: TxId, blockers: [TxId]) {
  if not @merges.has(tx) { @known_blockers[tx] = Set.of(blockers) }
}

pub fn Waiters.mark_checked(edit self, merge: TxId) { @merges.mark_checked(merge) }

// Of the waiters that may be able to go on, returns the one that came first.
pub fn Waiters.take_ready(edit self) -> TxId? { @ready.pop_first()?.value }

fn Waiters.make_ready(edit self, database: Database, tx: TxId) {
  wait = database.transactions.get(tx).wait else panic("only a waiter is ready")
  _ = @ready.put(wait.ticket, tx)
}

// Whether a new wait by `tx` may leave one of the cleared merge's writers waiting for that merge.
// It would have to be the writer's own wait, or have others behind it.
fn Waiters.may_link_cleared_merge(self, tx: TxId) -> Bool {
  merge = @merges.cleared else return false
  @merges.has_writer(merge, tx) or @blocked_by(tx).any(other => other != merge)
}

// A single action has ended before anyone can wait for its locks.
fn can_block(database: Database, tx: TxId) -> Bool {
  database.transactions.get(tx).mode is :explicit
}

fn Waiters.add(edit self, database: Database, tx: TxId, action: Action) {
  if action is :merge(from, to) { return @merges.add(database, tx, from, to) }
  for need in needs_of(action) {
    @by_need.add(need, tx)
    @holdups.add(database, tx, need)
  }

  @known_blockers[tx] = Set()
}

fn Waiters.remove(edit self, database: Database, tx: TxId) {
  wait = database.transactions.get(tx).wait else return
  for need in needs_of(wait.action) {
    @by_need.remove(need, tx)
    @holdups.remove(database, tx, need)
  }

  @known_blockers.swap_remove(tx)
  @merges.remove(tx)
  @merges.note_end_of_wait(tx)
  _ = @ready.remove(wait.ticket)
}

fn Waiters.release(edit self, database: Database, tx: TxId) {
  for waiter in needs.held_up_by(@by_need, database, tx) {
    @known_blockers[waiter].swap_remove(tx)
    if @known_blockers[waiter].is_empty() { @make_ready(database, waiter) }
  }
}

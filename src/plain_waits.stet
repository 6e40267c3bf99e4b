// The plain waits, which are all but the merges. What one needs follows from its action alone, and
// whoever blocks it does so until they end.
import ./actions { Action }
import ./database { Database }
import ./groups { Holder }
import ./locks { Strength, conflicts }
import ./needs { Need, NeedIndex, can_block, in_way_of }
import ./plans { PlanNumber }
import ./set_map { SetMap }
import ./transactions { TxId }

pub type PlainWaits {
  // For waking. There's no need to try a waiter again while it has any known blocker. Without
  // those, each of a plan's holders would walk the whole group as it ended.
  waiters_by_need: NeedIndex = SetMap(),
  known_blockers: Map<TxId, Set<TxId>> = Map(),

  // For the search for deadlocks: just the waiters that hold a plan, and which of their needs each
  // transaction is in the way of.
  holders_by_need: NeedIndex = SetMap(),
  needs_by_blocker: SetMap<TxId, Need> = SetMap(),
}

pub fn PlainWaits.new() -> PlainWaits { PlainWaits {} }

// What decisions.blockers looks at for this action.
fn needs_of(action: Action) -> List<Need> {
  match action {
    :create(number, _) => [:lock(number, :key_share)]
    :describe(number, _) | :close(number) | :reopen(number) => [:lock(number, :no_key_update)]
    :delete(number) => [:lock(number, :exclusive)]
    :renumber(from, to) => [:lock(from, :exclusive), :lock(to, :key_share)]
    :sign_up(person, number) | :cancel(person, number) => [
      :lock(number, :key_share),
      :signup(number, person),
    ]
    :merge(_, _) => panic("a merge isn't a plain wait")
  }
}

// Returns the others who hold a plan and are waiting for `tx`, in no order and perhaps with
// repeats. This costs only as much as what it finds, however many locks and drafts `tx` has.
pub fn PlainWaits.holders_behind(self, tx: TxId) -> List<TxId> {
  @needs_by_blocker.get(tx)
    .flat_map(need => @holders_by_need.get(need))
    .filter(other => other != tx)
}

pub fn PlainWaits.add(edit self, database: Database, waiter: TxId, action: Action) {
  for need in needs_of(action) {
    @waiters_by_need.add(need, waiter)
    if database.transactions.holds_a_plan(waiter) { @add_holder(database, waiter, need) }
  }

  @known_blockers[waiter] = Set()
}

pub fn PlainWaits.remove(edit self, database: Database, waiter: TxId, action: Action) {
  for need in needs_of(action) {
    @waiters_by_need.remove(need, waiter)
    @remove_holder(database, waiter, need)
  }

  @known_blockers.swap_remove(waiter)
}

pub fn PlainWaits.note_blockers(edit self, waiter: TxId, blockers: [TxId]) {
  @known_blockers[waiter] = Set.of(blockers)
}

pub fn PlainWaits.note_lock(edit self, number: PlanNumber, holder: Holder) {
  // A new holder passes a waiting delete or renumber, which then waits for it too.
  for waiter in @waiters_by_need.get(:lock(number, :exclusive)) {
    if waiter != holder.tx { @known_blockers[waiter].add(holder.tx) }
  }

  if @holders_by_need.is_empty() { return }
  for wanted in Strength.all {
    if conflicts(holder.strength, wanted) { @note_in_way(holder.tx, :lock(number, wanted)) }
  }
}

pub fn PlainWaits.note_draft(edit self, tx: TxId, number: PlanNumber, person: Str) {
  if not @holders_by_need.is_empty() { @note_in_way(tx, :signup(number, person)) }
}

// Forgets a transaction that's about to end. Returns the waiters that then have no known blocker.
pub fn PlainWaits.release(edit self, database: Database, tx: TxId) -> List<TxId> {
  var freed = List<TxId>()
  if @waiters_by_need.is_empty() { return freed }
  @needs_by_blocker.remove_all(tx)
  if not can_block(database, tx) { return freed }

  for waiter in needs.held_up_by(@waiters_by_need, database, tx) {
    @known_blockers[waiter].swap_remove(tx)
    if @known_blockers[waiter].is_empty() { freed.push(waiter) }
  }

  freed
}

fn PlainWaits.add_holder(edit self, database: Database, waiter: TxId, need: Need) {
  if not @holders_by_need.has(need) {
    for tx in in_way_of(database, need) { @needs_by_blocker.add(tx, need) }
  }

  @holders_by_need.add(need, waiter)
}

fn PlainWaits.remove_holder(edit self, database: Database, waiter: TxId, need: Need) {
  if not @holders_by_need.has(need) { return }
  @holders_by_need.remove(need, waiter)
  if not @holders_by_need.has(need) {
    for tx in in_way_of(database, need) { @needs_by_blocker.remove(tx, need) }
  }
}

fn PlainWaits.note_in_way(edit self, blocker: TxId, need: Need) {
  if @holders_by_need.has(need) { @needs_by_blocker.add(blocker, need) }
}

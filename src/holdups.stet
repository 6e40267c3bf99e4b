// Whom each transaction holds up, for the search for deadlocks. A lookup costs only as much as what
// it finds, however many locks and drafts that transaction has.
//
// It lists just the waiters that could be part of a circle, and src/merges.stet has the merges.
import ./database { Change, Database }
import ./locks { Strength, conflicts }
import ./needs { Need, NeedIndex, in_way_of }
import ./set_map { SetMap }
import ./transactions { TxId }

pub type Holdups {
  by_need: NeedIndex = SetMap(),
  by_blocker: SetMap<TxId, Need> = SetMap(),  // Those needs that each transaction is in the way of.
}

pub fn Holdups.new() -> Holdups { Holdups {} }

// A transaction that holds no plan can't be part of a circle, and it takes none while it waits.
pub fn can_be_in_circle(database: Database, tx: TxId) -> Bool {
  not database.transactions.get(tx).written.is_empty()
}

// These are in no order, and may have repeats.
pub fn Holdups.blocked_by(self, tx: TxId) -> List<TxId> {
  @by_blocker.get(tx).flat_map(need => @by_need.get(need)).filter(other => other != tx)
}

pub fn Holdups.add(edit self, database: Database, waiter: TxId, need: Need) {
  if not can_be_in_circle(database, waiter) { return }
  if not @by_need.has(need) {
    for tx in in_way_of(database, need) { @by_blocker.add(tx, need) }
  }

  @by_need.add(need, waiter)
}

pub fn Holdups.remove(edit self, database: Database, waiter: TxId, need: Need) {
  if not @by_need.has(need) { return }
  @by_need.remove(need, waiter)
  if not @by_need.has(need) {
    for tx in in_way_of(database, need) { @by_blocker.remove(tx, need) }
  }
}

// Keeps up with the locks and drafts, given a change that's about to be applied.
pub fn Holdups.follow(edit self, change: Change) {
  if @by_need.is_empty() { return }
  match change {
    :lock(number, holder) => for wanted in Strength.all {
      if conflicts(holder.strength, wanted) { @note(holder.tx, :lock(number, wanted)) }
    }
    :write_signup(tx, number, person, _) => @note(tx, :signup(number, person))
    :merge(tx, from, to, members) => for person in members {
      for number in [from, to] { @note(tx, :signup(number, person)) }
    }
    :commit(tx) | :roll_back(tx) => @by_blocker.remove_all(tx)
    :begin(_, _) | :write_plan(_, _, _) | :start_wait(_, _) | :end_wait(_) | :clean_up => {}
  }
}

fn Holdups.note(edit self, blocker: TxId, need: Need) {
  if @by_need.has(need) { @by_blocker.add(blocker, need) }
}

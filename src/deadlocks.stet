// Finds circles of transactions that wait for each other.
//
// A transaction takes no locks while it's waiting. So a circle can only close when one of its
// members begins to wait, or is a merge that gains a blocker. Looking at those moments finds every
// one.
import ./database { Database }
import ./transactions { TxId }
import ./waiters { Waiters }

// If waiting for `blockers` would put `tx` in a circle, returns the others in a shortest one. Each
// waits for the next, and the last waits for `tx`.
pub fn circle(database: Database, waiters: Waiters, tx: TxId, blockers: [TxId]) -> List<TxId>? {
  goals = Set.of(blockers.filter(blocker => {
    database.transactions.is_waiting(blocker) and not waiters.merges.is_clear_of(blocker, tx)
  }))

  if goals.is_empty() { return none }
  search(waiters, tx, other => goals.has(other))
}

// Whether this waiter is a merge that has just gained a blocker who is waiting for it.
pub fn has_gained_circle(waiters: Waiters, tx: TxId) -> Bool {
  waiters.merges.needs_check(tx)
    and waiters.merges.cleared != tx
    and search(waiters, tx, other => waiters.merges.has_gained(tx, other)) is not none
}

// A breadth-first search of those who wait for `tx`. Going the other way would visit all of a
// plan's holders whenever it met a delete. The map's order serves as the queue.
fn search(waiters: Waiters, tx: TxId, is_goal: fn(TxId) -> Bool) -> List<TxId>? {
  var waits_for = Map.of_pairs([(tx, tx)]), next = 0
  while next < waits_for.size {
    blocker = copy waits_for.key_at(next)
    next += 1
    for waiter in waiters.blocked_by(blocker) {
      if not waits_for.has(waiter) { waits_for[waiter] = blocker }
      if is_goal(waiter) { return path(waiter, tx, waits_for) }
    }
  }

  none
}

fn path(start: TxId, end: TxId, waits_for: Map<TxId, TxId>) -> List<TxId> {
  var members = List<TxId>(), at = start
  while at != end {
    members.push(at)
    at = waits_for[at]
  }

  members
}

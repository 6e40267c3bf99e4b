// Finds circles of transactions that wait for each other.
//
// A circle can only close when one of its members begins to wait, since a transaction takes no
// locks while it's waiting. So looking at that moment finds every one.
import ./database { Database }
import ./decisions
import ./transactions { TxId }

// If waiting for `blockers` would put `tx` in a circle, returns the others in a shortest one. Each
// waits for the next, and the last waits for `tx`.
pub fn circle(database: Database, tx: TxId, blockers: [TxId]) -> List<TxId>? {
  // A breadth-first search over the transactions that wait. The map's order serves as its queue.
  var reached_from = Map<TxId, TxId>(), next = 0
  for blocker in blockers {
    if database.transactions.is_waiting(blocker) { reached_from[blocker] = tx }
  }

  while next < reached_from.size {
    waiter = copy reached_from.key_at(next)
    next += 1
    wait = database.transactions.get(waiter).wait else panic("only waiters are queued")
    for blocker in decisions.blockers(database, waiter, wait.action) {
      if blocker.tx == tx { return path_to(waiter, tx, reached_from) }
      if database.transactions.is_waiting(blocker.tx) and not reached_from.has(blocker.tx) {
        reached_from[blocker.tx] = waiter
      }
    }
  }

  none
}

fn path_to(end: TxId, start: TxId, reached_from: Map<TxId, TxId>) -> List<TxId> {
  var path = List<TxId>(), at = end
  while at != start {
    path.push(at)
    at = reached_from[at]
  }

  path.reversed()
}

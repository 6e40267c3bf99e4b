// Finds circles of transactions that wait for each other.
//
// A transaction takes no locks while it's waiting. So a circle can only close when one of its
// members begins to wait (`circle`), or is a merge that gains a blocker (`has_gained_circle`).
// Looking at those moments finds every one.
//
// A search visits the waiters behind a transaction, and there may be thousands. Everyone in a
// circle holds a plan and is waiting, and that allows these shortcuts:
//
// 1. Any search visits only those who hold a plan, as both indexes' `holders_behind` lists them.
// 2. A new wait needs a search only for a blocker who is waiting. If that's a merge, one of its own
//    `waiting_blockers` has to lead further, or the new waiter has to block it. Otherwise it's a
//    dead end.
// 3. At its turn, a merge needs a search only for its `suspects`: the blockers that it has gained
//    since its last turn, and who may have been waiting by then. When its last holder ends, all of
//    its writers become suspects, unless it has no `waiting_blockers`.
// 4. Holders that come and go would repeat that search for all of the writers. So the last merge to
//    pass it is remembered as `circle_free`, until something happens that could put one of its
//    writers behind it: a new wait (`may_link_circle_free`), or any other gain of suspects.
import ./database { Database }
import ./merges { Merges }
import ./plain_waits { PlainWaits }
import ./transactions { TxId }

// If waiting for `blockers` would put `tx` in a circle, returns the others in a shortest one. Each
// waits for the next, and the last waits for `tx`.
pub fn circle(
  database: Database,
  plain: PlainWaits,
  merges: Merges,
  tx: TxId,
  blockers: [TxId],
) -> List<TxId>? {
  goals = Set.of(blockers.filter(blocker => {
    database.transactions.is_waiting(blocker) and not merges.is_dead_end(blocker, tx)
  }))

  if goals.is_empty() { return none }
  search(plain, merges, tx, other => goals.has(other))
}

// Whether this waiter is a merge that has just gained a blocker who is waiting for it.
pub fn has_gained_circle(plain: PlainWaits, merges: Merges, tx: TxId) -> Bool {
  merges.has_suspects(tx)
    and merges.circle_free != tx
    and search(plain, merges, tx, other => merges.is_suspect(tx, other)) is not none
}

// Whether a new wait by `tx` may leave one of the circle-free merge's writers waiting for that
// merge. It would have to be the writer's own wait, or have others behind it.
pub fn may_link_circle_free(plain: PlainWaits, merges: Merges, tx: TxId) -> Bool {
  merge = merges.circle_free else return false
  merges.has_writer(merge, tx) or holders_behind(plain, merges, tx).any(other => other != merge)
}

// A breadth-first search of those who wait for `tx`. Going the other way would visit all of a
// plan's holders whenever it met a delete. The map's order serves as the queue.
fn search(plain: PlainWaits, merges: Merges, tx: TxId, is_goal: fn(TxId) -> Bool) -> List<TxId>? {
  var waits_for = Map.of_pairs([(tx, tx)]), next = 0
  while next < waits_for.size {
    blocker = copy waits_for.key_at(next)
    next += 1
    for waiter in holders_behind(plain, merges, blocker) {
      if not waits_for.has(waiter) { waits_for[waiter] = blocker }
      if is_goal(waiter) { return path(waiter, tx, waits_for) }
    }
  }

  none
}

// Returns the others who hold a plan and are waiting for `tx`, the oldest first.
fn holders_behind(plain: PlainWaits, merges: Merges, tx: TxId) -> List<TxId> {
  var found = plain.holders_behind(tx) + merges.holders_behind(tx)
  found.sort_by_int(other => Int(other))
  found.dedup()
  found
}

fn path(start: TxId, end: TxId, waits_for: Map<TxId, TxId>) -> List<TxId> {
  var members = List<TxId>(), at = start
  while at != end {
    members.push(at)
    at = waits_for[at]
  }

  members
}

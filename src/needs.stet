// What a waiting change needs before it can go on, and who can be in the way of that.
import ./database { Database }
import ./locks { Strength, conflicts }
import ./plans { PlanNumber }
import ./set_map { SetMap }
import ./transactions { TxId }

pub type Need =
  | lock(PlanNumber, Strength)        // Nobody else may hold a lock that conflicts with this.
  | signup(PlanNumber, person: Text)  // Nobody else may have a draft of this sign-up.

// The waiters that have each need.
pub type NeedIndex = SetMap<Need, TxId>

// A single action has ended before anyone can wait for its locks.
pub fn can_block(database: Database, tx: TxId) -> Bool {
  database.transactions.get(tx).mode is :explicit
}

// Returns the transactions whose locks or drafts are in the way of a need.
pub fn in_way_of(database: Database, need: Need) -> List<TxId> {
  only = match need {
    :lock(number, :exclusive) => return database.holders(number).keys()
    :lock(number, wanted) => {
      strong = database.strong_holder(number) else return []
      if conflicts(strong.strength, wanted) { some(strong.tx) } else { none }
    }
    :signup(number, person) => database.signup_writer(number, person)
  }

  if only is some(tx) { [tx] } else { [] }
}

// Returns the waiters that a lock on this plan is in the way of, perhaps with repeats.
pub fn locked_out(index: NeedIndex, number: PlanNumber, held: Strength) -> List<TxId> {
  var found = List<TxId>()
  collect_locked_out(index, number, held, edit found)
  found
}

fn collect_locked_out(
  index: NeedIndex,
  number: PlanNumber,
  held: Strength,
  edit found: List<TxId>,
) {
  for wanted in Strength.all {
    if conflicts(held, wanted) { index.collect(:lock(number, wanted), edit found) }
  }
}

// Returns the waiters that any of a transaction's locks or drafts is in the way of, perhaps with
// repeats. This goes through all of its work, so it's only for a transaction that's ending.
pub fn held_up_by(index: NeedIndex, database: Database, tx: TxId) -> List<TxId> {
  var found = List<TxId>()
  if index.is_empty() { return found }

  // A transaction holds just the plans that it has written to or merged into.
  for number, people in database.transactions.get(tx).written {
    strong = database.strong_holder(number)
    held = if strong is some(holder) and holder.tx == tx { holder.strength } else { :key_share }
    collect_locked_out(index, number, held, edit found)
    for person in people { index.collect(:signup(number, person), edit found) }
  }

  found
}

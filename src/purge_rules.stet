// The rules for a purge, stated for the claims. Like src/rules.stet, they're written apart from the
// code that they check.
import ./database { Database, has_same_signups }
import ./plans { PlanNumber }
import ./rules { is_closed }
import ./transactions { TxId }

// A purge is for the plans that are committed as closed and empty, and that nobody holds.
pub spec fn is_purgeable(database: Database, number: PlanNumber) -> Bool {
  is_closed(database, :latest, number)
    and (every person: Text { not database.signup_head(number, person).committed })
    and every tx: TxId { database.lock_of(number, tx) is none }
}

// Just the purgeable plans have gone, and for everyone. No other plan and no sign-up has changed.
pub spec fn is_purged(earlier: Database, later: Database) -> Bool {
  has_same_signups(earlier, later) and every number: PlanNumber {
    head = later.plan_head(number)
    if is_purgeable(earlier, number) {
      head.committed is none and head.draft is none
    } else {
      head == earlier.plan_head(number)
    }
  }
}

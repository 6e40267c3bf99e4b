// The rules for one action, stated for the claims on decisions and on the engine. They're written
// apart from src/decisions.stet and the table of conflicts, so that one slip can't change both.
import ./actions { Action, Outcome, Refusal }
import ./database { Change, Database }
import ./groups { Holder }
import ./locks { Strength }
import ./plans { Details, PlanNumber }
import ./rows { View }
import ./transactions { TxId }

// Whether `other` is in the way of an action by `tx`.
pub spec fn blocks(database: Database, other: TxId, tx: TxId, action: Action) -> Bool {
  match action {
    :create(number, _) => database.lock_of(number, other) == :exclusive
    :describe(number, _) | :close(number) | :reopen(number) =>
      database.lock_of(number, other) is some(:no_key_update | :exclusive)
    :delete(number) => database.lock_of(number, other) is not none
    :renumber(from, to) => locks_out(database, other, from, to)
    :sign_up(person, number) | :cancel(person, number) => {
      database.lock_of(number, other) == :exclusive
        or database.signup_head(number, person).writer() == other
    }
    :merge(from, to) => locks_out(database, other, from, to)
      or ((every holder: TxId { holder == tx or not locks_out(database, holder, from, to) })
        and changes_member(database, other, tx, from, to))
  }
}

// Whether `other` has a lock that holds up a renumber or a merge.
pub spec fn locks_out(database: Database, other: TxId, from: PlanNumber, to: PlanNumber) -> Bool {
  database.lock_of(from, other) is not none or database.lock_of(to, other) == :exclusive
}

// Whether `other` is changing the sign-up for `to` of someone whom `tx` sees on `from`.
pub spec fn changes_member(
  database: Database,
  other: TxId,
  tx: TxId,
  from: PlanNumber,
  to: PlanNumber,
) -> Bool {
  any person: Text {
    database.signup_head(from, person).seen_by(tx)
      and database.signup_head(to, person).writer() == other
  }
}

pub spec fn is_blocked(database: Database, tx: TxId, action: Action) -> Bool {
  any other: TxId { other != tx and blocks(database, other, tx, action) }
}

// Whether the action makes sense on the data that this view sees.
spec fn is_valid(database: Database, view: View, action: Action) -> Bool {
  match action {
    :create(number, _) => not database.has_plan(number, view)
    :describe(number, _) => database.has_plan(number, view)
    :delete(number) => is_removable(database, view, number)
    :renumber(from, to) => is_removable(database, view, from) and not database.has_plan(to, view)
    :sign_up(person, number) =>
      is_open(database, view, number) and not database.has_signup(number, person, view)
    :cancel(person, number) =>
      database.has_plan(number, view) and database.has_signup(number, person, view)
    :close(number) => is_open(database, view, number)
    :reopen(number) => is_closed(database, view, number)
    :merge(from, to) => database.has_plan(from, view) and from != to and is_open(database, view, to)
  }
}

// Whether an action works on the plan that has this number, and doesn't just give the number a
// plan.
pub spec fn works_on(action: Action, number: PlanNumber) -> Bool {
  match action {
    :create(_, _) => false
    :describe(plan, _) | :close(plan) | :reopen(plan) | :delete(plan) => number == plan
    :sign_up(_, plan) | :cancel(_, plan) => number == plan
    :renumber(from, _) => number == from
    :merge(from, to) => number == from or number == to
  }
}

// Whether the transaction's wait has noted a plan by this number, other than the one that has it
// now.
pub spec fn meant_another(database: Database, tx: TxId, number: PlanNumber) -> Bool {
  database.transactions.open.get(tx)?.wait is some(wait) and any id in wait.meant {
    id.number == number and database.created(number) != id.created
  }
}

// The action is valid, and none of the plans that it meant has been replaced.
pub spec fn can_go_ahead(database: Database, tx: TxId, action: Action) -> Bool {
  is_valid(database, :own(tx), action) and every number: PlanNumber {
    not (works_on(action, number) and meant_another(database, tx, number))
  }
}

spec fn is_open(database: Database, view: View, number: PlanNumber) -> Bool {
  database.details(number, view) is some(details) and not details.is_closed
}

pub spec fn is_closed(database: Database, view: View, number: PlanNumber) -> Bool {
  database.details(number, view) is some(details) and details.is_closed
}

spec fn is_removable(database: Database, view: View, number: PlanNumber) -> Bool {
  database.has_plan(number, view) and database.count_signups(number, view) == 0
}

// Whether what a refusal says about the data is so.
pub spec fn is_true(database: Database, tx: TxId, refusal: Refusal) -> Bool {
  view = View.own(tx)
  match refusal {
    :no_plan(number) => not database.has_plan(number, view)
    :replaced(number) => database.has_plan(number, view) and meant_another(database, tx, number)
    :number_taken(number) => database.has_plan(number, view)
    :has_signups(number, count) => count > 0 and count == database.count_signups(number, view)
    :already_signed_up(person, number) => database.has_signup(number, person, view)
    :not_signed_up(person, number) => not database.has_signup(number, person, view)
    :closed(number) | :already_closed(number) => is_closed(database, view, number)
    :not_closed(number) => is_open(database, view, number)
    :merge_into_itself => true  // It says nothing about the data.
    :would_deadlock | :already_open | :not_open | :still_waiting | :read_only => false
  }
}

// Whether these are exactly the locks that the action takes and the rows that it writes.
pub spec fn carries_out(database: Database, tx: TxId, action: Action, changes: [Change]) -> Bool {
  exclusive = Holder { tx, strength: :exclusive }
  match action {
    :create(number, description) => changes == [
      Change.lock(number, exclusive),
      :write_plan(tx, number, Details { description, is_closed: false }),
    ]
    :describe(number, _) | :close(number) | :reopen(number) => changes == [
      Change.lock(number, Holder { tx, strength: :no_key_update }),
      :write_plan(tx, number, edited(database.details(number, :own(tx)), action)),
    ]
    :delete(number) => changes == [Change.lock(number, exclusive), :write_plan(tx, number, none)]
    :renumber(from, to) => changes == [
      Change.lock(from, exclusive),
      :write_plan(tx, from, none),
      :lock(to, exclusive),
      :write_plan(tx, to, database.details(from, :own(tx))),
    ]
    :sign_up(person, number) | :cancel(person, number) => changes == [
      Change.lock(number, Holder { tx, strength: :key_share }),
      :write_signup(tx, number, person, action is :sign_up(_, _)),
    ]
    :merge(from, to) => changes is [first, second, :merge(_, _, _, members)]
      and first == Change.lock(from, exclusive)
      and second == Change.lock(to, Holder { tx, strength: :key_share })
      and changes[2] == Change.merge(tx, from, to, members)
      and every person: Text {
        members.has(person) == database.signup_head(from, person).seen_by(tx)
      }
  }
}

// An edit changes one thing about a plan, and keeps the rest.
spec fn edited(plan: Details?, action: Action) -> Details? {
  details = try plan
  match action {
    :describe(_, description) => Details { description, is_closed: details.is_closed }
    :close(_) => Details { description: details.description, is_closed: true }
    :reopen(_) => Details { description: details.description, is_closed: false }
    else => details
  }
}

// The transaction sees what its action asked for. Once it has committed, everyone does.
// Until then, a sign-up holds its plan.
pub spec fn took_effect(earlier: Database, later: Database, tx: TxId, action: Action) -> Bool {
  match action {
    :create(number, description) => later.plan_head(number).seen_by(tx)
      == Details { description, is_closed: false }
    :describe(number, _) | :close(number) | :reopen(number) =>
      later.plan_head(number).seen_by(tx) == edited(earlier.plan_head(number).seen_by(tx), action)
    :delete(number) => later.plan_head(number).seen_by(tx) is none
    :renumber(from, to) => later.plan_head(from).seen_by(tx) is none
      and later.plan_head(to).seen_by(tx) == earlier.plan_head(from).seen_by(tx)
    :sign_up(person, number) =>
      later.signup_head(number, person).seen_by(tx) and holds_while_open(later, number, tx)
    :cancel(person, number) => not later.signup_head(number, person).seen_by(tx)
    // A merge loses nobody and invents nobody.
    :merge(from, to) => later.plan_head(from).seen_by(tx) is none
      and holds_while_open(later, to, tx)
      and every person: Text {
        was_on_either = earlier.signup_head(from, person).seen_by(tx)
          or earlier.signup_head(to, person).seen_by(tx)
        not later.signup_head(from, person).seen_by(tx)
          and later.signup_head(to, person).seen_by(tx) == was_on_either
      }
  }
}

spec fn holds_while_open(database: Database, number: PlanNumber, tx: TxId) -> Bool {
  not database.transactions.is_open(tx) or database.lock_of(number, tx) is not none
}

// A transaction holds what it locked, and sees what it wrote.
pub spec fn shows(database: Database, change: Change) -> Bool {
  match change {
    :lock(number, holder) => holds_while_open(database, number, holder.tx)
    :write_plan(tx, number, details) => database.plan_head(number).seen_by(tx) == details
    :write_signup(tx, number, person, value) =>
      database.signup_head(number, person).seen_by(tx) == value
    :merge(tx, from, to, members) => database.plan_head(from).seen_by(tx) is none
      and every person: Text {
        if members.has(person) {
          database.signup_head(to, person).seen_by(tx)
            and not database.signup_head(from, person).seen_by(tx)
        }
      }
    else => true
  }
}

// Whether the transaction is in a state to be given an action.
pub spec fn can_act(database: Database, tx: TxId) -> Bool {
  database.transactions.mode_of(tx) is some(:explicit) and not database.transactions.is_waiting(tx)
}

// An action is held up just when it's blocked. Otherwise it's done if it can go ahead, or else
// refused.
pub spec fn fits(database: Database, tx: TxId, action: Action, outcome: Outcome) -> Bool {
  is_held_up = is_blocked(database, tx, action)
  is_allowed = can_go_ahead(database, tx, action)
  match outcome {
    :waits(_) | :deadlock(_) => is_held_up
    :refused(_) => not is_held_up and not is_allowed
    :done => not is_held_up and is_allowed and action is not :merge(_, _)
    :merged(_, _) => not is_held_up and is_allowed and action is :merge(_, _)
  }
}

// The outcome fits, and an action that was done has had its effect.
pub spec fn follows_rules(
  earlier: Database,
  later: Database,
  tx: TxId,
  action: Action,
  outcome: Outcome,
) -> Bool {
  fits(earlier, tx, action, outcome)
    and if outcome is :done | :merged(_, _) {
      took_effect(earlier, later, tx, action)
        and (earlier.transactions.mode_of(tx) is not some(:explicit)
          or later.transactions.is_open(tx))
    }
}

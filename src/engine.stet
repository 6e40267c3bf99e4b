// Runs the requests of many named transactions, one at a time. An action that's blocked is put
// aside, and runs when its last blocker ends. Nothing here uses a port: the caller saves the
// changes.
import ./actions { Action, Outcome, Refusal, Request }
import ./database {
  Change, Database, changes_nothing, has_same_locks, has_same_modes, has_same_rows,
  has_same_signups, keeps_other_locks, leaves_others_alone, locks_follow, loses_no_lock, only_wakes,
  rows_follow, transactions_follow,
}
import ./decisions { Blocker }
import ./groups { Holder }
import ./plans { PlanNumber }
import ./purge_rules { is_purgeable, is_purged }
import ./rules { can_act, fits, follows_rules }
import ./soundness { is_settled, is_sound, permits, permits_all, permits_rest }
import ./transactions { Mode, TxId }
import ./waiters { Waiters }

// One request can cause several events, since ending a transaction lets others go on.
pub data Event { name: Text, request: Request, outcome: Outcome, has_waited: Bool = false }

pub type Engine { pub readonly database: Database, waiters: Waiters, unsaved: List<Change> }
  // An empty database is settled, and the engine keeps it so. Its other claims rely on that.
  claim every method except [apply] {
    if is_settled(old @database) { is_settled(@database) }
  }
  // The locks are enough: no commit ever has to stop for a sign-up whose plan is missing.
  claim every method except [apply, take_changes] {
    before plans.stop_for_orphan() { not is_settled(old @database) }
  }

pub fn Engine.new(take database: Database) -> Engine {
  claim identical(result.database, old database)

  waiters = Waiters(database)
  Engine { database, waiters, unsaved: [] }
}

// Returns the changes since the last call. Applying them to the database of that time gives this
// one.
pub fn Engine.take_changes(edit self) -> List<Change> {
  claim result == old @unsaved and @unsaved.is_empty()

  replace(edit @unsaved, [])
}

pub fn Engine.run(edit self, name: Str, request: Request) -> List<Event> {
  spec actor = (old @database).transactions.named(name)
  claim result.size >= 1 and result[0].name == name and result[0].request == request

  // A statement that's refused or has to wait takes no lock and writes nothing.
  claim if is_settled(old @database) and result[0].outcome is :refused(_) | :waits(_) {
    changes_nothing(old @database, @database)
  }

  // No statement takes away another transaction's lock, and nor do the waiters that it wakes.
  claim if is_settled(old @database) { keeps_other_locks(old @database, @database, actor) }

  // An open transaction can always roll back, and then holds nothing.
  claim if is_settled(old @database) and request is :roll_back and actor is some(tx) {
    result[0].outcome is :done
      and every number: PlanNumber { @database.lock_of(number, tx) is none }
  }

  // Until it ends, a transaction keeps its own locks too.
  claim if is_settled(old @database) and actor is some(tx) and request is not :commit | :roll_back {
    result[0].outcome is :deadlock(_) or loses_no_lock(old @database, @database, tx)
  }

  claim if is_settled(old @database)
      and request is :act(action)
      and actor is some(tx)
      and can_act(old @database, tx) {
    follows_rules(old @database, @database, tx, action, result[0].outcome)
  }

  outcome = @perform(name, request) catch refusal { :refused(refusal) }
  has_ended = outcome is :deadlock(_) or (request is :commit | :roll_back and outcome is :done)
  var events: List<Event> = [Event { name, request, outcome }]
  if has_ended { events += @wake_waiters() }
  @clean_up_if_due()
  events
}

// Runs an action in a transaction of its own, which commits as soon as the action is done.
pub fn Engine.run_single(edit self, action: Action) -> List<Event> {
  spec id = (old @database).transactions.next_id()
  claim result.size >= 1 and result[0].request == :act(action)
  claim if is_settled(old @database) { keeps_other_locks(old @database, @database, none) }
  claim if is_settled(old @database) and not result[0].outcome.is_success() {
    result.size == 1 and changes_nothing(old @database, @database)
  }

  claim if is_settled(old @database) { fits(old @database, id, action, result[0].outcome) }

  // The database is as the action left it, unless that let a waiter go on.
  claim if is_settled(old @database) and result.size == 1 {
    has_same_locks(old @database, @database)
      and follows_rules(old @database, @database, id, action, result[0].outcome)
      and @database.transactions.is_open(id) == (result[0].outcome is :waits(_))
  }

  var events: List<Event> = [@perform_single(action)]
  if events[0].outcome.is_success() { events += @wake_waiters() }
  events
}

fn Engine.perform_single(edit self, action: Action) -> Event {
  claim if is_settled(old @database) { has_same_locks(old @database, @database) }
  claim if is_settled(old @database) and not result.outcome.is_success() {
    changes_nothing(old @database, @database)
  }

  spec id = (old @database).transactions.next_id()
  claim if is_settled(old @database) {
    follows_rules(old @database, @database, id, action, result.outcome)
  }

  claim if is_settled(old @database) {
    @database.transactions.is_open(id) == (result.outcome is :waits(_))
  }

  name = @next_single_name()
  tx = @begin(name, :single)
  outcome = @start(tx, action)
  @clean_up_if_due()
  Event { name, request: :act(action), outcome }
}

fn Engine.next_single_name(self) -> Text { "@{Int(@database.transactions.next_id())}" }

// Deletes the empty, closed plans in one transaction, and returns their numbers and descriptions.
// They have no holders and no members, so no waiter's blockers change, and there's nobody to wake.
pub fn Engine.purge(edit self) -> List<(PlanNumber, Text)> {
  claim if is_settled(old @database) { is_purged(old @database, @database) }

  // The answer lists just those plans.
  claim every number: PlanNumber {
    result.any(entry => entry.0 == number) == is_purgeable(old @database, number)
  }

  claim if result.is_empty() { identical(self, old self) }

  // It ends nobody's transaction or wait, and leaves none of its own.
  claim has_same_modes(old @database, @database)
  claim if is_settled(old @database) { leaves_others_alone(old @database, @database, none) }

  // Nobody loses a plan on which they see a sign-up, or that they see as open, even unfinished.
  claim if is_settled(old @database) {
    every number: PlanNumber, person: Text, tx: TxId {
      seen = (old @database).plan_head(number).seen_by(tx)
      if seen?.is_closed == false or (old @database).signup_head(number, person).seen_by(tx) {
        @database.plan_head(number).seen_by(tx) == seen
      }
    }
  }

  numbers = decisions.plans_to_purge(@database)
  if numbers.is_empty() { return [] }
  purged = numbers.map(number => {
    details = @database.details(number, :latest) else panic("only a plan that exists is purged")
    (number, copy details.description)
  })

  @delete_together(numbers)
  @clean_up_if_due()
  purged
}

fn Engine.delete_together(edit self, numbers: [PlanNumber]) {
  proved require every number: PlanNumber { numbers.has(number) == is_purgeable(@database, number) }

  claim if is_settled(old @database) { is_purged(old @database, @database) }
  claim if is_settled(old @database) { leaves_others_alone(old @database, @database, none) }
  claim has_same_modes(old @database, @database)

  tx = @begin(@next_single_name(), :single)
  spec begun = @database
  for at, number in numbers {
    invariant has_same_modes(begun, @database)
    invariant if is_settled(old @database) { is_sound(@database) }
    invariant if is_settled(old @database) { leaves_others_alone(old @database, @database, tx) }
    invariant if is_settled(old @database) { has_same_signups(old @database, @database) }
    invariant if is_settled(old @database) {
      every other: PlanNumber {
        head = (old @database).plan_head(other)
        @database.plan_head(other)
          == if numbers[..at].has(other) { head.after_write(tx, none) } else { head }
      }
    }

    prove is_purgeable(old @database, number)
    lock = Change.lock(number, Holder { tx, strength: :exclusive })
    prove if is_settled(old @database) { permits(@database, lock) }
    @apply(lock)
    prove if is_settled(old @database) { is_sound(@database) }
    prove if is_settled(old @database) { has_same_signups(old @database, @database) }
    prove if is_settled(old @database) { permits(@database, :write_plan(tx, number, none)) }
    @apply(:write_plan(tx, number, none))
  }

  @apply(:commit(tx))
}

// Rolls back every open transaction, and returns how many there were. No waiting action runs.
pub fn Engine.abandon(edit self) -> Int {
  open = @database.transactions.open.keys()
  for tx in open {
    invariant if is_settled(old @database) { is_settled(@database) }

    @apply(:roll_back(tx))
  }

  open.size
}

pub fn Engine.clean_up(edit self) { @apply(:clean_up) }

fn Engine.clean_up_if_due(edit self) {
  claim if is_settled(old @database) { changes_nothing(old @database, @database) }
  claim leaves_others_alone(old @database, @database, none)
  claim identical(@database.transactions, old @database.transactions)

  if @database.is_cleanup_due() { @clean_up() }
}

// Fails with a Refusal if the transaction is in no state to make the request.
fn Engine.perform(edit self, name: Str, request: Request) -> Outcome {
  spec actor = (old @database).transactions.named(name)
  claim if fails { identical(self, old self) }
  claim if is_settled(old @database) { leaves_others_alone(old @database, @database, actor) }
  claim if is_settled(old @database) and succeeds and result is :refused(_) | :waits(_) {
    changes_nothing(old @database, @database)
  }

  claim if is_settled(old @database)
      and request is :act(action)
      and actor is some(tx)
      and can_act(old @database, tx) {
    succeeds and follows_rules(old @database, @database, tx, action, result)
  }

  match request {
    :begin | :begin_reader => {
      if @database.transactions.named(name) is not none { fail Refusal.already_open }
      @begin(name, if request is :begin { :explicit } else { :reader(@database.last_commit) })
    }
    :act(action) => {
      tx = @running(name)
      if @database.transactions.get(tx).mode is :reader(_) { fail Refusal.read_only }
      return @start(tx, action)
    }
    :commit => @apply(:commit(@running(name)))
    :roll_back => @apply(:roll_back(@database.transactions.named(name) else fail Refusal.not_open))
  }

  :done
}

fn Engine.running(self, name: Str) -> TxId {
  tx = @database.transactions.named(name) else fail Refusal.not_open
  if @database.transactions.is_waiting(tx) { fail Refusal.still_waiting }
  tx
}

fn Engine.begin(edit self, name: Str, mode: Mode) -> ignorable TxId {
  claim if is_settled(old @database) { changes_nothing(old @database, @database) }
  claim leaves_others_alone(old @database, @database, none)
  claim result == (old @database).transactions.next_id()
  claim identical(@database.plans, old @database.plans)
  claim @database.transactions.mode_of(result) == mode

  tx = @database.transactions.next_id()
  @apply(:begin(name, mode))
  tx
}

fn Engine.start(edit self, tx: TxId, action: Action) -> Outcome {
  claim if is_settled(old @database) { follows_rules(old @database, @database, tx, action, result) }
  claim if is_settled(old @database) { leaves_others_alone(old @database, @database, tx) }
  claim if is_settled(old @database) and result is not :deadlock(_) {
    loses_no_lock(old @database, @database, tx)
  }

  claim if is_settled(old @database) and result is :refused(_) | :waits(_) {
    changes_nothing(old @database, @database)
  }

  claim if is_settled(old @database) and (old @database).transactions.mode_of(tx) is some(:single) {
    has_same_locks(old @database, @database)
      and (result.is_success() or changes_nothing(old @database, @database))
      and @database.transactions.is_open(tx) == (result is :waits(_))
  }

  match take decisions.decide(@database, tx, action) {
    :proceed(changes) => @proceed(tx, action, changes)
    :refuse(refusal) => @refuse(tx, refusal)
    :wait(blockers) => @wait(tx, action, ids_of(blockers))
  }
}

fn Engine.wait(edit self, tx: TxId, action: Action, blockers: [TxId]) -> Outcome {
  claim if is_settled(old @database) { leaves_others_alone(old @database, @database, tx) }
  claim if is_settled(old @database)
      and (result is :waits(_) or (old @database).transactions.mode_of(tx) is some(:single)) {
    changes_nothing(old @database, @database)
  }

  if @waiters.circle(@database, tx, blockers) is some(others) {
    @apply(:roll_back(tx))
    return :deadlock(@names_of(others))
  }

  @apply(:start_wait(tx, action))
  @waiters.note_blockers(tx, blockers)
  :waits(@names_of(blockers))
}

// Running one waiter may make another ready, even one that came before it.
fn Engine.wake_waiters(edit self) -> List<Event> {
  claim if is_settled(old @database) { only_wakes(old @database, @database) }
  claim if result.is_empty() { identical(@database, old @database) }

  var events = List<Event>()
  while @waiters.next_turn() is some(turn) {
    invariant if is_settled(old @database) {
      is_settled(@database) and only_wakes(old @database, @database)
    }

    match turn {
      :retry(tx) => if @retry(tx) is some(event) { events.push(event) }
      :deadlocked(tx) => events.push(@refuse_deadlocked(tx))
    }
  }

  events
}

fn Engine.refuse_deadlocked(edit self, tx: TxId) -> Event {
  claim result.request is :act(:merge(_, _))
  claim if is_settled(old @database) { changes_nothing(old @database, @database) }
  claim if is_settled(old @database) { only_wakes(old @database, @database) }

  waiter = @database.transactions.get(tx)
  some(:merge(from, to)) = waiter.wait?.action else panic("only a merge gains a waiting blocker")
  event = Event {
    name: waiter.name,
    request: :act(:merge(from, to)),
    outcome: :refused(:would_deadlock),
    has_waited: true,
  }

  @apply(:end_wait(tx))  // It holds a lock, so it isn't a single action, which would have to end.
  event
}

// Returns none if the action still has to wait.
fn Engine.retry(edit self, tx: TxId) -> Event? {
  claim if is_settled(old @database) { only_wakes(old @database, @database) }
  claim if is_settled(old @database) and result is some(event) {
    event.request is :act(action)
      and follows_rules(old @database, @database, tx, action, event.outcome)
  }

  claim if result is none { identical(@database, old @database) }
  claim if result is none {
    (old @database).transactions.open.get(tx)?.wait is some(wait)
      and rules.is_blocked(old @database, tx, wait.action)
  }

  action = copy (@database.transactions.get(tx).wait else panic("only a waiter is retried")).action
  decision = decisions.decide(@database, tx, action)
  (name, outcome) = match take decision {
    :proceed(changes) => (@name_of(tx), @proceed(tx, action, changes))
    :refuse(refusal) => (@name_of(tx), @refuse(tx, refusal))
    :wait(blockers) => {
      @waiters.note_blockers(tx, ids_of(blockers))
      return none
    }
  }

  prove if is_settled(old @database) { fits(old @database, tx, action, outcome) }
  spec decided = @database
  if @database.transactions.is_open(tx) { @apply(:end_wait(tx)) }
  prove if is_settled(old @database) { changes_nothing(decided, @database) }
  prove if is_settled(old @database) and outcome.is_success() {
    rules.took_effect(old @database, @database, tx, action)
  }

  Event { name, request: :act(action), outcome, has_waited: true }
}

fn Engine.proceed(edit self, tx: TxId, action: Action, take changes: List<Change>) -> Outcome {
  proved require if is_sound(@database) { permits_all(@database, tx, changes) }
  proved require rules.carries_out(@database, tx, action, changes)
  claim result.is_success()
  claim if is_settled(old @database) { rules.took_effect(old @database, @database, tx, action) }
  claim if is_settled(old @database) { leaves_others_alone(old @database, @database, tx) }
  claim if is_settled(old @database) { loses_no_lock(old @database, @database, tx) }
  claim if is_settled(old @database) and (old @database).transactions.mode_of(tx) is some(:single) {
    not @database.transactions.is_open(tx)
  }

  claim if is_settled(old @database)
      and (old @database).transactions.mode_of(tx) is some(:explicit) {
    @database.transactions.is_open(tx)
  }

  claim if is_settled(old @database) {
    every change in old changes { rules.shows(@database, change) }
  }

  outcome = success(@database, tx, action)
  spec last = changes.size - 1
  for at, change in take changes {
    invariant if is_settled(old @database) {
      every made in 0..at { rules.shows(@database, (old changes)[made]) }
    }

    invariant if is_settled(old @database) {
      leaves_others_alone(old @database, @database, tx)
        and loses_no_lock(old @database, @database, tx)
        and every other: TxId {
          @database.transactions.mode_of(other) == (old @database).transactions.mode_of(other)
        }
    }

    invariant if is_settled(old @database) {
      is_sound(@database) and permits_rest(@database, old changes, at)
    }

    // A merge first takes its locks, which write no row. Its last change writes them all.
    invariant if is_settled(old @database) and action is :merge(_, _) {
      if at <= last {
        has_same_rows(old @database.plans, @database.plans)
      } else {
        rows_follow(old @database.plans, @database.plans, (old changes)[last])
      }
    }

    spec earlier = @database
    @apply(change)
    proof if is_settled(old @database) {
      soundness.rest_stays_permitted(earlier, @database, tx, old changes, at)
    }
  }

  if @database.transactions.get(tx).mode is :single { @apply(:commit(tx)) }
  outcome
}

// The outcome of an action that's about to go ahead.
fn success(database: Database, tx: TxId, action: Action) -> Outcome {
  :merge(from, to) = action else return :done
  members = database.members(from, :own(tx))
  duplicates = members.count(person => database.is_member(to, person, :own(tx)))
  :merged(members.size - duplicates, duplicates)
}

// An explicit transaction goes on as if it hadn't asked.
fn Engine.refuse(edit self, tx: TxId, take refusal: Refusal) -> Outcome {
  claim if is_settled(old @database) { leaves_others_alone(old @database, @database, tx) }
  claim if is_settled(old @database) { changes_nothing(old @database, @database) }

  if @database.transactions.get(tx).mode is :single { @apply(:roll_back(tx)) }
  :refused(refusal)
}

fn Engine.apply(edit self, take change: Change) {
  claim before plans.stop_for_orphan() { not is_sound(old @database) }
  claim transactions_follow(old @database.transactions, @database.transactions, change)
  claim locks_follow(old @database, @database, change)
  claim @unsaved == old @unsaved + [old change]
  claim if is_sound(old @database) { rows_follow(old @database.plans, @database.plans, change) }
  claim if is_sound(old @database) and permits(old @database, change) { is_sound(@database) }

  @waiters.follow(@database, change)
  @database.apply(change)
  prove if is_sound(old @database) and permits(old @database, change) { is_sound(@database) } by {
    soundness.stays_sound(old @database, @database, change)
  }

  @unsaved.push(change)
}

fn Engine.name_of(self, tx: TxId) -> Text { @database.transactions.get(tx).name }

fn Engine.names_of(self, ids: [TxId]) -> List<Text> { ids.map(tx => @name_of(tx)) }

// Each blocker once, the oldest first.
fn ids_of(blockers: [Blocker]) -> List<TxId> {
  var ids = blockers.map(blocker => blocker.tx)
  ids.sort_by_int(tx => Int(tx))
  ids.dedup()
  ids
}

// A slow, plain model of the rules, for the engine to be compared with. It has no versions, groups
// or stamps: each transaction lists its own locks and writes. It uses only the engine's types.
import ./actions { Action, Outcome, Refusal, Request }
import ./engine { Event }
import ./locks { Strength }

pub data Tables {
  plans: Map<Int, Text> = Map(),
  closed: Set<Int> = Set(),
  signups: Set<(Text, Int)> = Set(),
}

pub data Session {
  name: Text,
  is_single: Bool = false,
  snapshot: Tables? = none,
  done: List<Action> = [],
  locks: List<(Int, Strength)> = [],
  changed_signups: Set<(Text, Int)> = Set(),
  waiting_for: Action? = none,
  meant: List<Int> = [],          // The numbers that had a plan when its latest action was given,
  gone: List<Int> = [],           // and those of them whose plan has been removed since.
  old_blockers: List<Text> = [],  // They've blocked it ever since its last turn in the queue.
}

// The sessions are in the order that they began, and the queue in the order that they began to
// wait.
pub data Model {
  committed: Tables = Tables {},
  sessions: List<Session> = [],
  queue: List<Text> = [],
  begun: Int = 0,
}

fn Tables.change(edit self, action: Action) {
  match action {
    :create(number, text) | :describe(number, text) => @plans[number] = text
    :delete(number) => {
      @plans.swap_remove(number)
      @closed.swap_remove(number)
    }
    :renumber(from, to) => {
      @plans[to] = copy @plans[from]
      if @closed.has(from) { @closed.add(to) }
      @change(:delete(from))
    }
    :sign_up(person, number) => @signups.add((person, number))
    :cancel(person, number) => @signups.swap_remove((person, number))
    :close(number) => @closed.add(number)
    :reopen(number) => @closed.swap_remove(number)
    :merge(from, to) => {
      for person in @members(from) {
        @change(:cancel(person, from))
        @change(:sign_up(person, to))
      }

      @change(:delete(from))
    }
  }
}

fn Tables.members(self, number: Int) -> List<Text> {
  @signups.keys().filter(signup => signup.1 == number).map(signup => copy signup.0).sorted()
}

fn Tables.signups_changed_by(self, action: Action) -> List<(Text, Int)> {
  match action {
    :sign_up(person, number) | :cancel(person, number) => [(person, number)]
    :merge(from, to) => @members(from).map(person => (copy person, Int(to)))
    else => []
  }
}

fn Tables.outcome(self, action: Action, gone: [Int]) -> Outcome {
  if @refusal(action, gone) is some(reason) { return :refused(reason) }
  :merge(_, to) = action else return :done
  var merged = copy self
  merged.change(action)
  :merged(merged.members(to).size - @members(to).size, @signups.size - merged.signups.size)
}

fn Tables.refusal(self, action: Action, gone: [Int]) -> Refusal? {
  number = locks_for(action)[0].0
  if action is :create(_, _) {
    return if @plans.has(number) { :number_taken(number) } else { none }
  }

  if not @plans.has(number) { return :no_plan(number) }
  if gone.has(number) { return :replaced(number) }
  count = @signups.count(signup => signup.1 == number)
  match action {
    :delete(_) | :renumber(_, _) if count > 0 => :has_signups(number, count)
    :renumber(_, to) if @plans.has(to) => :number_taken(to)
    :merge(_, to) if not @plans.has(to) => :no_plan(to)
    :merge(_, to) if gone.has(to) => :replaced(to)
    :merge(from, to) if from == to => :merge_into_itself
    :merge(_, to) if @closed.has(to) => :closed(to)
    :close(_) if @closed.has(number) => :already_closed(number)
    :reopen(_) if not @closed.has(number) => :not_closed(number)
    :sign_up(_, _) if @closed.has(number) => :closed(number)
    :sign_up(person, _) if @signups.has((person, number)) => :already_signed_up(person, number)
    :cancel(person, _) if not @signups.has((person, number)) => :not_signed_up(person, number)
    else => none
  }
}

fn locks_for(action: Action) -> List<(Int, Strength)> {
  match action {
    :create(number, _) | :delete(number) => [(number, :exclusive)]
    :describe(number, _) | :close(number) | :reopen(number) => [(number, :no_key_update)]
    :renumber(from, to) => [(from, :exclusive), (to, :exclusive)]
    :merge(from, to) => [(from, :exclusive), (to, :key_share)]
    :sign_up(_, number) | :cancel(_, number) => [(number, :key_share)]
  }
}

pub fn Session.lock_on(self, number: Int) -> Strength? {
  for strength in [Strength.exclusive, Strength.no_key_update, Strength.key_share] {
    if @locks.has((number, strength)) { return strength }
  }

  none
}

// For a merge, this and `obstacles` only look at the locks.
fn Session.blocks(self, action: Action) -> Bool {
  match action {
    :create(number, _) => @lock_on(number) == :exclusive
    :describe(number, _) | :close(number) | :reopen(number) =>
      @lock_on(number) is some(:no_key_update | :exclusive)
    :delete(number) => @lock_on(number) is not none
    :renumber(from, to) | :merge(from, to) =>
      @lock_on(from) is not none or @lock_on(to) == :exclusive
    :sign_up(person, number) | :cancel(person, number) =>
      @lock_on(number) == :exclusive or @changed_signups.has((person, number))
  }
}

// Each way in which the session blocks the action, in the words of the `blockers` report.
fn Session.obstacles(self, action: Action) -> List<Text> {
  if action is :renumber(from, to) | :merge(from, to) {
    on_new: List<Text> = if from == to { [] } else { @obstacles(:create(to, "")) }
    return @obstacles(:delete(from)) + on_new
  }

  if not @blocks(action) { return [] }
  number = locks_for(action)[0].0
  lock = match (@lock_on(number) else panic("a blocker holds the plan"), action) {
    (:exclusive, _) => "exclusive lock on"
    (_, :sign_up(person, _) | :cancel(person, _)) => "unfinished change to {person}'s sign-up for"
    (:no_key_update, _) => "edit lock on"
    (:key_share, _) => "key-share lock on"
  }

  ["{lock} plan {number}"]
}

// Who blocks the action, and how.
pub fn Model.obstacles(self, name: Str, action: Action) -> List<(Text, Text)> {
  var found = List<(Text, Text)>()
  for other in @sessions {
    if other.name == name { continue }
    for why in other.obstacles(action) { found.push((other.name, why)) }
  }

  if found.is_empty() and action is :merge(from, to) {
    members = @seen_by(@session(name) else panic("it's open")).members(from)
    for other in @sessions {
      if other.name == name { continue }
      for person in members {
        for why in other.obstacles(:sign_up(person, to)) { found.push((other.name, why)) }
      }
    }
  }

  found
}

pub fn Model.blockers(self, name: Str, action: Action) -> List<Text> {
  var names = @obstacles(name, action).map(obstacle => copy obstacle.0)
  names.dedup()
  names
}

pub fn Model.seen_by(self, session: Session) -> Tables {
  if session.snapshot is some(tables) { return tables }
  var tables = copy @committed
  for action in session.done { tables.change(action) }
  tables
}

pub fn Model.session(self, name: Str) -> edit Session? {
  @sessions.first_where(session => session.name == name)
}

// Whether `name` waits for `goal`, directly or through others.
pub fn Model.waits_for(self, name: Str, goal: Str) -> Bool {
  var reached: List<Text> = [name], next = 0
  while next < reached.size {
    if @session(reached[next])?.waiting_for is some(action) {
      blockers = @blockers(reached[next], action)
      if blockers.has(goal) { return true }
      for blocker in blockers { reached.push_unique(blocker) }
    }

    next += 1
  }

  false
}

// A deadlock's circle is left empty, since there may be several.
pub fn Model.run(edit self, name: Str, request: Request) -> List<Event> {
  outcome = @perform(name, request)
  var events: List<Event> = [Event { name, request, outcome }]
  while @next_to_stop_waiting() is some((waiter, action)) {
    @queue.retain(other => other != waiter)
    (@session(waiter) else panic("it's open")).waiting_for = none
    is_free = @blockers(waiter, action).is_empty()
    outcome_now = if is_free { @act(waiter, action) } else { :refused(:would_deadlock) }
    events.push(Event {
      name: waiter,
      request: :act(action),
      outcome: outcome_now,
      has_waited: true,
    })
  }

  events
}

pub fn Model.run_single(edit self, action: Action) -> List<Event> {
  name = "@{@begun}"
  @begin(Session { name, is_single: true })
  @run(name, :act(action))
}

pub fn Model.purge(edit self) -> List<(Int, Text)> {
  var purged = List<(Int, Text)>()
  for number in @committed.closed.keys().sorted() {
    is_held = @sessions.any(session => session.lock_on(number) is not none)
    if is_held or not @committed.members(number).is_empty() { continue }
    purged.push((number, @committed.plans[number]))
    @commit(:delete(number))
  }

  if not purged.is_empty() { @begun += 1 }
  purged
}

pub fn Model.abandon(edit self) -> Int {
  @queue.clear()
  replace(edit @sessions, []).size
}

// The first waiter that has no blockers, or has gained one who's waiting for it.
fn Model.next_to_stop_waiting(edit self) -> (Text, Action)? {
  var found: (Text, Action)? = none
  for name in copy @queue {
    action = copy (@session(name)?.waiting_for else panic("it's in the queue"))
    blockers = @blockers(name, action)
    at = @sessions.find_where(session => session.name == name) else panic("it's open")
    if found is not none {
      @sessions[at].old_blockers.retain(blocker => blockers.has(blocker))
      continue
    }

    gained = blockers.filter(blocker => not @sessions[at].old_blockers.has(blocker))
    if blockers.is_empty() or gained.any(blocker => @waits_for(blocker, name)) {
      found = (name, action)
    }

    @sessions[at].old_blockers = blockers
  }

  found
}

fn Model.perform(edit self, name: Str, request: Request) -> Outcome {
  if request is :begin | :begin_reader {
    if @session(name) is not none { return :refused(:already_open) }
    @begin(Session { name, snapshot: if request is :begin { none } else { some(copy @committed) } })
    return :done
  }

  session = copy (@session(name) else return :refused(:not_open))
  if request is not :roll_back and session.waiting_for is not none {
    return :refused(:still_waiting)
  }

  if request is :act(action) {
    if session.snapshot is not none { return :refused(:read_only) }
    meant = @seen_by(session).plans.keys()
    edit actor = @session(name) else panic("it's open")
    actor.meant = meant
    actor.gone = []
    return @act(name, action)
  }

  @end(name, keeps_writes: request is :commit)
  :done
}

fn Model.act(edit self, name: Str, action: Action) -> Outcome {
  at = @sessions.find_where(session => session.name == name) else panic("it's open")
  blockers = @blockers(name, action)
  if blockers.any(blocker => @waits_for(blocker, name)) {
    @end(name, keeps_writes: false)
    return :deadlock([])
  }

  if not blockers.is_empty() {
    @sessions[at].waiting_for = action
    @sessions[at].old_blockers = blockers
    @queue.push(name)
    return :waits(blockers)
  }

  seen = @seen_by(@sessions[at])
  outcome = seen.outcome(action, @sessions[at].gone)
  if outcome is not :refused(_) {
    @sessions[at].changed_signups.extend(seen.signups_changed_by(action))
    @sessions[at].done.push(action)
    @sessions[at].locks += locks_for(action)
  }

  if @sessions[at].is_single { @end(name, keeps_writes: true) }
  outcome
}

fn Model.begin(edit self, take session: Session) {
  @sessions.push(session)
  @begun += 1
}

fn Model.end(edit self, name: Str, keeps_writes: Bool) {
  session = copy (@session(name) else panic("it's open"))
  if keeps_writes {
    for action in session.done { @commit(action) }
  }

  @sessions.retain(other => other.name != name)
  @queue.retain(other => other != name)
}

fn Model.commit(edit self, action: Action) {
  @committed.change(action)
  if action is :delete(number) | :renumber(number, _) | :merge(number, _) {
    for edit session in @sessions {
      if session.meant.has(number) { session.gone.push(number) }
    }
  }
}

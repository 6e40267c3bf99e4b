// Runs the engine and the model side by side on random scripts.
import bytes
import random
import ./actions { Action, Request }
import ./database { Database }
import ./engine { Engine, Event }
import ./model { Model, Tables }
import ./reports
import ./rows { View }
import ./script { Report, request_text }

// What's done to both the engine and the model.
type Move = named(Text, Request) | single(Action) | purge | abandon

// Picks the moves of a world's next step.
type Chooser = fn(World, Model, edit random.Rng) -> List<Move>

// In a cramped world everyone is in each other's way. A crowded one has long groups and queues, and
// a wide one has many plans that share groups, and long circles of waits. `actions` is how many
// of those are asked for, on average, for each commit. `retires` is whether plans are closed and
// merged. The last three worlds each steer toward something that chance alone seldom reaches.
table World | plans: Int | people: Int | transactions: Int | actions: Int | retires: Bool
    | choose: Chooser {
  cramped   | 3  | 3  | 6  | 7  | false | any_moves
  crowded   | 2  | 40 | 40 | 7  | false | any_moves
  wide      | 12 | 4  | 16 | 30 | false | any_moves
  retiring  | 3  | 3  | 6  | 7  | true  | any_moves
  tangled   | 4  | 6  | 6  | 7  | true  | tangling_moves
  purging   | 5  | 2  | 6  | 7  | true  | purging_moves
  replacing | 3  | 1  | 4  | 4  | true  | replacing_moves
}

fn World.random_action(self, edit rng: random.Rng) -> Action {
  number = rng.below(@plans)
  person = "p{rng.below(@people)}"
  match rng.below(if @retires { 17 } else { 12 }) {
    0..=1 => :create(number, "new {rng.below(100)}")
    2..=3 => :describe(number, "edit {rng.below(100)}")
    4 => :delete(number)
    5 => :renumber(number, rng.below(@plans))
    6..=8 => :sign_up(person, number)
    9..=11 => :cancel(person, number)
    12 => :close(number)
    13..=14 => :reopen(number)
    else => :merge(number, rng.below(@plans))
  }
}

fn World.random_request(self, edit rng: random.Rng, is_open: Bool) -> Request {
  roll = rng.below(20)
  if roll == 0 { return :begin_reader }
  if roll == 1 or (not is_open and roll < 17) { return :begin }
  match rng.below(2 + @actions) {
    0 => :commit
    1 => :roll_back
    else => :act(@random_action(edit rng))
  }
}

fn any_moves(world: World, model: Model, edit rng: random.Rng) -> List<Move> {
  if rng.below(6) == 0 { return [:single(world.random_action(edit rng))] }

  // Now and then this names a single action's transaction, which can be rolled back as it waits.
  name = if rng.below(20) == 0 and rng.choice(model.queue) is some(waiter) {
    copy waiter
  } else {
    "t{rng.below(world.transactions)}"
  }

  [:named(name, world.random_request(edit rng, model.session(name) is not none))]
}

// Has merges wait for members' sign-ups, and keep gaining and losing blockers. It mostly has
// transactions write to the odd plans, and merge the even ones, which unnamed changes keep filling.
fn tangling_moves(world: World, model: Model, edit rng: random.Rng) -> List<Move> {
  if rng.below(10) == 0 { return any_moves(world, model, edit rng) }
  (source, target) = (2 * rng.below(world.plans / 2), 2 * rng.below(world.plans / 2) + 1)
  for number in [source, target] {
    if rng.below(3) > 0 { continue }
    if not model.committed.plans.has(number) { return [:single(:create(number, "again"))] }
    if model.committed.closed.has(number) { return [:single(:reopen(number))] }
  }

  roll = rng.below(20)
  (person, number) = ("p{rng.below(world.people)}", if roll < 9 { source } else { target })
  is_member = model.committed.signups.has((person, number))
  toggle = if is_member { Action.cancel(person, number) } else { :sign_up(person, number) }
  if roll < 7 { return [:single(toggle)] }

  name = if roll < 11 { "holder" } else { "t{rng.below(world.transactions)}" }
  session = model.session(name) else return [:named(name, :begin)]
  merge = Action.merge(source, target)
  request: Request = match roll {
    9..=11 => if rng.below(2) == 0 { :commit } else { :roll_back }
    12..=16 if not session.locks.is_empty() and not model.blockers(name, merge).is_empty() =>
      :act(merge)
    else => :act(toggle)
  }

  [:named(name, request)]
}

// Closes plans in bulk, and purges them.
fn purging_moves(world: World, model: Model, edit rng: random.Rng) -> List<Move> {
  if rng.below(3) > 0 { return any_moves(world, model, edit rng) }
  number = rng.below(world.plans)
  match rng.below(6) {
    0..=2 => [:single(:create(number, "again"))]
    3..=4 => [:single(:close(number))]
    else => [:purge]
  }
}

// Tries to free a number and give it a plan again, which may look just like the old one, or be it.
fn replacing_moves(world: World, model: Model, edit rng: random.Rng) -> List<Move> {
  if rng.below(3) > 0 { return any_moves(world, model, edit rng) }
  (number, other) = (rng.below(world.plans), rng.below(world.plans))
  removals = [
    Action.delete(number),
    :renumber(number, other),
    :merge(number, other),
    :close(number),
  ]

  removal = removals[rng.below(removals.size)]
  arrival = if rng.below(3) > 0 { Action.create(number, "again") } else { :renumber(other, number) }
  name: Text? = if rng.below(3) > 0 { "t{rng.below(world.transactions)}" } else { none }
  var moves: List<Move> = [acting(name, removal)]
  if removal is :close(_) { moves.push(:purge) }
  moves + [acting(name, arrival)]
}

fn acting(name: Text?, action: Action) -> Move {
  if name is some(given) { :named(given, :act(action)) } else { :single(action) }
}

fn tables_in(database: Database, view: View) -> Tables {
  var tables = Tables {}
  for number, plan in database.plans {
    if plan.details(view) is some(details) {
      tables.plans[number] = details.description
      if details.is_closed { tables.closed.add(number) }
    }

    for person, _ in plan.signups {
      if plan.has_signup(person, view) { tables.signups.add((person, number)) }
    }
  }

  tables
}

fn expect_same_state(database: Database, model: Model, world: World) {
  committed = tables_in(database, :latest)
  expect committed.signups.all(signup => committed.plans.has(signup.1))
  expect committed == model.committed
  expect database.transactions.open.size == model.sessions.size
  holders = List.filled_by(world.plans, number => database.holders(number))
  for session in model.sessions {
    tx = database.transactions.named(session.name) else panic("{session.name} isn't open")
    expect tables_in(database, database.view(tx)) == model.seen_by(session)
    expect database.transactions.get(tx).wait?.action == session.waiting_for
    for number, held in holders { expect held.get(tx) == session.lock_on(number) }
  }
}

// Returns a report's lines after its summary, without the spaces that line up the columns.
fn report_lines(database: Database, report: Report) -> List<Text> {
  reports.text(database, report, :latest).lines()[1..].map(line => line.words().list().join(" "))
}

fn expect_same_blockers(database: Database, model: Model) {
  var lines = List<Text>()
  for name in model.queue {
    action = model.session(name)?.waiting_for else panic("it's in the queue")
    lines.push("{name}: {request_text(:act(action))} is blocked by")
    expect not model.waits_for(name, name)  // A deadlock never lasts.
    lines += model.obstacles(name, action).map(((who, why)) => "{who} {why}")
  }

  expect report_lines(database, :blockers) == lines
}

// The model doesn't choose among circles, so this checks the one that the engine named.
fn without_circle(take event: Event, model: Model) -> Event {
  :deadlock(circle) = event.outcome else return event
  :act(action) = event.request else panic("only an action waits")
  expect model.blockers(event.name, action).has(circle[0])
  for at, name in circle {
    expect model.waits_for(name, circle.get(at + 1) else event.name)
  }

  Event { ..event, outcome: :deadlock([]) }
}

// Takes one random step in both, and returns what happened.
fn step(edit engine: Engine, edit model: Model, edit rng: random.Rng, world: World) -> List<Event> {
  // This is rarer in a larger world, which takes longer to fill up again.
  is_abandoned = rng.below(20 * world.transactions) == 0
  moves: List<Move> = if is_abandoned { [:abandon] } else { world.choose(world, model, edit rng) }
  moves.flat_map(move => run_both(edit engine, edit model, move))
}

fn run_both(edit engine: Engine, edit model: Model, move: Move) -> List<Event> {
  var events = List<Event>()
  match move {
    :named(name, request) => {
      events = engine.run(name, request)
      plain_events = events.map(event => without_circle(event, model))
      expect plain_events == model.run(name, request)
    }
    :single(action) => {
      events = engine.run_single(action)
      expect events == model.run_single(action)
    }
    :purge => purge_both(edit engine, edit model)
    :abandon => expect engine.abandon() == model.abandon()
  }

  events
}

fn purge_both(edit engine: Engine, edit model: Model) {
  (shown, blockers) =
    (report_lines(engine.database, :plans), report_lines(engine.database, :blockers))
  last_commit = engine.database.last_commit
  purged = engine.purge().map(((number, description)) => (Int(number), copy description))
  expect purged == model.purge()
  expect purged.all(((number, text)) => shown.has("{number} 0 sign-ups, closed {text}"))
  expect report_lines(engine.database, :blockers) == blockers
  expect engine.database.last_commit == last_commit + Int(not purged.is_empty())
  expect Int(engine.database.transactions.next_id()) == model.begun
}

fn random_run(world: World, seed: u64, steps: Int) -> List<Event> {
  var rng = random.new(seed), engine = Engine(Database()), model = Model {}
  var replayed = Database(), events = List<Event>()
  for _ in 0..steps {
    events += step(edit engine, edit model, edit rng, world)
    if rng.below(10) == 0 { engine.clean_up() }
    expect_same_state(engine.database, model, world)
    expect_same_blockers(engine.database, model)

    // The changes alone rebuild the database, and an engine can go on from a checkpoint of that.
    for change in engine.take_changes() { replayed.apply(change) }
    if rng.below(25) == 0 {
      expect replayed == engine.database
      engine = Engine(bytes.try_decode<Database>(bytes.encode(replayed)) else panic("unreadable"))
    }
  }

  // With nothing open, a cleanup leaves one version of each row, and nothing else.
  _ = engine.abandon()
  engine.clean_up()
  Tables { plans, signups, .. } = model.committed
  expect engine.database.groups.stored.is_empty() and engine.database.plans.size == plans.size
  expect engine.database.count_versions() == plans.size + signups.size
  events
}

test "the engine agrees with the model" (seed: u64) {
  _ = random_run(each(World.cramped, World.retiring), seed, 150)
}

test "it agrees in larger worlds" (seed: u64) {
  set_time_limit(120s)
  _ = random_run(each(World.crowded, World.wide), seed, 300)
}

test "a long run agrees too, and has every kind of outcome" {
  events = random_run(:cramped, 1, 10_000)
  expect events.any(event => event.outcome is :deadlock(_))
  expect events.any(event => event.has_waited and event.outcome is :refused(:has_signups(_, _)))
  expect events.any(event => event.has_waited and event.outcome is :refused(:no_plan(_)))
  expect events.any(
    event => event.has_waited and event.outcome is :done and event.request is :act(:delete(_))
  )
  expect events.any(event => event.outcome is :waits(blockers) and blockers.size > 2)
}

test "a long run in a crowd agrees, with many holders on a plan" {
  set_time_limit(120s)
  events = random_run(:crowded, 1, 3000)
  expect events.any(event => event.outcome is :waits(blockers) and blockers.size > 10)
}

test "a long run on many plans agrees, with circles of four or more" {
  events = random_run(:wide, 1, 5000)
  expect events.any(event => event.outcome is :deadlock(others) and others.size >= 3)
}

test "it agrees where merges gain and lose blockers" (seed: u64) {
  set_time_limit(120s)
  _ = random_run(:tangled, seed, 400)
}

test "a long tangled run agrees, with each way for a merge's wait to end" {
  set_time_limit(120s)
  merges = random_run(:tangled, 1, 20_000).filter(event => event.request is :act(:merge(_, _)))
  woken = merges.filter(event => event.has_waited).map(event => copy event.outcome)
  expect merges.any(event => event.outcome is :deadlock(_))
  expect woken.count(outcome => outcome is :refused(:would_deadlock)) >= 20
  expect woken.any(
    outcome => outcome is :merged(moved, duplicates) and moved > 0 and duplicates > 0
  )
  expect woken.any(outcome => outcome is :refused(:no_plan(_)))
  expect woken.any(outcome => outcome is :refused(:closed(_)))
}

test "it agrees where plans are purged among holders, waiters and readers" (seed: u64) {
  set_time_limit(120s)
  _ = random_run(:purging, seed, 400)
}

test "it agrees where plans are replaced under waiting changes" (seed: u64) {
  set_time_limit(120s)
  _ = random_run(:replacing, seed, 300)
}

test "a long run of replacements agrees, and refuses each kind of change that means a plan" {
  set_time_limit(120s)
  var refused = Set<Text>()
  for event in random_run(:replacing, 1, 30_000) {
    :refused(:replaced(number)) = event.outcome else continue
    is_target = event.request is :act(:merge(from, _)) and from != number
    refused.add(if is_target { "target" } else { request_text(event.request).cut(' ').0 })
  }

  expect refused.keys().sorted().join(" ")
    == "cancel close delete describe merge renumber reopen signup target"
}

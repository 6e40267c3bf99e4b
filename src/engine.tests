fn with_plans() -> Engine {
  var engine = Engine(Database())
  for number in [7, 8] { _ = engine.run_single(:create(number, "A plan")) }
  engine
}

// Begins a transaction with one action, and returns how that went.
pub fn open_with(edit engine: Engine, name: Str, action: Action) -> Outcome {
  _ = engine.run(name, :begin)
  engine.run(name, :act(action))[0].outcome
}

// Ends a transaction, and returns what became of the actions that it let go on.
fn Engine.end_with(edit self, name: Str, request: Request) -> List<(Text, Outcome)> {
  events = @run(name, request)
  expect events[0].outcome == :done
  events[1..].map(event => (event.name, event.outcome))
}

test "a delete runs when its last blocker ends, even one that came later" {
  var engine = with_plans()
  expect open_with(edit engine, "ann", :sign_up("ann", 7)) == :done
  expect open_with(edit engine, "staff", :delete(7)) == :waits(["ann"])
  expect open_with(edit engine, "bob", :sign_up("bob", 7)) == :done
  expect engine.end_with("ann", :roll_back).is_empty()
  expect engine.end_with("bob", :roll_back) == [("staff", :done)]
}

test "an edit doesn't queue behind a delete that waits for sign-ups" {
  var engine = with_plans()
  _ = open_with(edit engine, "ann", :sign_up("ann", 7))
  expect engine.run_single(:delete(7))[0].outcome == :waits(["ann"])
  expect engine.run_single(:describe(7, "Dental"))[0].outcome == :done
  expect engine.end_with("ann", :commit) == [("@3", :refused(:has_signups(7, 1)))]
  expect engine.database.transactions.open.is_empty()
}

test "waiters go on in the order that they came, in a new engine too" {
  var engine = with_plans()
  _ = engine.run("last", :begin)
  for name in ["first", "second"] { _ = open_with(edit engine, name, :describe(7, name)) }
  _ = engine.run("last", :act(:describe(7, "last")))
  if each(true, false) { engine = Engine(copy engine.database) }
  expect engine.end_with("first", :commit) == [("second", :done)]
  expect engine.end_with("second", :commit) == [("last", :done)]
}

test "a waiting transaction can only be rolled back" {
  var engine = with_plans()
  _ = open_with(edit engine, "ann", :sign_up("ann", 7))
  _ = open_with(edit engine, "staff", :delete(7))
  request = each(Request.commit, Request.act(:delete(8)))
  expect engine.run("staff", request)[0].outcome == :refused(:still_waiting)
  expect engine.end_with("staff", :roll_back).is_empty()
  expect engine.end_with("ann", :roll_back).is_empty()
  expect engine.database.details(7, :latest)?.description == "A plan"
}

test "abandoning everything doesn't let a waiting delete through" {
  var engine = with_plans()
  _ = open_with(edit engine, "ann", :sign_up("ann", 7))
  _ = engine.run_single(:delete(7))
  expect engine.abandon() == 2 and engine.database.details(7, :latest)?.description == "A plan"
}

test "the transaction that would close a circle is rolled back, and the others go on" {
  var engine = with_plans()
  _ = open_with(edit engine, "a", :sign_up("ann", 7))
  _ = open_with(edit engine, "b", :describe(8, "Vision"))
  _ = open_with(edit engine, "c", :create(9, "Legal"))
  expect engine.run("b", :act(:delete(7)))[0].outcome == :waits(["a"])
  expect engine.run("c", :act(:describe(8, "Eyes")))[0].outcome == :waits(["b"])

  events = engine.run("a", :act(:sign_up("ann", 9)))
  expect events.map(event => (event.name, event.outcome))
    == [("a", :deadlock(["c", "b"])), ("b", :done)]

  expect engine.database.transactions.named("a") is none
}

test "a circle through a holder that joined during the wait is found too" {
  var engine = with_plans()
  _ = open_with(edit engine, "ann", :sign_up("ann", 7))
  _ = open_with(edit engine, "staff", :create(9, "Legal"))
  _ = engine.run("staff", :act(:delete(7)))
  _ = open_with(edit engine, "bob", :sign_up("bob", 7))
  expect engine.run("bob", :act(:sign_up("bob", 9)))[0].outcome == :deadlock(["staff"])
}

test "a circle of fifty is named in full, and only the one who closes it is rolled back" {
  var engine = Engine(Database())
  for n in 0..50 { _ = open_with(edit engine, "t{n}", :create(n, "A plan")) }
  for n in 0..49 {
    expect engine.run("t{n}", :act(:sign_up("ann", n + 1)))[0].outcome == :waits(["t{n + 1}"])
  }

  events = engine.run("t49", :act(:delete(0)))
  expect events.map(event => (event.name, event.outcome))
    == [("t49", :deadlock(List.filled_by(49, n => "t{n}"))), ("t48", :refused(:no_plan(49)))]

  expect engine.database.transactions.open.size == 49
}

test "finished holders and dead versions don't pile up behind a holder that stays" {
  var engine = with_plans()
  _ = open_with(edit engine, "slow", :sign_up("slow", 7))
  for turn in 0..20_000 {
    // Each overlaps the one before, so that no finished holder is ever first in the group.
    _ = open_with(edit engine, "t{turn}", :sign_up("person{turn}", 7))
    _ = engine.run("t{turn - 1}", :roll_back)
    _ = engine.run_single(:describe(7, "edit {turn}"))
  }

  expect engine.database.groups.stored.size < 5000 and engine.database.count_versions() < 5000
  expect engine.database.plans[7].signups.size < 5000
  expect engine.run_single(:delete(7))[0].outcome == :waits(["slow", "t19999"])
}

// Staff hold plan 9, and their merge waits for a change to Ann's sign-up for plan 8.
fn with_waiting_merge() -> Engine {
  var engine = with_plans()
  _ = engine.run_single(:sign_up("ann", 7))
  _ = open_with(edit engine, "ann", :sign_up("ann", 8))
  _ = open_with(edit engine, "staff", :create(9, "Legal"))
  expect engine.run("staff", :act(:merge(7, 8)))[0].outcome == :waits(["ann"])
  engine
}

test "a merge that a later waiter frees goes on before the rest" {
  var engine = with_waiting_merge()
  _ = open_with(edit engine, "web", :cancel("ann", 7))
  for action in [Action.cancel("ann", 7), Action.sign_up("ann", 7)] {
    _ = engine.run_single(action)
  }

  expect engine.end_with("web", :roll_back) == [("@6", :done), ("staff", :merged(0, 0))]

  expect engine.end_with("staff", :commit) == [("@7", :refused(:no_plan(7)))]
}

test "a merge is refused if someone joins its plan and brings a blocker who waits for it" {
  var engine = with_waiting_merge()
  for action in [Action.create(6, "Old"), Action.sign_up("bob", 6)] {
    _ = engine.run_single(action)
  }

  _ = open_with(edit engine, "cy", :create(10, "Vision"))
  _ = open_with(edit engine, "bob", :sign_up("bob", 8))
  expect engine.run("bob", :act(:delete(10)))[0].outcome == :waits(["cy"])
  expect engine.run("cy", :act(:delete(9)))[0].outcome == :waits(["staff"])
  if each(true, false) { engine = Engine(copy engine.database) }

  events = engine.run_single(each(Action.sign_up("bob", 7), Action.merge(6, 7)))
  expect events[1..].map(event => (event.name, event.outcome))
    == [("staff", :refused(:would_deadlock))]

  expect engine.end_with("staff", :commit) == [("cy", :done)]
}

test "a wait for a merge closes a circle only while the waiter is blocking that merge" {
  var engine = with_waiting_merge()
  if each(true, false) {
    _ = open_with(edit engine, "bob", :sign_up("bob", 7))
    expect engine.run("ann", :act(:delete(9)))[0].outcome == :waits(["staff"])
    expect engine.end_with("bob", :commit) == [("staff", :refused(:would_deadlock))]
  } else {
    expect engine.run("ann", :act(:delete(9))).map(event => copy event.outcome)
      == [:deadlock(["staff"]), :merged(1, 0)]
  }
}

test "of two merges in a circle, the one that gained the blocker is refused" {
  var engine = with_plans()
  _ = engine.run_single(:sign_up("ann", 7))
  _ = engine.run_single(:sign_up("cy", 7))
  _ = open_with(edit engine, "first", :sign_up("bob", 8))
  _ = open_with(edit engine, "second", :sign_up("ann", 8))
  _ = open_with(edit engine, "cy", :sign_up("cy", 8))
  expect engine.run("first", :act(:merge(7, 8)))[0].outcome == :waits(["second", "cy"])
  expect engine.run("second", :act(:merge(7, 8)))[0].outcome == :waits(["cy"])
  expect engine.run_single(:sign_up("bob", 7))[1..].map(event => (event.name, event.outcome))
    == [("second", :refused(:would_deadlock))]
}

test "of two waiting merges of one plan, the second finds it gone" {
  var engine = with_plans()
  _ = open_with(edit engine, "ann", :sign_up("ann", 7))
  for _ in 0..2 { _ = engine.run_single(:merge(7, 8)) }
  expect engine.end_with("ann", :commit) == [("@3", :merged(1, 0)), ("@4", :refused(:no_plan(7)))]
}

// A holder of plan 7 comes and goes. Returns what became of the waiters.
fn Engine.pass_holder(edit self) -> List<(Text, Outcome)> {
  expect open_with(edit self, "holder", :sign_up("holder", 7)) == :done
  @end_with("holder", :roll_back)
}

test "a deadlock is found even if an earlier search found none" {
  var engine = with_waiting_merge()
  _ = open_with(edit engine, "bob", :sign_up("bob", 8))
  expect engine.run("bob", :act(:delete(9)))[0].outcome == :waits(["staff"])
  for _ in 0..2 { expect engine.pass_holder().is_empty() }

  is_bob_joining = each(true, false)
  _ = open_with(edit engine, "web", :sign_up(if is_bob_joining { "bob" } else { "cy" }, 7))
  if not is_bob_joining { _ = engine.run("ann", :act(:delete(9))) }
  expect engine.end_with("web", :commit) == [("staff", :refused(:would_deadlock))]
}

test "a deadlock is found if another merge closed the rest of the circle after the last search" {
  var engine = with_waiting_merge()
  for number in [5, 6] { _ = engine.run_single(:create(number, "Old")) }
  _ = engine.run_single(:sign_up("bob", 5))
  _ = open_with(edit engine, "bob", :sign_up("bob", 6))
  _ = open_with(edit engine, "cy", :sign_up("cy", 5))
  expect engine.run("bob", :act(:delete(9)))[0].outcome == :waits(["staff"])
  expect engine.run("ann", :act(:merge(5, 6)))[0].outcome == :waits(["cy"])
  expect engine.pass_holder().is_empty()

  _ = open_with(edit engine, "web", :sign_up("di", 7))
  expect engine.end_with("cy", :roll_back).is_empty()  // Ann now waits for Bob.
  expect engine.end_with("web", :roll_back) == [("staff", :refused(:would_deadlock))]
}

test "a deadlock is found if the one whom a blocker waits for began to wait after the last search" {
  var engine = with_waiting_merge()
  _ = open_with(edit engine, "bob", :create(10, "Vision"))
  expect engine.run("ann", :act(:delete(10)))[0].outcome == :waits(["bob"])
  expect engine.pass_holder().is_empty()

  _ = open_with(edit engine, "web", :sign_up("di", 7))
  expect engine.run("bob", :act(:delete(9)))[0].outcome == :waits(["staff"])
  expect engine.end_with("web", :roll_back) == [("staff", :refused(:would_deadlock))]
}

test "of two merges that gain a circle at once, the first is refused, whatever was searched before" {
  var engine = Engine(Database())
  for (name, plan) in [("first", 10), ("second", 20)] {
    for action in [Action.create(plan, "Old"), :create(plan + 1, "New"), :sign_up("ann", plan)] {
      _ = engine.run_single(action)
    }

    _ = open_with(edit engine, name, :create(plan + 2, "Held"))
    _ = open_with(edit engine, "writer{plan}", :sign_up("ann", plan + 1))
  }

  // Each merge's writer waits for the other merge. But one merge has a holder, so that's no circle.
  (held, free) = each((10, 20), (20, 10))
  _ = open_with(edit engine, "early", :sign_up("early", held))
  _ = engine.run("first", :act(:merge(10, 11)))
  _ = engine.run("second", :act(:merge(20, 21)))
  expect engine.run("writer10", :act(:delete(22)))[0].outcome == :waits(["second"])
  expect engine.run("writer20", :act(:delete(12)))[0].outcome == :waits(["first"])
  for _ in 0..each(0, 1) {
    _ = open_with(edit engine, "passer", :sign_up("passer", free))
    expect engine.end_with("passer", :roll_back).is_empty()
  }

  _ = engine.run("last", :begin)
  for plan in each([10, 20], [20, 10]) { _ = engine.run("last", :act(:sign_up("last", plan))) }
  expect engine.end_with("early", :roll_back).is_empty()
  if each(true, false) { engine = Engine(copy engine.database) }
  expect engine.end_with("last", :commit) == [("first", :refused(:would_deadlock))]
}

test "a waiting merge's member can leave in the transaction that merges its target away" {
  var engine = with_plans()
  for action in [Action.create(9, "Legal"), :sign_up("ann", 7), :sign_up("ann", 8)] {
    _ = engine.run_single(action)
  }

  _ = open_with(edit engine, "staff", :cancel("ann", 7))
  expect engine.run_single(:merge(7, 8))[0].outcome == :waits(["staff"])
  expect engine.run("staff", :act(:merge(8, 9)))[0].outcome == :merged(1, 0)
  expect engine.end_with("staff", :commit) == [("@6", :refused(:no_plan(8)))]
}

test "a purge leaves a plan that has any kind of unfinished change, until that's rolled back" {
  var engine = with_plans()
  action = each(
    Action.describe(7, "Dental"),
    Action.reopen(7),
    Action.delete(7),
    Action.renumber(7, 9),
    Action.merge(7, 8),
  )

  _ = engine.run_single(:close(7))
  expect open_with(edit engine, "staff", action).is_success()
  before = copy engine.database
  expect engine.purge().is_empty() and engine.database == before
  expect engine.end_with("staff", :roll_back).is_empty()
  expect engine.purge() == [(7, "A plan")]
}

test "a purge leaves the target of an unfinished merge" {
  var engine = with_plans()
  _ = engine.run_single(:sign_up("ann", 7))
  expect open_with(edit engine, "staff", :merge(7, 8)) == :merged(1, 0)
  expect engine.run_single(:close(8))[0].outcome == :done
  expect engine.purge().is_empty()
  expect engine.end_with("staff", :commit).is_empty()
  expect engine.database.members(8, :latest) == ["ann"]
}

// Begins a transaction, and has it do these actions, which all have to go ahead.
fn doing(edit database: Database, name: Str, actions: [Action]) -> TxId {
  database.apply(:begin(name, :explicit))
  tx = database.transactions.named(name) else panic("it has just begun")
  for action in actions {
    :proceed(changes) = decide(database, tx, action) else panic("{name} was held up")
    for change in changes { database.apply(change) }
  }

  tx
}

fn with_dental_plan() -> Database {
  var database = Database()
  database.apply(:commit(doing(edit database, "staff", [:create(7, "Dental")])))
  database
}

test "an unfinished sign-up holds up a delete and a renumber, but not an edit" {
  var database = with_dental_plan()
  ann = doing(edit database, "ann", [:sign_up("ann", 7)])
  staff = doing(edit database, "staff", [:describe(7, "Dental Plus")])
  removal = each(Action.delete(7), Action.renumber(7, 8))
  expect decide(database, staff, removal)
    == :wait([Blocker { tx: ann, number: 7, obstacle: :lock(:key_share) }])

  if each(true, false) {
    database.apply(:commit(ann))
    expect decide(database, staff, removal) == :refuse(:has_signups(7, 1))
  } else {
    database.apply(:roll_back(ann))
    expect decide(database, staff, removal) is :proceed(_)
  }
}

test "a sign-up waits for an unfinished renumber, and then needs the new number" {
  var database = with_dental_plan()
  staff = doing(edit database, "staff", [:renumber(7, 8)])
  ann = doing(edit database, "ann", [])
  expect decide(database, ann, :sign_up("ann", each(7, 8))) is :wait(_)

  database.apply(:commit(staff))
  expect decide(database, ann, :sign_up("ann", 7)) == :refuse(:no_plan(7))
  expect decide(database, ann, :sign_up("ann", 8)) is :proceed(_)
}

test "a transaction's own sign-up keeps it from deleting the plan" {
  var database = with_dental_plan()
  ann = doing(edit database, "ann", [:sign_up("ann", 7)])
  expect decide(database, ann, :delete(7)) == :refuse(:has_signups(7, 1))
}

test "two transactions take turns at the same sign-up" {
  var database = with_dental_plan()
  web = doing(edit database, "web", [:sign_up("ann", 7)])
  phone = doing(edit database, "phone", [])
  expect decide(database, phone, :sign_up("ann", 7))
    == :wait([Blocker { tx: web, number: 7, obstacle: :signup("ann") }])

  database.apply(:commit(web))
  expect decide(database, phone, :sign_up("ann", 7)) == :refuse(:already_signed_up("ann", 7))
}

test "a number that's taken is refused without waiting for its sign-ups" {
  var database = with_dental_plan()
  _ = doing(edit database, "ann", [:sign_up("ann", 7)])
  staff = doing(edit database, "staff", [:create(8, "Vision")])
  expect decide(database, staff, each(Action.create(7, "Again"), Action.renumber(8, 7)))
    == :refuse(:number_taken(7))
}

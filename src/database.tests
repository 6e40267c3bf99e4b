fn Database.open(edit self, name: Str, mode: Mode = :explicit) -> TxId {
  @apply(:begin(name, mode))
  @transactions.named(name) else panic("it has just begun")
}

fn Database.share(edit self, name: Str, number: PlanNumber) -> TxId {
  tx = @open(name)
  @apply(:lock(number, Holder { tx, strength: :key_share }))
  tx
}

fn Database.describe(edit self, number: PlanNumber, description: Str) -> TxId {
  tx = @open("staff")
  @apply(:lock(number, Holder { tx, strength: :no_key_update }))
  @apply(:write_plan(tx, number, Details { description }))
  tx
}

test "holders from before and during an edit keep their locks, however the edit ends" {
  var database = Database()
  database.apply(:commit(database.describe(7, "Dental")))
  ann = database.share("ann", 7)
  staff = database.describe(7, "Dental Plus")
  bob = database.share("bob", 7)
  expect database.holders(7).get(staff) == :no_key_update

  database.apply(each(Change.commit(staff), Change.roll_back(staff)))
  expect database.holders(7) == Map.of([ann, bob], tx => (tx, Strength.key_share))
}

test "a rollback doesn't touch the groups" {
  var database = Database()
  database.apply(:commit(database.describe(7, "Dental")))
  holders = ["ann", "bob", "cy"].map(name => database.share(name, 7))
  stored = copy database.groups.stored

  gone = holders[each(0..3)]
  database.apply(:roll_back(gone))
  expect database.groups.stored == stored
  expect Set.of(database.holders(7).keys()) == Set.of(holders.filter(tx => tx != gone))
}

test "joining a group that two plans share locks only one of them" {
  var database = Database()
  ann = database.share("ann", 7)
  database.apply(:lock(8, Holder { tx: ann, strength: :key_share }))
  expect database.stamp(7) == database.stamp(8)

  _ = database.share("bob", 7)
  expect database.holders(7).size == 2 and database.holders(8).keys() == [ann]
}

test "a reader keeps seeing the version that it began with" {
  var database = Database()
  database.apply(:commit(database.describe(7, "Dental")))
  reader = database.open("report", :reader(database.last_commit))
  database.apply(:commit(database.describe(7, "Dental Plus")))
  expect database.details(7, database.view(reader))?.description == "Dental"
  expect database.details(7, database.view(none))?.description == "Dental Plus"
}

test "a cleanup keeps what an open reader sees, and drops it afterward" {
  var database = Database()
  for text in ["one", "two"] { database.apply(:commit(database.describe(7, text))) }
  reader = database.open("report", :reader(database.last_commit))
  database.apply(:commit(database.describe(7, "three")))
  database.apply(:clean_up)
  expect database.count_versions() == 2
    and database.details(7, database.view(reader))?.description == "two"

  database.apply(:commit(reader))
  database.apply(:clean_up)
  expect database.count_versions() == 1 and database.groups.stored.is_empty()
}

test "a merge is private until it's committed, and a reader never sees it" {
  var database = Database()
  for number in [7, 8] { database.apply(:commit(database.describe(number, "Dental"))) }
  for (person, number) in [("ann", 7), ("bob", 7), ("bob", 8), ("cy", 8)] {
    tx = database.share(person, number)
    database.apply(:write_signup(tx, number, person, true))
    database.apply(:commit(tx))
  }

  reader = database.open("report", :reader(database.last_commit))
  staff = database.share("staff", 8)
  database.apply(:lock(7, Holder { tx: staff, strength: :exclusive }))
  database.apply(:merge(staff, 7, 8, ["ann", "bob"]))
  (apart, merged) = ("7: ann bob, 8: bob cy", "8: ann bob cy")
  expect database.rosters(staff) == merged and database.rosters(none) == apart

  is_committed = each(true, false)
  database.apply(if is_committed { :commit(staff) } else { :roll_back(staff) })
  database.apply(:clean_up)
  expect database.rosters(none) == if is_committed { merged } else { apart }
  expect database.rosters(reader) == apart
}

fn Database.rosters(self, tx: TxId?) -> Text {
  @plans.keys()
    .filter(number => @details(number, @view(tx)) is not none)
    .map(number => "{number}: {@members(number, @view(tx)).sorted().join(" ")}")
    .join(", ")
}

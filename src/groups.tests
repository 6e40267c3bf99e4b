import ./transactions { Transaction }

// Opens transactions with the ids from 0 up to `count`.
fn open_transactions(count: Int) -> Transactions {
  var table = Transactions()
  for number in 0..count { table.begin(Transaction { name: "t{number}" }) }
  table
}

fn sharer(number: Int) -> Holder { Holder { tx: TxId(number), strength: :key_share } }
fn editor(number: Int) -> Holder { Holder { tx: TxId(number), strength: :no_key_update } }
fn deleter(number: Int) -> Holder { Holder { tx: TxId(number), strength: :exclusive } }

fn Groups.of_holders(edit self, holders: [Holder], open: Transactions) -> Stamp {
  var stamp: Stamp = none
  for holder in holders { stamp = @join(stamp, holder, open) }
  stamp
}

test "sharers block a delete but not an edit, in whatever order they and an editor came" {
  open = open_transactions(4)
  var groups = Groups()
  stamp = groups.of_holders([sharer(0), editor(1), sharer(2)], open)
  expect groups.blockers(stamp, sharer(3), open).is_empty()
  expect groups.blockers(stamp, editor(3), open).keys() == [TxId(1)]
  expect groups.blockers(stamp, deleter(1), open)
    == Map.of_pairs([(TxId(0), Strength.key_share), (TxId(2), Strength.key_share)])
}

test "rows with the same holders reuse one group" {
  open = open_transactions(3)
  var groups = Groups()
  first = groups.of_holders([sharer(0), sharer(1), editor(2)], open)
  second = groups.of_holders([sharer(0), sharer(1), editor(2), editor(2)], open)
  expect first == second and groups.stored.size == 3
}

test "a group whose holders have all finished isn't built on" {
  var open = open_transactions(3), groups = Groups()
  stamp = groups.of_holders([sharer(0), editor(1)], open)
  open.end(TxId(0))
  open.end(TxId(1))
  expect groups.join(stamp, sharer(2), open) == groups.join(none, sharer(2), open)
}

test "each of thousands of holders adds one stored entry" {
  open = open_transactions(5000)
  var groups = Groups()
  stamp = groups.of_holders(List.filled_by(5000, number => sharer(number)), open)
  expect groups.stored.size == 5000 and groups.holders(stamp, open).size == 5000
}

test "adopting drops finished holders, and merges groups that differ only in order" {
  var open = open_transactions(4), groups = Groups(), fresh = Groups()
  first = groups.of_holders([sharer(0), sharer(3), editor(1), sharer(2), sharer(0)], open)
  second = groups.of_holders([sharer(2), sharer(1), sharer(0), editor(1)], open)
  open.end(TxId(3))
  adopted = fresh.adopt(groups, first, open)
  expect fresh.adopt(groups, second, open) == adopted and fresh.stored.size == 3
}

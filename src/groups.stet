// The store of holder groups. A plan's row has room for just one reference, its stamp, so all of
// the plan's holders go in a group.
//
// A group is one holder and a reference to the group of all the rest. So the ten-thousandth holder
// costs as little as the first, and a group never changes once it's stored, which lets any number
// of rows and versions refer to it. A plan has at most one "strong" holder, whose lock is stronger
// than key-share, and who always comes first. So a sign-up or an edit only has to look at one.
import ./locks { Strength, conflicts, upgraded }
import ./transactions { Transactions, TxId }

pub type GroupId = Size

// This is none on a row that nobody has locked.
pub type Stamp = GroupId?

pub data Holder { tx: TxId, strength: Strength }
pub data Group { first: Holder, rest: Stamp }

pub type Groups { pub readonly stored: List<Group> = [], ids: Map<Group, GroupId> = Map() }
  claim every id, group in @stored { group.rest is none or is_shared(@stored[..id], group.rest) }
  claim every group, id in @ids { id < @stored.size and @stored[id] == group }

// Only the groups are saved. Their index is made again as they're read.
pub Groups is StandIn {
  fn stand_in(self) -> List<Group> { copy @stored }

  fn from_stand_in(take stored: List<Group>) -> Groups? {
    var groups = Groups()
    for id, group in stored {
      if not is_shared(groups.stored, group.rest) { return none }
      if groups.store(group.first, group.rest) != id { return none }
    }

    groups
  }
}

// Whether the stamp refers to a group that has no strong holder.
fn is_shared(stored: [Group], stamp: Stamp) -> Bool {
  id = stamp else return true
  id < stored.size and stored[id].first.strength == :key_share
}

// This gets smaller at each step along a group.
pub spec fn depth(stamp: Stamp) -> Int {
  if stamp is some(id) { id + 1 } else { 0 }
}

// The lock that a stamp records for a transaction, whether or not that has finished.
pub spec fn recorded(stored: [Group], stamp: Stamp, tx: TxId) -> Strength? {
  decreases depth(stamp)

  id = stamp else return none
  if id >= stored.size { return none }
  group = stored[id]
  if group.first.tx == tx { return group.first.strength }
  rest = group.rest else return none
  if rest < id { recorded(stored, rest, tx) } else { none }
}

// The lock that a transaction holds on a row with this stamp.
pub spec fn Groups.lock_of(self, stamp: Stamp, tx: TxId, transactions: Transactions) -> Strength? {
  if transactions.is_open(tx) { recorded(@stored, stamp, tx) } else { none }
}

pub spec fn Groups.has(self, stamp: Stamp) -> Bool { depth(stamp) <= @stored.size }

pub spec fn Groups.lists_only_begun(self, transactions: Transactions) -> Bool {
  every group in @stored { transactions.has_begun(group.first.tx) }
}

proof fn only_shares(groups: Groups, stamp: Stamp, tx: TxId) {
  require is_shared(groups.stored, stamp)
  claim recorded(groups.stored, stamp, tx) is none | some(:key_share)
  decreases depth(stamp)

  if stamp is some(id) and groups.stored[id].rest is some(rest) { only_shares(groups, rest, tx) }
}

pub fn Groups.new() -> Groups { Groups {} }

// Returns the holders that are still open, each with its strongest lock.
pub fn Groups.holders(self, stamp: Stamp, transactions: Transactions) -> Map<TxId, Strength> {
  claim every tx: TxId { result.get(tx) == @lock_of(stamp, tx, transactions) }

  var found = Map<TxId, Strength>(), next = stamp
  while next is some(id) {
    invariant every tx: TxId {
      @lock_of(stamp, tx, transactions)
        == if found.has(tx) { found.get(tx) } else { @lock_of(next, tx, transactions) }
    }

    decreases depth(next)

    Holder { tx, strength } = @stored[id].first
    if transactions.is_open(tx) and not found.has(tx) { found[tx] = strength }
    next = @stored[id].rest
  }

  found
}

// Returns the holders that keep `wanted` from being granted.
pub fn Groups.blockers(
  self,
  stamp: Stamp,
  wanted: Holder,
  transactions: Transactions,
) -> Map<TxId, Strength> {
  claim every tx: TxId {
    held = @lock_of(stamp, tx, transactions)
    is_blocker = tx != wanted.tx and held is some(strength) and conflicts(strength, wanted.strength)
    result.get(tx) == if is_blocker { held } else { none }
  }

  var found = Map<TxId, Strength>()
  if wanted.strength == :exclusive {
    found = @holders(stamp, transactions)
  } else if @strong_holder(stamp, transactions) is some(strong) {
    if conflicts(strong.strength, wanted.strength) { found[strong.tx] = strong.strength }
  }

  found.swap_remove(wanted.tx)
  found
}

// Returns the holder whose lock is stronger than key-share.
pub fn Groups.strong_holder(self, stamp: Stamp, transactions: Transactions) -> Holder? {
  claim if result is some(strong) {
    strong.strength != :key_share and @lock_of(stamp, strong.tx, transactions) == strong.strength
  }

  claim every tx: TxId {
    result?.tx == tx or @lock_of(stamp, tx, transactions) is none | some(:key_share)
  }

  group = @stored[try stamp]
  prove every tx: TxId { recorded(@stored, group.rest, tx) is none | some(:key_share) } by {
    only_shares(self, group.rest, tx)
  }

  holder = group.first
  if holder.strength != :key_share and transactions.is_open(holder.tx) { holder } else { none }
}

// Whether the group has this transaction's exclusive lock, even if that has just ended.
pub fn Groups.records_exclusive(self, stamp: Stamp, tx: TxId) -> Bool {
  claim result == (recorded(@stored, stamp, tx) == :exclusive)

  group = @stored[stamp else return false]
  proof only_shares(self, group.rest, tx)
  group.first == Holder { tx, strength: :exclusive }
}

// Returns the stamp for a group of the old holders and a new one.
pub fn Groups.join(edit self, stamp: Stamp, holder: Holder, transactions: Transactions) -> Stamp {
  require holder.strength == :key_share or @blockers(stamp, holder, transactions).is_empty()

  // The new holder has its lock, and nobody else's changes.
  claim if transactions.is_open(holder.tx) {
    @lock_of(result, holder.tx, transactions)
      == upgraded((old self).lock_of(stamp, holder.tx, transactions), holder.strength)
  }

  claim every tx: TxId {
    tx == holder.tx
      or @lock_of(result, tx, transactions) == (old self).lock_of(stamp, tx, transactions)
  }

  // No stored group changes, so no other row's locks do.
  claim depth(result) <= @stored.size
  claim @stored.size >= old @stored.size and @stored[..old @stored.size] == old @stored
  claim if (old self).lists_only_begun(transactions) and transactions.is_open(holder.tx) {
    @lists_only_begun(transactions)
  }

  strong = @strong_holder(stamp, transactions)
  var sharers = @sharers(stamp, transactions)
  if strong is some(own) and own.tx == holder.tx {
    return @store(Holder { ..own, strength: upgraded(own.strength, holder.strength) }, sharers)
  }

  if holder.strength != :key_share { return @store(holder, sharers) }
  is_first = sharers is some(id) and @stored[id].first == holder
  if not is_first { sharers = @store(holder, sharers) }
  if strong is some(other) { @store(other, sharers) } else { sharers }
}

// Stores the open holders of a group from another store. They go in a fixed order, so that groups
// with the same holders become one, in whatever order those had joined.
pub fn Groups.adopt(edit self, source: Groups, stamp: Stamp, transactions: Transactions) -> Stamp {
  claim every tx: TxId {
    @lock_of(result, tx, transactions) == source.lock_of(stamp, tx, transactions)
  }

  claim depth(result) <= @stored.size
  claim @stored.size >= old @stored.size and @stored[..old @stored.size] == old @stored
  claim if (old self).lists_only_begun(transactions) { @lists_only_begun(transactions) }

  holders = source.holders(stamp, transactions)
  var ids = holders.keys(), adopted: Stamp = none
  ids.sort_by_int(tx => Int(tx))
  ids.sort_by_int(tx => Int(holders[tx]))  // A strong holder joins last, so it's stored only once.
  for at, tx in ids {
    invariant every other: TxId {
      @lock_of(adopted, other, transactions)
        == if ids[..at].has(other) { holders.get(other) } else { none }
    }

    invariant depth(adopted) <= @stored.size
    invariant if (old self).lists_only_begun(transactions) { @lists_only_begun(transactions) }
    invariant @stored.size >= old @stored.size and @stored[..old @stored.size] == old @stored

    // allow(slow-guard): An exclusive holder is alone in its group, so there's nothing to walk.
    adopted = @join(adopted, Holder { tx, strength: holders[tx] }, transactions)
  }

  adopted
}

// Returns the part of a group that starts at its first open key-share holder. That's how finished
// holders are usually shed, long before a cleanup.
fn Groups.sharers(self, stamp: Stamp, transactions: Transactions) -> Stamp {
  claim is_shared(@stored, result)
  claim every tx: TxId {
    @strong_holder(stamp, transactions)?.tx == tx
      or @lock_of(result, tx, transactions) == @lock_of(stamp, tx, transactions)
  }

  var next = stamp
  while next is some(id) {
    holder = @stored[id].first
    if holder.strength == :key_share and transactions.is_open(holder.tx) { break }
    next = @stored[id].rest
  }

  next
}

// Returns the id of this group, and stores it only if it's new.
fn Groups.store(edit self, first: Holder, rest: Stamp) -> GroupId {
  proved require is_shared(@stored, rest)
  claim result < @stored.size and @stored[result] == Group { first, rest }
  claim every id in old @stored.size..@stored.size { @stored[id].first == first }
  claim @stored.size >= old @stored.size and @stored[..old @stored.size] == old @stored
  claim every tx: TxId {
    recorded(@stored, result, tx)
      == if tx == first.tx { some(first.strength) } else { recorded(old @stored, rest, tx) }
  }

  group = Group { first, rest }
  if @ids.get(group) is some(id) { return id }

  id = @stored.size
  @stored.push(group)
  @ids[group] = id
  id
}

pub proof fn unlisted_has_no_lock(stored: [Group], stamp: Stamp, tx: TxId) {
  require every group in stored { group.first.tx != tx }
  claim recorded(stored, stamp, tx) is none
  decreases depth(stamp)

  if stamp is some(id) and stored.get(id)?.rest is some(rest) and rest < id {
    unlisted_has_no_lock(stored, rest, tx)
  }
}

// A stamp means the same after more groups have been stored.
pub proof fn growth_keeps_groups(earlier: [Group], later: [Group], stamp: Stamp, tx: TxId) {
  require later.size >= earlier.size and later[..earlier.size] == earlier
  require depth(stamp) <= earlier.size
  claim recorded(later, stamp, tx) == recorded(earlier, stamp, tx)
  decreases depth(stamp)

  if stamp is some(id) and earlier[id].rest is some(rest) and rest < id {
    growth_keeps_groups(earlier, later, rest, tx)
  }
}

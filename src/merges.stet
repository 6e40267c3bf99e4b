// The waiting merges, and just who blocks each. That changes as locks come and go, and as people
// join or leave the plan. Following each change saves going through all of the members again.
//
// The fields that are for the search for deadlocks are explained together in src/deadlocks.stet.
import ./database { Database }
import ./decisions
import ./groups { Holder }
import ./needs { NeedIndex }
import ./plans { PlanNumber }
import ./set_map { SetMap }
import ./transactions { TxId }

type Merge {
  from: PlanNumber,
  to: PlanNumber,
  members: Set<Text> = Set(),
  holders: Set<TxId> = Set(),  // Their locks block it.

  // Who has drafts of which members' sign-ups for the target. They block it while no holder does.
  writers: Map<TxId, Set<Text>> = Map(),

  // For the search. A merge whose transaction holds no plan has no waiting blockers noted.
  holds_a_plan: Bool,
  waiting_blockers: Set<TxId> = Set(),  // The holders and writers who are waiting too.
  suspects: Suspects = :only(Set()),
}

// The writers that have come to block a merge since its last turn, and may have been waiting then.
type Suspects = all | only(Set<TxId>)

// A merge goes by the id of its transaction.
pub type Merges {
  waiting: Map<TxId, Merge> = Map(),
  merges_by_need: NeedIndex = SetMap(),

  // For the search: each holder's or writer's merges, of those that hold a plan, and the one merge
  // that's known to have none of its writers waiting for it.
  merges_by_blocker: SetMap<TxId, TxId> = SetMap(),
  pub readonly circle_free: TxId? = none,
}

pub fn Merges.new() -> Merges { Merges {} }

pub fn Merges.has(self, id: TxId) -> Bool { @waiting.has(id) }

// This is false for anything but a waiting merge.
pub fn Merges.is_blocked(self, id: TxId) -> Bool {
  @waiting.get(id) is some(merge) and not (merge.holders.is_empty() and merge.writers.is_empty())
}

// Whether this is a waiting merge that has gained blockers who may be waiting for it.
pub fn Merges.has_suspects(self, id: TxId) -> Bool {
  merge = @waiting.get(id) else return false
  merge.holders.is_empty() and merge.suspects != :only(Set())
}

pub fn Merges.is_suspect(self, id: TxId, blocker: TxId) -> Bool {
  merge = @waiting[id]
  merge.writers.has(blocker) and match merge.suspects {
    :all => true
    :only(writers) => writers.has(blocker)
  }
}

// Notes that none of its suspects is waiting for this merge.
pub fn Merges.dismiss_suspects(edit self, id: TxId) {
  if @has_suspects(id) and @waiting[id].suspects is :all { @circle_free = id }
  @waiting[id].suspects = :only(Set())
}

pub fn Merges.has_writer(self, id: TxId, tx: TxId) -> Bool { @waiting[id].writers.has(tx) }

pub fn Merges.forget_circle_free(edit self) { @circle_free = none }

// Returns the merges that hold a plan and are waiting for `tx`.
pub fn Merges.holders_behind(self, tx: TxId) -> List<TxId> {
  @merges_by_blocker.get(tx).filter(id => @waiting[id].is_blocked_by(tx))
}

// Whether this is a waiting merge that isn't waiting for `tx`, or for anyone who could be.
pub fn Merges.is_dead_end(self, id: TxId, tx: TxId) -> Bool {
  @waiting.get(id) is some(merge)
    and merge.waiting_blockers.is_empty()
    and not merge.is_blocked_by(tx)
}

fn Merge.is_blocked_by(self, tx: TxId) -> Bool {
  if @holders.is_empty() { @writers.has(tx) } else { @holders.has(tx) }
}

pub fn Merges.add(edit self, database: Database, id: TxId, from: PlanNumber, to: PlanNumber) {
  @waiting[id] = Merge { from, to, holds_a_plan: database.transactions.holds_a_plan(id) }
  for blocker in decisions.move_blockers(database, id, from, to) {
    @add_holder(id, blocker.tx)
    if database.transactions.is_waiting(blocker.tx) { @note_waiting_blocker(id, blocker.tx) }
  }

  @merges_by_need.add(:lock(from, :exclusive), id)
  @merges_by_need.add(:lock(to, :key_share), id)
  for person in database.members(from, :own(id)) { @add_member(database, id, person) }
  @dismiss_suspects(id)  // A wait doesn't begin if it would close a circle.
}

pub fn Merges.remove(edit self, id: TxId) {
  merge = @waiting.swap_remove(id) else panic("only a waiting merge is removed")
  if @circle_free == id { @circle_free = none }
  @merges_by_need.remove(:lock(merge.from, :exclusive), id)
  @merges_by_need.remove(:lock(merge.to, :key_share), id)
  for person in merge.members { @merges_by_need.remove(:signup(merge.to, person), id) }
  for tx in merge.holders.keys() + merge.writers.keys() { @merges_by_blocker.remove(tx, id) }
}

pub fn Merges.note_lock(edit self, number: PlanNumber, holder: Holder) {
  if @waiting.is_empty() { return }
  for id in needs.locked_out(@merges_by_need, number, holder.strength) {
    if id != holder.tx { @add_holder(id, holder.tx) }
  }
}

pub fn Merges.note_wait(edit self, tx: TxId) {
  for id in @merges_by_blocker.get(tx) { @note_waiting_blocker(id, tx) }
}

pub fn Merges.note_end_of_wait(edit self, tx: TxId) {
  for id in @merges_by_blocker.get(tx) { @waiting[id].waiting_blockers.swap_remove(tx) }
}

pub fn Merges.note_draft(edit self, tx: TxId, number: PlanNumber, person: Str) {
  if @waiting.is_empty() { return }
  for id in @merges_by_need.get(:signup(number, person)) { @add_writer(id, tx, person) }
}

// Keeps up with those who join or leave a plan, in a transaction that's about to commit.
pub fn Merges.note_commit(edit self, database: Database, tx: TxId) {
  if @waiting.is_empty() { return }
  for number, people in database.transactions.get(tx).written {
    for id in @merges_by_need.get(:lock(number, :exclusive)) {
      for person in people {
        if database.is_member(number, person, :own(tx)) {
          @add_member(database, id, person)
        } else {
          @remove_member(database, id, person)
        }
      }
    }
  }
}

// Forgets a transaction that's about to end. Returns the merges that then need looking at, perhaps
// with repeats.
pub fn Merges.release(edit self, database: Database, tx: TxId) -> List<TxId> {
  if @waiting.is_empty() { return [] }
  var affected = needs.held_up_by(@merges_by_need, database, tx)
  affected.dedup()
  for id in affected {
    edit merge = @waiting[id]
    is_last_holder = merge.holders.size == 1 and merge.holders.has(tx)
    merge.holders.swap_remove(tx)
    merge.writers.swap_remove(tx)
    merge.waiting_blockers.swap_remove(tx)
    if is_last_holder and not merge.waiting_blockers.is_empty() {
      merge.suspects = :all
      if @circle_free != id { @circle_free = none }
    }
  }

  @merges_by_blocker.remove_all(tx)
  affected.retain(id => not @is_blocked(id) or @has_suspects(id))
  affected
}

fn Merges.add_member(edit self, database: Database, id: TxId, person: Str) {
  to = @waiting[id].to
  @waiting[id].members.add(person)
  @merges_by_need.add(:signup(to, person), id)
  writer = database.signup_writer(to, person) else return
  if database.transactions.is_waiting(writer) and not @waiting[id].writers.has(writer) {
    if edit @waiting[id].suspects is :only(writers) { writers.add(writer) }
    @note_waiting_blocker(id, writer)
    @circle_free = none
  }

  @add_writer(id, writer, person)
}

fn Merges.remove_member(edit self, database: Database, id: TxId, person: Str) {
  if not @waiting[id].members.has(person) { return }
  @merges_by_need.remove(:signup(@waiting[id].to, person), id)
  edit merge = @waiting[id]
  merge.members.swap_remove(person)
  if database.signup_writer(merge.to, person) is some(writer) and writer != id {
    merge.writers[writer].swap_remove(person)
    if merge.writers[writer].is_empty() {
      merge.writers.swap_remove(writer)
      if not merge.holders.has(writer) {
        merge.waiting_blockers.swap_remove(writer)
        @merges_by_blocker.remove(writer, id)
      }
    }
  }
}

fn Merges.add_holder(edit self, id: TxId, holder: TxId) {
  edit merge = @waiting[id]
  merge.holders.add(holder)
  if merge.holds_a_plan { @merges_by_blocker.add(holder, id) }
}

fn Merges.add_writer(edit self, id: TxId, writer: TxId, person: Str) {
  if writer == id { return }
  edit merge = @waiting[id]
  merge.writers.get_or_insert(writer, Set()).add(person)
  if merge.holds_a_plan { @merges_by_blocker.add(writer, id) }
}

fn Merges.note_waiting_blocker(edit self, id: TxId, blocker: TxId) {
  edit merge = @waiting[id]
  if merge.holds_a_plan and blocker != id { merge.waiting_blockers.add(blocker) }
}

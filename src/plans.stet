// All that's stored under one plan number: the plan's own row, and the rows of its sign-ups.
import bytes { Bytes }
import ./groups { Stamp }
import ./heads { Head }
import ./rows { CommitNumber, Draft, Row, View }
import ./transactions { TxId }

pub type PlanNumber = Int where it >= 0

// Tells a plan from the others that have had its number, or will.
pub data PlanId { number: PlanNumber, created: CommitNumber }

// A closed plan takes no new sign-ups.
pub data Details { description: Text, is_closed: Bool = false }

// Older files have just the description in this place.
pub Details is Bytes {
  version = 2
  fn upgrade(take old: Text) -> Details { Details { description: old } }
}

// A version with no details says that the plan doesn't exist.
pub data PlanVersion { details: Details?, stamp: Stamp }

pub PlanVersion is Bytes { details as "description" }

pub type Plan {
  pub readonly row: Row<PlanVersion>,
  pub readonly signups: Map<Text, Row<Bool>>,  // whether each person is signed up

  // The last commit that gave this number a plan or took one away, or 0 if an older program made
  // that. So while there's a plan here, it's the commit that created it.
  pub created: CommitNumber = 0,
}
  // No committed sign-up refers to a missing plan.
  claim @row.current.value.details is not none
    or every _, signup in @signups { not signup.current.value }
  // A draft carries the stamp, so the holders keep their locks whether or not it's committed.
  claim if @row.draft is some(draft) { draft.value.stamp == @row.current.value.stamp }

pub Plan is Bytes { is_saved = true }

pub fn Plan.new() -> Plan {
  Plan { row: Row(PlanVersion { details: none, stamp: none }), signups: Map() }
}

pub fn Plan.stamp(self) -> Stamp { @row.current.value.stamp }

pub fn Plan.details(self, view: View) -> read Details? { try (try @row.seen(view)).details }

pub fn Plan.has_signup(self, person: Str, view: View) -> Bool {
  @signups.get(person) is some(signup) and signup.seen(view) == true
}

pub fn Plan.count_signups(self, view: View) -> Int {
  @signups.count((_, signup) => signup.seen(view) == true)
}

pub fn Plan.members(self, view: View) -> List<Text> {
  claim every person: Text { result.has(person) == @has_signup(person, view) }

  @signups.keys().filter(person => @has_signup(person, view))
}

pub spec fn Plan.head(self) -> Head<Details?> {
  committed = @row.current.value.details
  draft = @row.draft else return Head { committed, draft: none }
  Head { committed, draft: Draft { value: draft.value.details, writer: draft.writer } }
}

pub spec fn Plan.signup_head(self, person: Text) -> Head<Bool> { head_in(@signups, person) }

spec fn head_in(signups: Map<Text, Row<Bool>>, person: Text) -> Head<Bool> {
  signup = signups.get(person) else return Head { committed: false, draft: none }
  Head { committed: signup.current.value, draft: signup.draft }
}

// Stamps both versions that may yet turn out to be the newest.
pub fn Plan.restamp(edit self, stamp: Stamp) {
  claim @stamp() == stamp

  @row.current.value.stamp = stamp
  if edit @row.draft is some(draft) { draft.value.stamp = stamp }
}

pub fn Plan.write(edit self, tx: TxId, take details: Details?) {
  claim @stamp() == (old self).stamp()

  @row.write(tx, PlanVersion { details, stamp: @stamp() })
}

pub fn Plan.write_signup(edit self, tx: TxId, person: Str, is_signed_up: Bool) {
  claim @stamp() == (old self).stamp()

  @signups.get_or_insert(person, Row(false)).write(tx, is_signed_up)
}

// Whether these are just the people whose sign-ups the transaction has drafts of.
pub spec fn Plan.are_drafts_of(self, tx: TxId, people: Set<Text>) -> Bool {
  every person: Text { people.has(person) == (@signup_head(person).writer() == tx) }
}

// Publishes a transaction's draft of the plan, if it has one, and of these people's sign-ups.
// The check here never fails in a sound database. It's for a file that the engine didn't write.
pub fn Plan.commit(edit self, tx: TxId, people: Set<Text>, commit: CommitNumber) {
  claim @stamp() == (old self).stamp()
  claim @head() == (old self).head().after_commit(tx)
  claim if (old self).are_drafts_of(tx, people) {
    every person: Text {
      @signup_head(person) == (old self).signup_head(person).after_commit(tx)
    }
  }

  claim before stop_for_orphan() {
    if (old self).are_drafts_of(tx, people) {
      (old self).head().seen_by(tx) is none
        and any person: Text { (old self).signup_head(person).seen_by(tx) }
    }
  }

  will_exist = @details(:own(tx)) is not none
  for person in people {
    invariant if (old self).are_drafts_of(tx, people) {
      every other: Text {
        head = (old self).signup_head(other)
        head_in(@signups, other) == if _rest.has(other) { head } else { head.after_commit(tx) }
      }
    }

    @signups[person].publish(commit)
  }

  if not will_exist and @signups.any((_, signup) => signup.current.value) { stop_for_orphan() }

  if @row.writer() == tx {
    @row.current.value.stamp = none  // The locks move on to the new version.
    @row.publish(commit)
  }
}

fn stop_for_orphan() -> never { panic("a commit would leave a sign-up without its plan") }

// Drops the drafts that `commit` would have published.
pub fn Plan.roll_back(edit self, tx: TxId, people: Set<Text>) {
  claim @stamp() == (old self).stamp()
  claim @head() == (old self).head().after_rollback(tx)
  claim if (old self).are_drafts_of(tx, people) {
    every person: Text {
      @signup_head(person) == (old self).signup_head(person).after_rollback(tx)
    }
  }

  for person in people {
    invariant if (old self).are_drafts_of(tx, people) {
      every other: Text {
        head = (old self).signup_head(other)
        head_in(@signups, other) == if _rest.has(other) { head } else { head.after_rollback(tx) }
      }
    }

    @signups[person].draft = none
  }

  if @row.writer() == tx { @row.draft = none }
}

// Drops the versions that nobody who reads at `horizon` or later can see.
pub fn Plan.prune(edit self, horizon: CommitNumber) {
  claim @stamp() == (old self).stamp()
  claim @head() == (old self).head()
  claim every person: Text { @signup_head(person) == (old self).signup_head(person) }
  claim every commit: CommitNumber {
    if commit >= horizon {
      @details(:as_of(commit)) == (old self).details(:as_of(commit))
    }
  }

  claim every commit: CommitNumber, person: Text {
    if commit >= horizon {
      @has_signup(person, :as_of(commit)) == (old self).has_signup(person, :as_of(commit))
    }
  }

  @row.prune(horizon)
  for _, edit signup in @signups { signup.prune(horizon) }
  @signups.retain((_, signup) => signup.current.value or signup.has_other_versions())
}

// Whether forgetting this number would make no difference to anyone.
pub fn Plan.is_vacant(self) -> Bool {
  @stamp() is none
    and @row.current.value.details is none
    and not @row.has_other_versions()
    and @signups.is_empty()
}

pub fn Plan.count_versions(self) -> Int {
  var count = @row.count_versions()
  for _, signup in @signups { count += signup.count_versions() }
  count
}

// A row with versions. A write makes a draft that only its writer sees, and a commit publishes it.
import ./transactions { TxId }

// Commits are numbered from 1. Version 0 of a row stands for the time before it first existed.
pub type CommitNumber = Int

pub type View =
  | latest               // all that's committed
  | own(TxId)            // the same, with this transaction's drafts on top
  | as_of(CommitNumber)  // this commit and the earlier ones

pub data Version<T> { value: T, since: CommitNumber }
pub data Draft<T> { value: T, writer: TxId }

// `older` is in the order of its commits.
pub data Row<T> { current: Version<T>, older: List<Version<T>> = [], draft: Draft<T>? = none }

pub fn Row.new<T>(take absent: T) -> Row<T> { Row { current: Version { value: absent, since: 0 } } }

// Returns none if the row has no version that's old enough.
pub fn Row.seen(self, view: View) -> read T? {
  match view {
    :own(tx) if @draft is some(draft) and draft.writer == tx => draft.value
    :as_of(commit) if @current.since > commit => {
      at = try @older.find_last_where(version => version.since <= commit)
      @older[at].value
    }
    :latest | :own(_) | :as_of(_) => @current.value
  }
}

pub fn Row.writer(self) -> TxId? { @draft?.writer }

pub fn Row.has_other_versions(self) -> Bool { @draft is not none or not @older.is_empty() }

pub fn Row.count_versions(self) -> Int {
  @older.size + Int(@current.since > 0) + Int(@draft is not none)
}

pub fn Row.write(edit self, writer: TxId, take value: T) {
  require @writer() is none or @writer() == writer

  @draft = Draft { value, writer }
}

pub fn Row.publish(edit self, commit: CommitNumber) {
  draft = @draft.take() else panic("only a draft can be published")
  previous = replace(edit @current, Version { value: take draft.value, since: commit })
  if previous.since > 0 { @older.push(previous) }
}

// Drops the versions that were replaced at or before `horizon`.
pub fn Row.prune<T: Copy + Equal>(edit self, horizon: CommitNumber) {
  claim identical(@current, old @current) and identical(@draft, old @draft)
  claim every commit: CommitNumber {
    if commit >= horizon {
      identical(@seen(:as_of(commit)), (old self).seen(:as_of(commit)))
    }
  }

  if @current.since <= horizon {
    @older = []
  } else if @older.find_last_where(version => version.since <= horizon) is some(oldest_needed) {
    @older.remove_range(0, oldest_needed)
  }
}

test "a draft is private, and a snapshot keeps its version until that's pruned" {
  var row = Row(0)
  for commit in 1..=3 {
    row.write(TxId(commit), commit * 10)
    expect row.seen(:own(TxId(commit))) == commit * 10
    expect row.seen(:own(TxId(9))) == (commit - 1) * 10
    row.publish(commit)
  }

  expect row.seen(:as_of(0)) is none and row.seen(:as_of(1)) == 10 and row.seen(:latest) == 30
  row.prune(2)
  expect row.older.size == 1 and row.seen(:as_of(2)) == 20
}

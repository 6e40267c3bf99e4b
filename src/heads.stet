// For claims only. A row's head is its committed value and its draft: all that can be seen of it
// without a snapshot. A row that isn't stored has the same head as one that was deleted.
import ./rows { Draft }
import ./transactions { TxId }

pub spec data Head<T> { committed: T, draft: Draft<T>? }

pub spec fn Head.writer(self) -> TxId? { @draft?.writer }

pub spec fn Head.seen_by(self, tx: TxId) -> T {
  if @draft is some(draft) and draft.writer == tx { draft.value } else { @committed }
}

pub spec fn Head.after_write(self, writer: TxId, value: T) -> Head<T> {
  Head { committed: @committed, draft: Draft { value, writer } }
}

pub spec fn Head.after_commit(self, tx: TxId) -> Head<T> {
  if @writer() == tx { Head { committed: @seen_by(tx), draft: none } } else { self }
}

pub spec fn Head.after_rollback(self, tx: TxId) -> Head<T> {
  if @writer() == tx { Head { committed: @committed, draft: none } } else { self }
}

# holdplan

A versioned storage engine for benefit plans and their sign-ups, and a command that drives it.
Thousands of unfinished sign-ups can hold one plan. They keep it from being deleted or renumbered,
while staff go on editing its description.

    stet build
    tmp/main tmp/db examples/enrollment.txt    # runs a script on the database in the folder tmp/db
    echo plans | tmp/main tmp/db               # with no script, it reads standard input

Part of what that script prints:

    staff: describe 7 Dental -> ok
    inspect 7 -> 2 versions
      commit 1        group 3  Dentl
      draft by staff  group 3  Dental
      and 3 holders
      ann    key-share
      bob    key-share
      staff  edit
    staff: renumber 7 70 -> waits for ann, bob
    ann: rollback -> ok
    blockers -> 1 waiting change
      staff: renumber 7 70 is blocked by
        bob  key-share lock on plan 7
    bob: rollback -> ok
    staff: renumber 7 70 -> after waiting, ok

## Scripts
A script has a statement on each line, and a line that starts with `#` is a comment. `NAME:` before
a statement says which transaction it's part of. A change with no name gets a transaction of its
own, such as `@4`, which commits as soon as the change is done.

| Statement | What it does | Its lock on the plan |
|-|-|-|
| `NAME: begin`, `NAME: commit`, `NAME: rollback` | Starts or ends a transaction | |
| `NAME: begin read-only` | Starts one that keeps seeing the data as it is now | |
| `signup PERSON PLAN`, `cancel PERSON PLAN` | Adds or removes a sign-up | key-share |
| `describe PLAN DESCRIPTION` | Edits a description | edit |
| `close PLAN`, `reopen PLAN` | Stops new sign-ups, or allows them again | edit |
| `create PLAN DESCRIPTION`, `delete PLAN`, `renumber PLAN NEW-NUMBER` | Adds, removes or moves a plan | exclusive |
| `merge PLAN TARGET` | Moves a plan's members to the target, and deletes the plan | exclusive, and key-share on the target |
| `purge` | Deletes every closed plan that has no sign-ups and no holders. It never waits | exclusive |
| `plans`, `signups PLAN` | Lists what's committed, or with a name, what that transaction sees | |
| `blockers` | Lists each waiting change, and everyone who blocks it | |
| `inspect PLAN` | Lists a plan's versions, their stamps and its holders | |
| `groups`, `transactions` | Lists the groups that are on plans, or the open transactions | |
| `cleanup` | Drops finished holders and dead versions. This also happens by itself | |
| `abandon` | Rolls back every open transaction | |

Key-share conflicts only with exclusive, and edit with edit and exclusive. A change that's blocked
doesn't stop the script: it runs when it has no blockers left. Open transactions, with their locks and
waits, last from one run to the next and through a kill. A line is on disk before its result is printed.
Several runs can be open on one folder, in different terminals or in one pipeline. A run that waits
for its input or output lets the others in, so scripts that run together need different names for
their transactions.

A waiting change means the plans that its transaction saw when it was given, a merge's target
included. Such a plan is gone for good once a delete, purge, merge or renumber of it is committed. If
its number has a plan again when the change would run, the answer is `refused: plan 9 was replaced`.
A number that had no plan, and the new number of a `create` or `renumber`, are taken as they are then.

A line is run only once its newline has arrived, and a carriage return alone isn't one. If the input
ends inside a statement, that line isn't run, the lines before it stand, and the exit code is 2. This
goes for all standard input, even `< file`, and for a script that's a pipe. Only an ordinary file
that's named as the script needs no last newline.

A script that's an ordinary file, named or given by `< file`, is read whole into memory as the run
starts, before it waits for its turn. What happens to the file after that makes no difference. If it
changes while it's being read, no line is run, and the exit code is 2.

**A file that's caught half written can't be told from a finished one,** and is run as it stands: empty,
cut short, or part old and part new. And a change during the reading is seen only by the file's size and
time. So one that keeps both is missed, as within a tick of the disk's clock, and so is any change to
`< file` on a system with no /dev/stdin. To be safe, write a script under another name, and then rename it.

The exit code is 0, or 1 if a statement was refused or deadlocked, 2 for a bad command line or
script, and 3 if the database or the output failed.

## Retiring a plan
Close it, so that nobody else joins, and then merge it into another:

    @7: close 7 -> ok
    @8: signup dan 7 -> refused: plan 7 is closed
    @9: merge 7 8 -> waits for ann
    ann: commit -> ok
    @9: merge 7 8 -> after waiting, ok, 2 sign-ups moved, 1 duplicate dropped

Others see a close only once it's committed, so don't put it in the merge's transaction. Sign-ups that
were made earlier can still commit, and the merge waits for them. It then waits for any unfinished
change to a member's sign-up for the target. Someone who was on both plans is a duplicate, and ends up
on the target once. If a waiting merge gains a blocker who's waiting for it, it's refused with
`it would deadlock`, and its transaction goes on.

A plan with members can't be renumbered. To give plan 7 the number 70, create that and merge into it:

    close 7
    staff: begin
    staff: create 70 Dental
    staff: merge 7 70
    staff: commit

If the merge has to wait, commit once it has run. The new plan is open.

## Clearing out empty plans
`purge` deletes the plans that `plans` shows as `0 sign-ups, closed`, all in one commit, and lists them:

    purge -> deleted 2 plans
      9    Legal
      120  Pet care

**It leaves a plan that an open transaction holds,** as with an unfinished sign-up, edit or reopen.
Such a plan is still in `plans` afterward, and `inspect` shows its holders. Purge again once they've
ended. Like `cleanup`, a purge can't be part of a transaction.

## Recovery
A killed or open run's file ends in a log, with a batch of changes for each write. If the log's end is
torn, cut short or damaged, a run keeps the whole batches before it, and says so on standard error:

    holdplan: recovery dropped an unfinished or damaged end of the log, from byte 576 to byte 585

Those are the size of the part that's kept, and the size that the file had. Standard output and the
exit code don't change. A torn write was never reported, but a bad copy looks the same, and may have
lost lines that were. **A cut that falls exactly between two batches goes unnoticed,** and so does one
just before the first.

A recovery that fails gives its error and exit code 3, even as a run ends. If only a run's last
checkpoint fails, the log still has everything. That's a warning, and the exit code doesn't change.

Folders from older versions of the program still open, but those versions can't read a plan that this
one has saved.

## How it works
Each plan row is stamped with the id of a stored holder group (src/groups.stet), and a new version
carries the stamp (src/plans.stet). A group is one holder plus a reference to the group of the rest,
so adding a holder stores one or two entries, and a group that exists already is reused. Ending a
transaction changes no group, since a holder counts only while it's open. A cleanup copies the open
holders to fresh groups, and plans with the same holders then share one. Waiting changes are indexed
by what they need (src/waiters.stet), so a transaction that ends visits only those that it blocked.
A waiting merge's blockers are followed as they change (src/merges.stet).

The whole database is kept in memory, and in one file: a checkpoint and then a log
(src/storage.stet). 5,000 sign-ups on each of three plans take about 0.02 s, and 200,000 take 1.2 s
and 370 MB. A queue of open transactions that all edit one plan is slower, since each commit tries
the rest again: 5,000 take 4 s. When two open runs alternate, each reads and rewrites the whole file.

A merge of 50,000 members that waits for as many holders or unfinished changes takes under a second in
all, with or without other merges waiting. A search for a deadlock is made only when a new blocker is
itself waiting, and not if that's a merge whose own blockers aren't. It visits just those who hold a
plan and wait behind the transaction (src/deadlocks.stet), however much any of them has changed. So it's
slow only if thousands of such searches each have thousands of those to visit.

A purge looks at every plan. Deleting 10,000 takes about 0.02 s, and 1,000,000 about a second.

## How sure this is
**Proved,** for any database that the engine can reach from an empty one:
- No committed sign-up refers to a missing plan. The locks alone see to that, so no commit ever has
  to be stopped for it. Two transactions never hold conflicting locks.
- A change is held up just when another transaction is in its way. So others' unfinished sign-ups never
  hold up an edit, a close or a reopen, and always hold up a delete, a renumber or a merge of their plan.
- Otherwise a valid change is done, and its transaction sees the result. An invalid one, such as a
  renumber onto a number that's taken, is refused. The same goes for a waiting change when it's tried
  again, apart from the next rule. That it does get tried again is only tested.
- A change that starts to wait notes just those of its plans that its transaction sees, and it never
  goes ahead if one of their numbers has a plan that another commit created. A commit counts as
  creating a plan just where it has written with an exclusive lock. That the note and the plan's record
  of that commit then stay as they are, and that every replacement is such a commit, are only tested.
- A merge loses nobody and invents nobody. Its transaction then sees the plan gone, and on the target
  just those whom it saw on either.
- No `signup` or `merge` goes ahead onto a plan that its transaction sees as closed. `describe` and
  `renumber` keep a plan closed, and `create` makes an open one.
- A change that goes ahead asks for exactly its locks in the table above, and its own writes. That it
  ends up locking and writing nothing else is only tested.
- A sign-up holds its plan, a merge holds its target, and a transaction keeps its locks until it ends.
- A statement that's refused or has to wait takes no lock, and writes no plan or sign-up. For one
  that's refused after waiting, this is proved of the refusal itself, and the rest is only tested.
- A rollback releases its own locks, and leaves every other holder's lock on every plan exactly as
  it was, except that a waiter which it wakes may gain some. No other statement takes away another
  transaction's lock either, apart from `abandon`.
- A purge has its own rules, in place of those for a change. It deletes just the plans that are
  committed as closed, with no sign-ups and no holders, and lists just their numbers. The deletes are
  committed, and every other plan, sign-up and lock is as it was.
- A purge never waits, and ends nobody's transaction or wait. Nobody loses a plan that their
  unfinished work has reopened or signed someone up for.
- A cleanup changes no lock, and no plan or sign-up that anyone sees, even a read-only transaction.
- The list behind `blockers` has everyone who blocks a change now, and nobody else. Someone who's
  changing a member's sign-up for a merge's target is listed only once no lock is in that merge's way.
- Results are printed only after a write to the log has been synced, if the engine has listed any
  changes to save. That it lists them all, and that the write holds them, are only tested.
- A run whose recovery fails never ends as a success. Its exit code and message are only tested.

**Where the proofs stop.** Apart from the last two, they're about the engine, from a parsed statement to its outcome. They
don't show that a database read from its file is the one that was saved, and its locks and drafts
are then taken on trust. They cover calls that return, and the only panic that they rule out in the
engine is the stopped commit. src/rules.stet and src/soundness.stet have the exact terms.

**Checked at run time,** in case a file isn't what the engine wrote. A checkpoint is refused if it has
a committed sign-up without its plan, a stamp without its group, or a holder that never began. A
commit that would leave a sign-up without its plan stops the program before it's saved. Before each
write, a run checks that the file is as it left it.

**Only tested:**
- That waiters are woken, and in order; deadlocks, and when a merge is refused for one; `abandon`;
  finding a transaction by its name; that a `commit` or an unnamed change keeps its writes and a
  `rollback` drops them; what a read-only transaction sees; that others see all of a merge or none; a
  merge's counts; which refusal comes first; that a cleanup frees space; and the text of `blockers`.
  These are compared with a plain model on random scripts, with up to 12 plans or 40 named
  transactions. Those with closes and merges have up to 4 plans and 7 named transactions.
- That a purge is one commit with one `@` number; its answer's order and descriptions; that `plans`
  showed those plans as empty and closed; that it frees no waiter; and that an earlier reader still
  sees them. These are compared with the model too, with 5 plans. A purge is also tested with simulated
  kills, power cuts and disk failures, beside another run, and for its time with 10,000 plans.
- That a waiting change is refused just when its plan was replaced, by any kind of change, and that
  reason's place among the others. These are compared with the model too, with 3 plans, and tested with
  a simulated kill at each line, and on a folder that an older program left.
- That the file brings back the same database, and recovery: with a simulated kill, power cut or disk
  failure at each file operation, and with real kills among sign-ups, commits, rollbacks, renumbers,
  closes, merges and woken waiters. One test opens a file that the older program left at a kill.
- That recovery says what it drops, with a cut at every byte of a log, and with those same simulated
  failures during recovery, whether at a run's start, at a later turn or at its end.
- That a line which was cut short isn't run, with a cut at every byte of a script.
- That an overwritten script is run as one version or stops, with an overwrite before each file
  operation, and with a real file that's given in five ways.
- That runs which share a folder lose nothing, and that one which is waiting lets the others in.
- That 100,000 holders and as many waiters don't slow other statements down, and the time that
  a merge of 50,000 takes, and that sign-ups take around two large transactions that are waiting.
- Reusing groups, reading scripts, and the other reports.

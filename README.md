# holdplan

holdplan is a small database of benefit plans and the people who sign up for them, with a command
that drives it. It's made for open enrollment, when thousands of unfinished sign-ups refer to the
same few plans. Each of them keeps its plan from being deleted or renumbered, while staff can still
fix the plan's description without waiting.

## Running an enrollment
Run `stet build`, which writes the program to tmp/main. Its command line is `tmp/main FOLDER [SCRIPT]`.
It keeps a database in the folder, which it makes if need be, and runs the statements in the script,
or in standard input if you name none.

In this script, Ann and Bob each begin a *transaction*, which is work that counts only once it's
committed. While their sign-ups are unfinished, staff fix a typo, and then try to delete the plan.

```sh
tmp/main tmp/db <<'END'
create 7 Dentl
ann: begin
ann: signup ann 7
bob: begin
bob: signup bob 7
describe 7 Dental
delete 7
blockers
END
```

The program repeats each statement with its answer. The edit goes ahead, but the delete has to wait.

```output
@0: create 7 Dentl -> ok
ann: begin -> ok
ann: signup ann 7 -> ok
bob: begin -> ok
bob: signup bob 7 -> ok
@3: describe 7 Dental -> ok
@4: delete 7 -> waits for ann, bob
blockers -> 1 waiting change
  @4: delete 7 is blocked by
    ann  key-share lock on plan 7
    bob  key-share lock on plan 7
```

The two transactions and the waiting delete are all saved, so a later run can finish them. Here Bob
gives up and Ann commits. The delete then has its turn, and is refused, since the plan has a member.

```sh
tmp/main tmp/db <<'END'
bob: rollback
ann: commit
plans
END
```

```output
bob: rollback -> ok
ann: commit -> ok
@4: delete 7 -> after waiting, refused: plan 7 has 1 sign-up
plans -> 1 plan
  7  1 sign-up  Dental
```

The exit code is 0, or 1 if a statement was refused or deadlocked, 2 for a bad command line or
script, and 3 if the database or the output failed. It can be 0 while a change is still waiting, so
read the answers as well.

## Statements
A script has a statement on each line, and a line that starts with `#` is a comment. `NAME:` before
a statement says which transaction it's part of. A change with no name gets a transaction of its
own, such as `@4`, which commits as soon as the change is done.

Each change takes a *lock* on its plan, and its transaction is then a *holder* of that plan until it
ends. A lock has one of three strengths. Key-share conflicts only with exclusive, edit conflicts with
edit and exclusive, and exclusive conflicts with all three. A change that meets a conflicting lock
waits, and runs when it has no blockers left.

| Statement | What it does | Its lock on the plan |
|-|-|-|
| `NAME: begin`, `NAME: commit`, `NAME: rollback` | Starts or ends a transaction | |
| `NAME: begin read-only` | Starts one that keeps seeing the data as it is now | |
| `signup PERSON PLAN`, `cancel PERSON PLAN` | Adds or removes a sign-up | key-share |
| `describe PLAN DESCRIPTION` | Edits a description | edit |
| `close PLAN`, `reopen PLAN` | Stops new sign-ups, or allows them again | edit |
| `create PLAN DESCRIPTION` | Adds a plan, which is open | exclusive |
| `delete PLAN`, `renumber PLAN NEW-NUMBER` | Removes or moves a plan that has no members | exclusive |
| `merge PLAN TARGET` | Moves a plan's members to the target, and deletes the plan | exclusive, and key-share on the target |
| `purge` | Deletes every closed plan that has no sign-ups and no holders | exclusive |
| `plans`, `signups PLAN` | Lists what's committed, or with a name, what that transaction sees | |
| `blockers` | Lists each waiting change, and everyone who blocks it | |
| `transactions` | Lists the open transactions | |
| `inspect PLAN`, `groups` | Shows how versions and holders are stored (see "How it works") | |
| `cleanup` | Frees the space of finished holders and old versions, as also happens by itself | |
| `abandon` | Rolls back every open transaction | |

Neither a wait nor a refusal stops the script. Open transactions last from one run to the next, and
through a kill, with their locks and waits. A line is on disk before its answer is printed.

**A script that reuses a name can commit an earlier run's open transaction.** Say that one run ends
after `s: begin` and `s: delete 7`, and the next has `s: begin`, `s: describe 8 Eyes` and `s: commit`.
Its `begin` is refused, but the rest goes on, and its commit deletes plan 7 too. So give each script
its own names, or check `transactions` first.

Several runs can be open on one folder, in different terminals or in one pipeline. A run that waits
for its input or output lets the others in, and they all share the same transaction names.

A waiting change means the plans that its transaction saw when it was given, a merge's target
included. Such a plan is gone for good once a delete, purge, merge or renumber of it is committed. If
its number has a plan again when the change would run, the answer is `refused: plan 9 was replaced`.
A number that had no plan, and the new number of a `create` or `renumber`, are taken as they are then.

## Looking after plans
### Retiring a plan
Close the plan, so that nobody else joins, and then merge it into another. This is part of such a run:

    @7: close 7 -> ok
    @8: signup dan 7 -> refused: plan 7 is closed
    @9: merge 7 8 -> waits for ann
    ann: commit -> ok
    @9: merge 7 8 -> after waiting, ok, 2 sign-ups moved, 1 duplicate dropped

Others see a close only once it's committed, so don't put it in the merge's transaction. Sign-ups that
were made earlier can still commit, and the merge waits for them. It then waits for any unfinished
change to a member's sign-up for the target. Someone who was on both plans is a duplicate, and ends up
on the target once. If a waiting merge gains a blocker who's waiting for it, it's refused with
`it would deadlock`, and its transaction goes on.

### Renumbering a plan that has members
`renumber` refuses such a plan, so create the new number and merge into it. **Don't put those steps
and their commit in one script.** If the number is taken, only the `create` is refused, and the members
end up on somebody else's plan. These shell commands give plan 7 the number 70, and take each step only
if the one before it answered `ok`:

```sh
step() {
  answer=$(echo "move70: $1" | tmp/main tmp/db)
  echo "$answer"
  case "$answer" in "move70: $1 -> ok"*) true ;; *) false ;; esac
}

if step begin; then
  step 'create 70 Dental' && step 'merge 7 70' && step commit || step rollback
fi
```

```output
move70: begin -> ok
move70: create 70 Dental -> ok
move70: merge 7 70 -> ok, 1 sign-up moved, 0 duplicates dropped
move70: commit -> ok
```

If a step is refused or has to wait, they roll back, and every plan stays as it was. If unfinished
sign-ups keep holding up the merge, close plan 7, let them end, and try again. The new plan is open.

### Clearing out empty plans
`purge` deletes the plans that `plans` shows as `0 sign-ups, closed`, all in one commit, and lists them:

    purge -> deleted 2 plans
      9    Legal
      120  Pet care

It never waits, so **it leaves a plan that an open transaction holds,** as with an unfinished sign-up,
edit or reopen. Its answer doesn't name such a plan, but it's still in `plans`, and `inspect` shows its
holders. Purge again once they've ended. Like `cleanup`, a purge can't be part of a transaction.

## Backups
The whole database is the one file `database` in its folder, open transactions included. To make a
backup, copy that file while no run is open:

```sh
cp tmp/db/database tmp/backup
```

**Hard links, as `cp -al` makes, aren't a backup.** The program adds to the file in place, so later
changes reach the links too.

To restore a backup, end every run, copy the backup into the folder, and rename it into place. All
that was done since the backup is lost, and the transactions that were open then are open again.

```sh
mkdir -p tmp/db && cp tmp/backup tmp/db/restored && mv tmp/db/restored tmp/db/database
```

A folder that has lost its file opens as a new, empty database, with no warning.

Folders from older versions of the program still open, but those versions may not be able to read one
that this version has saved. In a folder from before `close`, every plan is open. A change that was
left waiting by a version from before `was replaced` may act on any plan that has its number.

## Scripts that are cut short or overwritten
A line is run only once its newline has arrived, and a carriage return alone isn't one. If the input
ends inside a statement, that line isn't run, the lines before it stand, and the exit code is 2. This
goes for standard input, even `< file`, and for a script that's a pipe. Only an ordinary file that's
named as the script needs no last newline.

A script that's an ordinary file, named or given by `< file`, is read whole into memory as the run
starts, before it waits for its turn. What happens to the file after that makes no difference. If it
changes while it's being read, no line is run, and the exit code is 2.

**A file that's caught half written can't be told from a finished one,** and is run as it stands: empty,
cut short, or part old and part new. And a change during the reading is seen only by the file's size and
time. So one that keeps both is missed, as within a tick of the disk's clock, and so is any change to
`< file` on a system with no /dev/stdin. To be safe, write a script under another name, and then rename it.

## Recovery after a kill
The file starts with a *checkpoint*, which is a whole copy of the database. A run adds its changes to a
*log* after that, in batches, and replaces both with a new checkpoint now and then, and as it ends. So
only a killed or open run's file has a log. If the log's end is torn, cut short or damaged, the next run
keeps the whole batches before it, and says so on standard error:

    holdplan: recovery dropped an unfinished or damaged end of the log, from byte 576 to byte 585

Those are the size of the part that's kept, and the size that the file had. Standard output and the
exit code don't change. A torn write was never reported, but a bad copy looks the same, and may have
lost lines that were. **A cut that falls exactly between two batches goes unnoticed,** and so does one
just before the first.

A recovery that fails gives its error and exit code 3, even as a run ends. If only a run's last
checkpoint fails, the log still has everything. That's a warning, and the exit code doesn't change.

## How it works
A plan is stored as a row with several *versions*. A change makes a *draft*, which is a version that
only its own transaction sees until it commits. The plan's holders are stored apart from it, as a
*group*, and the row has just that group's id, which is called its *stamp*. A new version carries the
stamp along, so an edit leaves every sign-up's lock in place. To see all of these, run
`tmp/main tmp/example examples/enrollment.txt`, whose output includes this:

    inspect 7 -> 2 versions
      commit 1        group 3  Dentl
      draft by staff  group 3  Dental
      and 3 holders
      ann    key-share
      bob    key-share
      staff  edit

A group is one holder plus a reference to the group of the rest. So adding a holder stores one or two
entries, and a group that exists already is reused. Ending a transaction changes no group, since a
holder counts only while it's open. A cleanup copies the open holders to fresh groups, and plans with
the same holders then share one. Waiting changes are indexed by what they need, so a transaction that
ends visits only those that it blocked. AGENTS.md says where each part is in the source.

### Speed and memory
The whole database is kept in memory. It takes about 0.02 s to make 5,000 sign-ups on each of three
plans, and 1.2 s and 370 MB to make 200,000. A merge of 50,000 members that waits for as many holders or
unfinished changes takes under a second in all, with or without other merges waiting. A purge looks at
every plan, and takes about 0.02 s to delete 10,000, or a second for 1,000,000.

Three things can be slow:
- When open transactions queue to edit one plan, each commit tries the rest again. A queue of 5,000
  takes 4 s.
- When two open runs alternate, each reads and rewrites the whole file.
- A wait for someone who is also waiting may need a search for a deadlock. That visits those who hold a
  plan and wait behind the transaction, so it's slow if thousands of searches each visit thousands.

## What is proved, and what is only tested
The *engine* is the part that takes a parsed statement to its outcome. The proofs about it hold for any
database that it can reach from an empty one. They cover calls that return, and the only panic that they
rule out is that of a commit which would leave a sign-up without its plan. src/rules.stet,
src/purge_rules.stet, src/comparisons.stet and src/soundness.stet have their exact terms.

### Locks and waits
These are proved:
- No committed sign-up refers to a missing plan. The locks alone see to that, so no commit ever has
  to be stopped for it.
- Two transactions never hold conflicting locks. A sign-up holds its plan, a merge holds its target,
  and a transaction keeps its locks until it ends.
- A change is held up just when another transaction is in its way. So others' unfinished sign-ups never
  hold up an edit, a close or a reopen, and always hold up a delete, a renumber or a merge of their plan.
- A rollback releases its own locks, and leaves every other holder's lock on every plan exactly as
  it was, except that a waiter which it wakes may gain some. No other statement takes away another
  transaction's lock either, apart from `abandon`.
- The list behind `blockers` has everyone who blocks a change now, and nobody else. Someone who's
  changing a member's sign-up for a merge's target is listed only once no lock is in that merge's way.

It's only tested that waiting changes are tried again, and in order, that deadlocks are found and the
right change gives way, and that `abandon` works.

### What statements do
These are proved:
- A valid change that nobody blocks is done, and its transaction sees the result. An invalid one, such
  as a renumber onto a number that's taken, is refused. The same goes for a waiting change when it's
  tried again, apart from the next rule.
- A change that starts to wait notes which of its plans its transaction sees, and which commit created
  each. It never goes ahead if one of their numbers has a plan that another commit created. A commit
  counts as creating a number's plan just where it has written with an exclusive lock.
- A change that goes ahead asks for exactly its locks in the table above, and its own writes. A
  statement that's refused or has to wait takes no lock, and writes no plan or sign-up.
- No `signup` or `merge` goes ahead onto a plan that its transaction sees as closed. `describe` and
  `renumber` keep a plan closed, and `create` makes an open one.
- A merge loses nobody and invents nobody. Its transaction then sees the plan gone, and on the target
  just those whom it saw on either.
- A purge has its own rules, in place of those for a change. It deletes and lists just the plans that
  are committed as closed, with no sign-ups and no holders. The deletes are committed, and every other
  plan, sign-up, lock, transaction and wait is left in place. Nobody loses a plan that their unfinished
  work has reopened or signed someone up for.
- A cleanup changes no lock, and no plan or sign-up that anyone sees, even a read-only transaction.

These are only tested:
- A name leads to the right transaction. A `commit` or an unnamed change keeps its writes, and a
  `rollback` drops them.
- A change ends up locking and writing nothing but what it asked for. When one is refused after waiting,
  nothing else in its turn changes anything, though the refusal itself is proved not to.
- What a wait has noted stays as it is, as does a plan's record of its commit, and every replacement of
  a plan counts as creating one.
- A read-only transaction keeps seeing the same data, and others see all of a merge or a purge, or none.
- A purge is one commit with one `@` number, takes only plans that `plans` showed as empty and closed,
  and frees no waiter.
- The right refusal comes first, and the counts, order and wording of the answers are right.
- Groups are reused, and a cleanup frees space.

### Files and scripts
These are proved:
- Answers are printed only after a write to the log has been synced, if the engine has listed any
  changes to save.
- A run whose recovery fails never ends as a success.

These are only tested:
- The engine lists all of its changes, the write holds them, and the file brings back the same database,
  even if an older version left it.
- Recovery says what it drops, and one that fails has the right message and exit code.
- Scripts are parsed correctly, a line that was cut short isn't run, and an overwritten script is run as
  one version or not at all.
- Runs that share a folder lose nothing, and one that's waiting lets the others in.

Since a file may not be what the engine wrote, some things are also checked as the program runs. A
checkpoint is refused if it has a committed sign-up without its plan, a stamp without its group, or a
holder that never began. Its locks and drafts are otherwise taken on trust. A commit that would leave
a sign-up without its plan stops the program before it's saved. Before each write, a run checks that the
file is as it left it.

### How the tests work
`stet prove` checks the proofs, and `stet test --scripts` runs the tests.
- src/random_runs.tests compares the engine with a plain model, on random scripts. These have up to 12
  plans or 40 named transactions, and those with closes, merges or purges have up to 5 plans and 7 names.
- src/end_to_end runs the program on a simulated machine. It tries a kill, a power cut or a disk failure
  at each file operation, a cut at each byte of a log or a script, and an overwrite of a script before
  each file operation.
- The scripts in test/ run the built program, with real kills, pipes and overwrites. They also time it
  among 100,000 holders and as many waiters, in merges of 50,000 members, and in a purge of 10,000 plans.
  One runs this page's shell commands.

# holdplan

A versioned storage engine for benefit plans and their sign-ups, and a command that drives it.
Thousands of unfinished sign-ups can hold one plan. They keep it from being deleted or renumbered,
while staff go on editing its description.

    stet build
    tmp/main tmp/db examples/enrollment.txt    # runs a script on the database in the folder tmp/db
    echo plans | tmp/main tmp/db               # with no script, it reads standard input

Part of what that script prints:

    staff: describe 7 Dental -> ok
    inspect 7 -> 2 versions
      commit 1        group 3  Dentl
      draft by staff  group 3  Dental
      and 3 holders
      ann    key-share
      bob    key-share
      staff  edit
    staff: renumber 7 70 -> waits for ann, bob
    ann: rollback -> ok
    blockers -> 1 waiting change
      staff: renumber 7 70 is blocked by
        bob  key-share lock on plan 7
    bob: rollback -> ok
    staff: renumber 7 70 -> after waiting, ok

## Scripts
A script has a statement on each line, and a line that starts with `#` is a comment. `NAME:` before
a statement says which transaction it's part of. A change with no name gets a transaction of its
own, such as `@4`, which commits as soon as the change is done.

| Statement | What it does | Its lock on the plan |
|-|-|-|
| `NAME: begin`, `NAME: commit`, `NAME: rollback` | Starts or ends a transaction | |
| `NAME: begin read-only` | Starts one that keeps seeing the data as it is now | |
| `signup PERSON PLAN`, `cancel PERSON PLAN` | Adds or removes a sign-up | key-share |
| `describe PLAN DESCRIPTION` | Edits a description | edit |
| `create PLAN DESCRIPTION`, `delete PLAN`, `renumber PLAN NEW-NUMBER` | Adds, removes or moves a plan | exclusive |
| `plans`, `signups PLAN` | Lists what's committed, or with a name, what that transaction sees | |
| `blockers` | Lists each waiting change, and everyone who blocks it | |
| `inspect PLAN` | Lists a plan's versions, their stamps and its holders | |
| `groups`, `transactions` | Lists the groups that are on plans, or the open transactions | |
| `cleanup` | Drops finished holders and dead versions. This also happens by itself | |
| `abandon` | Rolls back every open transaction | |

Key-share conflicts only with exclusive, and edit with edit and exclusive. A change that's blocked
doesn't stop the script: it runs when its last blocker ends. Open transactions, with their locks and
waits, last from one run to the next and through a kill. A line is on disk before its result is printed.

The exit code is 0, or 1 if a statement was refused or deadlocked, 2 for a bad command line or
script, and 3 if the database or the output failed.

## How it works
Each plan row is stamped with the id of a stored holder group (src/groups.stet), and a new version
carries the stamp (src/plans.stet). A group is one holder plus a reference to the group of the rest,
so adding a holder stores one or two entries, and a group that exists already is reused. Ending a
transaction changes no group, since a holder counts only while it's open. A cleanup copies the open
holders to fresh groups, and plans with the same holders then share one.

The whole database is kept in memory, and in one file: a checkpoint and then a log
(src/storage.stet). 5,000 sign-ups on each of three plans take about 0.02 s, and 200,000 take 1.2 s
and 370 MB.

## How sure this is
**Proved,** for calls that return:
- Committing or rolling back one transaction releases its locks, and leaves every other holder's
  lock on every plan exactly as it was. Writing a new version or cleaning up changes no lock.
- Taking a lock on a plan leaves that plan's other holders as they were.
- A sign-up goes ahead only if its plan exists and nobody else holds it exclusively. It then takes
  a key-share lock and no other.
- An edit of a plan that exists goes ahead if all the other holders are key-share.
- A delete or a renumber is told to wait if anyone else holds the plan, and never goes ahead while
  it sees a sign-up. A plan with no other holders and no sign-ups can always be deleted.

The last three are about the decision on one change. Carrying that out is only tested.

**Checked on every commit,** and when a database is read: no committed sign-up refers to a missing
plan. A commit that would break this stops the program before it's saved. That the locks keep this
from ever happening is tested.

**Only tested:**
- Waking waiters, deadlocks, what each transaction sees, and which versions a cleanup keeps. These
  are compared with a plain model on random scripts.
- Recovery, with a simulated kill, power cut or disk failure at each file operation, and real kills.
- Reusing groups, reading scripts, and the reports.

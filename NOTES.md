# Notes

## Open questions
None.

## Rules that must always hold
1. No committed sign-up refers to a missing plan.
2. Editing a plan's description, closing it or reopening it never waits for sign-ups. Deleting the
   plan, renumbering it or merging it into another does.
3. Rolling back one holder leaves every other holder's lock exactly as it was.
4. What the command has reported is never lost, and recovery never throws away part of the file
   without saying so.
5. Everyone, even a read-only transaction, sees all of a statement or none of it, whatever is rolled
   back, cleaned up or killed. That includes a merge and a purge.
6. Cleaning up never takes away a lock, or a version that someone can still read.
7. A change waits only while someone blocks it, I can see exactly who, and a deadlock never lasts.
8. A waiting change never acts on a plan that took the number of the one it meant.
9. A merge loses nobody and invents nobody.
10. No `signup` or `merge` puts anyone on a plan that its transaction sees as closed.
11. A purge deletes no plan but those that `plans` showed as `0 sign-ups, closed` just before it. It
    never waits, and never ends anyone's transaction.
12. Only a line that someone wrote is run. Wherever piped input is cut, the database ends up just as if
    it had been given only the whole lines before the cut. No line is pieced together from two versions
    of a script, within README.md's limit.

## Other rules
### Transactions and refusals
- Unless it's read-only, a transaction sees all that's committed at each statement, and its own changes.
- A refused statement changes nothing and takes no lock, and its transaction goes on.
- A person can sign up for several plans, but for each only once.
- A sign-up for a closed plan is refused as closed, even for a member.
- A merge's refusals come in this order: no such plan, no such target, a merge into itself, a closed
  target. It holds its target even if it moves nobody.
- `plan 9 was replaced` has the place of `there's no plan 9` among the reasons. A plan that's renumbered
  and then given its old number again counts as replaced, even if both happen in one transaction.
- A purge that deletes anything uses one `@` number. One that deletes nothing makes no commit, uses no
  number, and isn't a refusal.

### Waits and deadlocks
- A change waits before it's refused, and is judged on the data as it is once the wait is over. If its
  plan was replaced, it waits for whoever holds the new one. But a number that's taken is refused
  without waiting for that plan's sign-ups or edits.
- Only locks that are held block a change. So new sign-ups pass a waiting delete, renumber or merge,
  which then waits for them too, however long that takes. A purge passes a waiting change as well, which
  goes on waiting, and then finds the plan gone or replaced.
- A waiting transaction keeps its locks. So an edit, a close or a reopen waits for another's unfinished
  change to the plan itself, even if that one is waiting for sign-ups.
- A change to a person's sign-up waits for another transaction's unfinished change to the same one.
  A merge is such a change to each member's sign-up for its target, duplicates included.
- Of the waiters that can go on, the one that came first is always next, even if it's a merge that a
  later waiter has just freed.
- A waiting transaction can read or roll back, but its other statements are refused, even `commit`.
  `@4: rollback` withdraws a waiting change that had no name. `abandon` lets no waiting change run.
- A waiting merge's new blockers are checked for a deadlock at its turn among the waiters, so an earlier
  waiter may free it first. Of the merges in a circle, the one that gained the blocker is refused, or
  if several gained one at once, the one that came first.
- In any other deadlock, the transaction whose new wait would close the circle is rolled back.

### Scripts
- A plan's number is a whole number from 0 to 2^63 - 1. A person or a transaction's name is one word,
  compared exactly, and a new transaction's can't start with `@`. A description is the rest of the line.
- A script is UTF-8, with no control characters but tabs, and no marks that change text direction.
  A line that can't be parsed stops the script, and the lines before it stand. If a line lacks a
  newline that it needs, that's the only complaint about it.
- `/dev/stdin` that's named as the script, and comes from an ordinary file, counts as a named file.

### Runs and the file
- Runs on the same folder take turns, and a run waits for as long as another is working. Once a run
  has waited 0.1 s in all, for its input or for its output to be read, it lets others in whenever it
  waits. Their statements then come between its lines, and `after waiting` is printed by the run that
  ended the last blocker.
- After a kill or exit code 3, some lines past the last one reported may have been saved too, always
  in order.
- A damaged file is refused and left as it is, unless the damage reaches a log's last batch and looks
  like a torn write. All of the damaged batches are then dropped, even if they were reported.
- Recovery says what it drops just before it replaces the file, so after a kill or a failure in
  between, the next run says it again. It keeps its turn while it writes that line. If the write
  fails, so does the recovery, and the file is left as it is.
- If the file is moved or changed from outside during a run's turn, the run stops with exit code 3.
  If it's replaced between turns, the run goes on from the new one. But a change that lands just as
  the run writes can be overwritten.
- A run rewrites the file if the last to change it was killed or is still open. So it then needs room
  for a copy, even to read.
- An open read-only transaction keeps every version since it began, even those that it can't see.
- Group ids change at a cleanup.

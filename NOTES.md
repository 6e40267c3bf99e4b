# Notes

## Open questions
None.

## Rules that must always hold
1. No committed sign-up refers to a missing plan.
2. Editing a plan's description, closing it or reopening it never waits for sign-ups. Deleting the
   plan, renumbering it or merging it into another does.
3. Rolling back one holder leaves every other holder's lock exactly as it was.
4. What the command has reported is never lost, and a kill never leaves half of a statement.
5. Cleaning up never takes away a lock, or a version that someone can still read.
6. A change waits only while someone blocks it, I can see exactly who, and a deadlock never lasts.
7. Wherever piped input is cut, the database ends up just as if it had been given only the whole
   lines before the cut.
8. Recovery never throws away part of the file without saying so.
9. A merge loses nobody and invents nobody. Everyone, even a read-only transaction, sees all of it or
   none, whatever is rolled back, cleaned up or killed.
10. No `signup` or `merge` puts anyone on a plan that its transaction sees as closed.
11. A purge deletes no plan but those that `plans` showed as `0 sign-ups, closed` just before it.
12. A purge never waits, and never ends anyone's transaction.
13. Everyone sees all of a purge or none of it, even after a kill.
14. A waiting change never acts on a plan that took the number of the one it meant.
15. No line is run that's pieced together from two versions of a script, within README.md's limit.

## Other rules
- Open transactions outlast a kill. Each keeps its locks until someone commits it or rolls it back.
- Once its wait is over, a delete or a renumber is refused if the plan has any sign-ups.
- Only locks that are held block a change. So new sign-ups pass a waiting delete, renumber or merge,
  which then waits for them too, however long that takes. Of the waiters that can go on, the one that
  came first is always next, even if it's a merge that a later waiter has just freed.
- An edit, a close or a reopen does wait for another transaction's unfinished edit, close, reopen,
  create, delete, renumber or merge of the plan, whatever that transaction is waiting for, even sign-ups.
- A change to a person's sign-up waits for another transaction's unfinished change to the same one.
  A merge is such a change to each member's sign-up for its target, duplicates included.
- A sign-up for a closed plan is refused as closed, even for a member, but only after any wait.
- A merge waits before it's refused, too. The reasons come in this order: no such plan, no such
  target, a merge into itself, a closed target. It holds its target even if it moves nobody.
- A waiting merge's new blockers are checked for a deadlock at its turn among the waiters, so an earlier
  waiter may free it first. Of the merges in a circle, the one that gained the blocker is refused, or
  if several gained one at once, the one that came first.
- In any other deadlock, the transaction whose new wait would close the circle is rolled back.
- A purge leaves just the empty, closed plans that a `delete` would wait for: those with any holder.
  Its answer doesn't name them. A change that's only waiting doesn't hold a plan. It goes on waiting,
  and then finds the plan gone or replaced.
- `plan 9 was replaced` has the place of `there's no plan 9` among the reasons, and comes only once
  the wait is over. Until then, the change waits for whoever holds the new plan.
- A plan that's renumbered and then given its old number again counts as replaced, even if both
  happen in one transaction.
- A purge that deletes anything makes one commit and uses one `@` number. One that deletes nothing
  uses neither, and isn't a refusal.
- A person can sign up for several plans, but for each only once.
- A refused statement changes nothing and takes no lock. Its transaction and the script go on.
- A waiting transaction can read or roll back, but its other statements are refused, even `commit`.
  `@4: rollback` withdraws a waiting change that had no name. `abandon` lets no waiting change run.
- Unless it's read-only, a transaction sees all that's committed at each statement, and its own changes.
- A plan's number is a whole number from 0 to 2^63 - 1. A person or a transaction's name is one word,
  compared exactly, and a new transaction's can't start with `@`. A description is the rest of the line.
- A script is UTF-8, with no control characters but tabs, and no marks that change text direction.
  A line that can't be parsed stops the script, and the lines before it stand. If a line lacks a
  newline that it needs, that's the only complaint about it.
- After a kill or exit code 3, some lines past the last one reported may have been saved too, always
  in order. `transactions` shows what's open.
- Runs on the same folder take turns, and a run waits for as long as another is working. Once a run
  has waited 0.1 s in all, for its input or for its output to be read, it lets others in whenever it
  waits. Their statements then come between its lines. All runs share the transactions' names, and
  `after waiting` is printed by the run that ended the last blocker.
- A damaged file is refused and left as it is. But while a run is open, or a killed one hasn't
  been recovered, damage that reaches the last batch may look like a torn write. The damaged batches
  are then dropped, even if they were reported.
- Recovery says what it drops just before it replaces the file, so after a kill or a failure in
  between, the next run says it again. It keeps its turn while it writes that line. If the write
  fails, so does the recovery, with exit code 3, and the file is left as it is.
- If the file is moved or changed from outside during a run's turn, the run stops with exit code 3.
  If it's replaced between turns, the run goes on from the new one. But a change that lands just as
  the run writes can be overwritten, so restore a backup only when no run is working.
- A run rewrites the file if the last to change it was killed or is still open. So it then needs room
  for a copy, even to read.
- An open read-only transaction keeps every version since it began, even those that it can't see.
- A folder from before plans could be closed opens with every plan open.
- A change that was waiting in a folder from before `was replaced` may act on any plan with its number.
- Group ids change at a cleanup.

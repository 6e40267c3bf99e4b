# Notes

## Open questions
- **Should a kill end the transactions that were open?** The spec calls the holder groups durable,
  so here it doesn't. An unfinished sign-up keeps its lock through a kill, and from one run to the
  next, until someone commits it or rolls it back.
- **Should a new plan number carry over to committed sign-ups?** The spec says that a sign-up keeps
  its plan from being renumbered, so here it doesn't. Once its wait is over, a delete or a renumber
  is refused if the plan has any sign-ups.

## Rules that must always hold
1. No committed sign-up refers to a missing plan.
2. Editing a plan's description never waits for sign-ups. Deleting or renumbering the plan does.
3. Rolling back one holder leaves every other holder's lock exactly as it was.
4. What the command has reported is never lost, and a kill never leaves half of a statement.
5. Cleaning up never takes away a lock, or a version that someone can still read.
6. A change waits only while someone blocks it, I can see exactly who, and a deadlock never lasts.

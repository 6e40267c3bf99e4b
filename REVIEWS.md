# Reviews

## 2027-01-08, at d84fa55
Two bugs, both of speed. I found no wrong answer, panic or lost data, apart from the cases under
"For the owner to decide".

**Tried,** on the built program:
- 4.4 million random statements against a model written for this review, with up to 10 plans and 30
  names, purges, restarts and kills between statements. Answers and exit codes all matched. It didn't
  cover `blockers`, `inspect`, `groups`, `transactions`, a cleanup's counts or a deadlock's names.
- Odd text: Unicode spaces, a byte-order mark, CR LF, `:` and `#` in a line, a 20 MB line, cut input.
- Files that were cut, linked or nested, a size limit, closed and full outputs, signals during a run,
  two runs at once, and 300,000 sign-ups piped through three runs on one folder.
- About 30 patterns of holders and waiters, at 5,000 and 20,000.

### Bug 1: with two staff merges waiting, sign-ups that wait for nobody take minutes
Two staff members have each merged a big plan, and are each waiting to merge a second. People go on
signing up, one at a time, for those second plans.

    { for n in 1 2 3 4 5 6; do echo "create $n P"; done
      seq 50000 | sed 's/.*/signup m& 1\nsignup n& 4/'
      printf '%s\n' 'signup wu 2' 'signup wu 5' 'w: begin' 'w: signup wu 3' 'w: signup wu 6' \
        'a: begin' 'a: merge 1 3' 'a: merge 2 3' 'b: begin' 'b: merge 4 6' 'b: merge 5 6'
      seq 25000 | sed 's/.*/t: begin\nt: signup p& 2\nt: commit\nt: begin\nt: signup q& 5\nt: commit/'
    } > tmp/bug1.txt
    time tmp/main tmp/bug1 tmp/bug1.txt

- **Right:** about a second. Without the one line `b: merge 5 6`, it takes 0.7 s. README.md warns only
  of a merge that gains blockers who are themselves waiting, and no `t` here ever waits.
- **Seen:** 94 s.

### Bug 2: holders of a waiting merge's plan take a minute to start waiting for someone else
One staff member has merged a big plan, and is waiting to merge a second that 20,000 people hold.
Another renumbers plan 5 as README.md shows, and has to wait. The holders sign up for the new number.

    { for n in 1 2 3 5; do echo "create $n P"; done
      seq 50000 | sed 's/.*/signup m& 1/'
      seq 20000 | sed 's/.*/t&: begin\nt&: signup p& 3/'
      printf '%s\n' 'k: begin' 'k: signup kim 5' 'a: begin' 'a: merge 1 2' 'a: merge 3 2' \
        'b: begin' 'b: create 50 P' 'b: merge 5 50'
      seq 20000 | sed 's/.*/t&: signup p& 50/'
    } > tmp/bug2.txt
    time tmp/main tmp/bug2 tmp/bug2.txt

- **Right:** about a second. Without the line `b: merge 5 50`, the same sign-ups wait for `b`, and it
  takes 0.4 s. This is near the slow case that README.md names, but neither merge gains a blocker.
- **Seen:** 52 s, and longer on a second try, when a `describe` from another run waited 64 s for its turn.

### For the owner to decide
Each of these was seen. They look deliberate, but could hurt someone.
1. **A waiting change acts on whichever plan has its number by then.** Run `create 9 Legal`, `close 9`,
   `s: begin`, `s: create 8 Other`, `merge 9 8` (waits), `purge`, `create 9 Vision`, `signup ann 9` and
   `s: commit`. The merge that was meant for Legal deletes Vision, and moves ann to plan 8. NOTES.md
   says that it "finds the plan gone", which holds only until the number is used again.
2. **A script can commit an earlier run's forgotten work.** One run ends after `s: begin` and
   `s: delete 7`. The next has `s: begin`, `s: describe 8 c` and `s: commit`. Its `begin` is refused, and
   it exits with 1, but its commit deletes plan 7.
3. **A killed run's file can lose reported lines.** Cut exactly between two batches, it lost a sign-up
   with no warning. With one bit flipped in the last batch, it lost it with the warning. Both exit with 0.
4. **A backup made of hard links (`cp -al`) isn't one.** The next run's `delete 1` reached the backup
   too. README.md doesn't say how to make a backup.
5. **`purge` doesn't say what it left.** With an unfinished sign-up, `plans` shows `0 sign-ups, closed`,
   and `purge` says `deleted 0 plans`. This is the open question in NOTES.md.
6. **An edit can wait for sign-ups at one remove.** After `s: describe 7 b` and `s: renumber 7 70`, which
   waits for a sign-up, anyone else's `describe 7` waits for `s`.
7. **`blockers` shows a merge's blockers in two rounds:** first those with locks in its way, and only
   then those who are changing a member's sign-up for the target. So ending all who are listed may not
   free it.
8. **A long queue is slow.** 20,000 open transactions that edit one plan take 60 s to commit, in line
   with README.md's 4 s for 5,000. As many that sign up one person, and roll back, take over 70 s.

## 2027-01-08, at 3222f1e
A second look at the same code, where the first didn't go. One new bug, which deletes the wrong plan.
Bugs 1 and 2 are still open, and the numbers here go on from that review's.

**Tried,** on the built program:
- 11 million random statements against a new model that covers `blockers`, `inspect`, `transactions`,
  `groups` after a cleanup, a cleanup's count of versions and a deadlock's names. They were shared among
  up to three open runs, with kills. All matched. Group ids and counts of stored groups weren't compared.
- 3,866 of those scripts began on a folder that one of five earlier versions of the program had left,
  with its open transactions and waits, about half of them at a kill.
- 2,541 runs with an error or a signal injected at a real system call, on a clean file and a torn one.
  None lost a reported line, kept half a batch or dropped bytes without saying so.
- Six runs signing people up, killed 1,801 times, beside merges, purges, cleanups and readers. All
  31,167 reported sign-ups were kept.
- Terminals (Ctrl-D, Ctrl-S, Ctrl-Z), sockets and non-blocking pipes. None kept another run out.
- Every Unicode character but the controls in a name and a description, and 6,000,000 sign-ups, merged.
- A script file that's emptied, added to or overwritten while its run is open.

Not tried: real power cuts, a network disk, and a user who lacks write permission.

### Bug 3: if a script is overwritten while its run is open, a line that nobody wrote is run
A one-line job waits for its turn behind a long run. Meanwhile its file is corrected, or is used for
the next job. Both versions of the file end in a newline.

    printf '%s\n' 'create 7 Dental' 'create 71 Vision' 'create 710 Legal' | tmp/main tmp/bug3
    seq 1000000 | sed 's/.*/signup m& 7/' > tmp/long.txt
    tmp/main tmp/bug3 tmp/long.txt > /dev/null &
    sleep 0.2; echo 'delete 9' > tmp/job.txt
    { tmp/main tmp/bug3 tmp/job.txt; echo "exit $?"; } &
    sleep 0.2; echo 'delete 710' > tmp/job.txt
    wait

- **Right:** it runs `delete 9` or `delete 710`, or it stops with an error, as it does if the file gets
  shorter. Neither version names plan 71. README.md lets a named file leave out its last newline, but
  this one didn't, and otherwise "a line is run only once its newline has arrived".
- **Seen:** `delete 71 -> ok` and `exit 0`, with no warning, in three tries of three. Vision is gone.

It needs no second run if the script is long and its output is read slowly, as in a pager. Here a
line is made of the start of the old script's and the end of the new one's:

    seq -f 'create %g P' 100000 299999 | tmp/main tmp/bug3b > /dev/null
    { echo '# Job 11'; seq -f 'delete %g' 100000 199999; } > tmp/job.txt
    { tmp/main tmp/bug3b tmp/job.txt; echo "exit $?"; } | {
      sleep 2
      { echo '# Job 12'; seq -f 'close  %g' 200000 299999; } > tmp/job.txt
      grep -e 'delete 2' -e exit; }

- **Right:** no plan from 200000 up is deleted, since neither script deletes one.
- **Seen:** `delete 210824 -> ok` and `exit 0`. The rest of the old script isn't run, and the end of the
  new one is.

### For the owner to decide
Each of these was seen. They look deliberate, or the rules allow them, but they could hurt someone.

9. **README.md's way to renumber a plan merges it into the wrong one if the number is taken.** If 70 is
   Legal already, `staff: create 70 Dental` is refused, but the merge and the commit go ahead. Dental is
   deleted, and its members are mixed with Legal's. The exit code is 1.
10. **A cancel that waits for a merge is lost.** After `s: merge 7 8`, another run's `cancel ann 7` waits,
    and that run exits with 0. At `s: commit` the cancel is refused, which only the staff's run is told,
    and ann is on plan 8.
11. **`tmp/main tmp/db /dev/stdin < file` runs a last line that was cut short.** It ran `delete 7` and exited
    with 0, where plain `< file` exits with 2. README.md's "all standard input" and its "ordinary file
    that's named as the script" both fit.
12. **Some lines are skipped without a word, and with exit code 0:** those added to a script file after
    its run has started, and all of a script that starts with a comment and has only carriage returns.
13. **A folder that has lost its file `database` opens as a new, empty one,** with no warning.
14. **Two open runs that alternate are slow on a big database,** as README.md hints. With 200,000 unfinished
    sign-ups, 100 more take 16 s if two runs take turns, and 0.01 s from one. With eight such runs,
    a `describe` waited up to 4 s for its turn.

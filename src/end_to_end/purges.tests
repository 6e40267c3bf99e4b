// Purging the empty, closed plans.
import server/scenarios { CommandResult }
import ./tool { expect_transcript, run_script, with_tool }

test "a purge deletes the empty closed plans, and frees their numbers" with scenarios {
  with_tool(() => {
    expect_transcript("""
      @0: create 7 Dental -> ok
      @1: create 120 Pet care -> ok
      @2: create 9 Legal -> ok
      @3: create 30 Gym -> ok
      @4: signup ann 7 -> ok
      @5: close 7 -> ok
      @6: close 120 -> ok
      @7: close 9 -> ok
      purge -> deleted 2 plans
        9    Legal
        120  Pet care
      plans -> 2 plans
        7   1 sign-up, closed  Dental
        30  0 sign-ups         Gym
      """)

    expect_transcript(
      """
        purge -> deleted 0 plans
        @9: create 9 Legal aid -> ok
        @10: cancel ann 7 -> ok
        purge -> deleted 1 plan
          7  Dental
        @12: reopen 7 -> refused: there's no plan 7
        plans -> 2 plans
          9   0 sign-ups  Legal aid
          30  0 sign-ups  Gym
        """,
      exit_code: 1,
    )
  })
}

test "a purge that deletes nothing uses no number, and isn't a refusal" with scenarios {
  with_tool(() => expect_transcript("""
    purge -> deleted 0 plans
    @0: create 7 Dental -> ok
    @1: close 7 -> ok
    @2: reopen 7 -> ok
    purge -> deleted 0 plans
    plans -> 1 plan
      7  0 sign-ups  Dental
    """))
}

test "a purge is one commit, which an earlier reader doesn't see" with scenarios {
  with_tool(() => expect_transcript("""
    @0: create 7 Dental -> ok
    @1: create 8 Vision -> ok
    @2: close 7 -> ok
    @3: close 8 -> ok
    early: begin read-only -> ok
    purge -> deleted 2 plans
      7  Dental
      8  Vision
    purge -> deleted 0 plans
    later: begin read-only -> ok
    transactions -> 2 open transactions
      early  reads as of commit 4
      later  reads as of commit 5
    early: plans -> 2 plans
      7  0 sign-ups, closed  Dental
      8  0 sign-ups, closed  Vision
    later: plans -> 0 plans
    """))
}

test "a purge sees only committed closes, and leaves a waiter waiting" with scenarios {
  with_tool(() => expect_transcript("""
    @0: create 7 Dental -> ok
    @1: create 8 Vision -> ok
    @2: create 9 Legal -> ok
    @3: close 9 -> ok
    ann: begin -> ok
    ann: signup ann 7 -> ok
    @5: delete 7 -> waits for ann
    staff: begin -> ok
    staff: close 8 -> ok
    purge -> deleted 1 plan
      9  Legal
    staff: commit -> ok
    purge -> deleted 1 plan
      8  Vision
    blockers -> 1 waiting change
      @5: delete 7 is blocked by
        ann  key-share lock on plan 7
    ann: rollback -> ok
    @5: delete 7 -> after waiting, ok
    """))
}

test "a purge takes no name and nothing after it" with scenarios {
  with_tool(() => {
    expect run_script("create 7 Dental\nclose 7\nstaff: begin\nstaff: purge\nplans")
      == CommandResult {
        exit_code: 2,
        stdout: "@0: create 7 Dental -> ok\n@1: close 7 -> ok\nstaff: begin -> ok\n",
        stderr: "holdplan: line 4: \"purge\" can't be part of a transaction\n",
      }

    expect run_script("plans\npurge 7\nplans") == CommandResult {
      exit_code: 2,
      stdout: "plans -> 1 plan\n  7  0 sign-ups, closed  Dental\n",
      stderr: "holdplan: line 2: expected \"purge\"\n",
    }
  })
}

test "a purge leaves a plan that an unfinished sign-up holds" with scenarios {
  with_tool(() => expect_transcript("""
    @0: create 7 Dental -> ok
    @1: create 8 Vision -> ok
    @2: create 9 Legal -> ok
    ann: begin -> ok
    ann: signup ann 7 -> ok
    bob: begin -> ok
    bob: signup bob 8 -> ok
    @5: close 7 -> ok
    @6: close 8 -> ok
    @7: close 9 -> ok
    purge -> deleted 1 plan
      9  Legal
    purge -> deleted 0 plans
    ann: commit -> ok
    bob: rollback -> ok
    purge -> deleted 1 plan
      8  Vision
    @10: describe 7 Teeth -> ok
    plans -> 1 plan
      7  1 sign-up, closed  Teeth
    """))
}

test "a waiting change doesn't keep a plan from a purge, and then finds it gone" with scenarios {
  with_tool(() => {
    expect_transcript(
      """
        @0: create 7 Dental -> ok
        @1: create 8 Vision -> ok
        @2: close 7 -> ok
        staff: begin -> ok
        staff: create 9 Legal -> ok
        staff: describe 8 Eyes -> ok
        @4: merge 7 9 -> waits for staff
        @5: renumber 8 7 -> waits for staff
        purge -> deleted 1 plan
          7  Dental
        staff: commit -> ok
        @4: merge 7 9 -> after waiting, refused: there's no plan 7
        @5: renumber 8 7 -> after waiting, ok
        """,
      exit_code: 1,
    )
  })
}

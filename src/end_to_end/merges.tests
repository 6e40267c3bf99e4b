// Retiring a plan, by closing it and merging it into another.
import server/scenarios { CommandResult }
import ./tool { expect_transcript, run_script, with_tool }

test "a closed plan refuses sign-ups, and all else works on it" with scenarios {
  with_tool(() => {
    expect_transcript(
      """
        @0: create 7 Dentl -> ok
        staff: begin -> ok
        staff: close 7 -> ok
        @2: signup ann 7 -> ok
        staff: signup bob 7 -> refused: plan 7 is closed
        @3: describe 7 Dental -> waits for staff
        @4: close 7 -> waits for staff
        staff: commit -> ok
        @3: describe 7 Dental -> after waiting, ok
        @4: close 7 -> after waiting, refused: plan 7 is closed already
        @5: signup ann 7 -> refused: plan 7 is closed
        @6: cancel ann 7 -> ok
        @7: renumber 7 70 -> ok
        plans -> 1 plan
          70  0 sign-ups, closed  Dental
        @8: reopen 7 -> refused: there's no plan 7
        @9: reopen 70 -> ok
        @10: reopen 70 -> refused: plan 70 isn't closed
        @11: signup ann 70 -> ok
        """,
      exit_code: 1,
    )
  })
}

test "a close passes unfinished sign-ups, and a waiting one finds the plan as it is then"
    with scenarios {
  with_tool(() => {
    expect_transcript(
      """
        @0: create 7 Dental -> ok
        ann: begin -> ok
        ann: signup ann 7 -> ok
        @2: close 7 -> ok
        @3: signup ann 7 -> waits for ann
        staff: begin -> ok
        staff: describe 7 Teeth -> ok
        inspect 7 -> 3 versions
          commit 1                no group  Dental
          commit 2, closed        group 3   Dental
          draft by staff, closed  group 3   Teeth
          and 2 holders
          ann    key-share
          staff  edit
        staff: reopen 7 -> ok
        @5: signup bob 7 -> refused: plan 7 is closed
        staff: signup bob 7 -> ok
        ann: commit -> ok
        @3: signup ann 7 -> after waiting, refused: plan 7 is closed
        staff: rollback -> ok
        plans -> 1 plan
          7  1 sign-up, closed  Dental
        """,
      exit_code: 1,
    )
  })
}

test "a plan is closed and merged while people are signing up, and a reader sees no merge"
    with scenarios {
  with_tool(() => {
    expect_transcript(
      """
        @0: create 7 Dental -> ok
        @1: create 8 Dental Plus -> ok
        @2: signup bob 7 -> ok
        @3: signup cy 7 -> ok
        @4: signup cy 8 -> ok
        ann: begin -> ok
        ann: signup ann 7 -> ok
        eve: begin -> ok
        eve: signup eve 8 -> ok
        @7: close 7 -> ok
        @8: signup dan 7 -> refused: plan 7 is closed
        audit: begin read-only -> ok
        @10: merge 7 8 -> waits for ann
        blockers -> 1 waiting change
          @10: merge 7 8 is blocked by
            ann  key-share lock on plan 7
        """,
      exit_code: 1,
    )

    expect_transcript("""
      ann: commit -> ok
      @10: merge 7 8 -> after waiting, ok, 2 sign-ups moved, 1 duplicate dropped
      eve: commit -> ok
      plans -> 1 plan
        8  4 sign-ups  Dental Plus
      signups 8 -> 4 sign-ups
        ann
        bob
        cy
        eve
      audit: plans -> 2 plans
        7  2 sign-ups, closed  Dental
        8  1 sign-up           Dental Plus
      """)
  })
}

test "a merge's refusals come in order, and it moves those that its transaction sees"
    with scenarios {
  with_tool(() => {
    expect_transcript(
      """
        @0: merge 7 8 -> refused: there's no plan 7
        @1: create 7 Dental -> ok
        @2: merge 7 8 -> refused: there's no plan 8
        @3: create 8 Vision -> ok
        @4: close 8 -> ok
        @5: merge 8 8 -> refused: a plan can't be merged into itself
        @6: merge 7 8 -> refused: plan 8 is closed
        @7: merge 8 7 -> ok, 0 sign-ups moved, 0 duplicates dropped
        @8: signup ann 7 -> ok
        staff: begin -> ok
        staff: signup bob 7 -> ok
        staff: cancel ann 7 -> ok
        staff: create 8 Dental -> ok
        staff: merge 7 8 -> ok, 1 sign-up moved, 0 duplicates dropped
        staff: commit -> ok
        plans -> 1 plan
          8  1 sign-up  Dental
        signups 8 -> 1 sign-up
          bob
        """,
      exit_code: 1,
    )
  })
}

test "an unfinished merge holds up only its members' sign-ups for the target" with scenarios {
  with_tool(() => {
    expect_transcript("""
      @0: create 7 Dental -> ok
      @1: create 8 Plus -> ok
      @2: signup ann 7 -> ok
      @3: signup bob 7 -> ok
      @4: signup bob 8 -> ok
      staff: begin -> ok
      staff: merge 7 8 -> ok, 1 sign-up moved, 1 duplicate dropped
      @6: signup cy 8 -> ok
      @7: describe 8 Dental Plus -> ok
      @8: signup ann 8 -> waits for staff
      @9: cancel bob 8 -> waits for staff
      @10: signup dan 7 -> waits for staff
      staff: plans -> 1 plan
        8  3 sign-ups  Dental Plus
      staff: rollback -> ok
      @8: signup ann 8 -> after waiting, ok
      @9: cancel bob 8 -> after waiting, ok
      @10: signup dan 7 -> after waiting, ok
      plans -> 2 plans
        7  3 sign-ups  Dental
        8  2 sign-ups  Dental Plus
      """)
  })
}

test "a merge waits for changes to its members' sign-ups, until they end or the member leaves"
    with scenarios {
  with_tool(() => {
    expect_transcript("""
      @0: create 7 Dental -> ok
      @1: create 8 Plus -> ok
      @2: signup ann 7 -> ok
      @3: signup bob 7 -> ok
      bob: begin -> ok
      bob: signup bob 8 -> ok
      ann: begin -> ok
      ann: signup ann 8 -> ok
      @6: merge 7 8 -> waits for bob, ann
      blockers -> 1 waiting change
        @6: merge 7 8 is blocked by
          bob  unfinished change to bob's sign-up for plan 8
          ann  unfinished change to ann's sign-up for plan 8
      bob: commit -> ok
      @7: cancel ann 7 -> ok
      @6: merge 7 8 -> after waiting, ok, 0 sign-ups moved, 1 duplicate dropped
      ann: rollback -> ok
      signups 8 -> 1 sign-up
        bob
      """)
  })
}

test "a merge's blockers are the locks first, and then the changes by age and by person"
    with scenarios {
  with_tool(() => {
    expect_transcript(
      """
        @0: create 7 Dental -> ok
        @1: create 8 Plus -> ok
        @2: signup cy 7 -> ok
        @3: signup bob 7 -> ok
        @4: signup ann 7 -> ok
        web: begin -> ok
        phone: begin -> ok
        phone: signup ann 8 -> ok
        web: signup cy 8 -> ok
        web: signup di 8 -> ok
        web: signup bob 8 -> ok
        @7: close 8 -> ok
        @8: merge 7 8 -> waits for web, phone
        di: begin -> ok
        di: signup di 7 -> ok
        blockers -> 1 waiting change
          @8: merge 7 8 is blocked by
            di  key-share lock on plan 7
        di: commit -> ok
        blockers -> 1 waiting change
          @8: merge 7 8 is blocked by
            web    unfinished change to bob's sign-up for plan 8
            web    unfinished change to cy's sign-up for plan 8
            web    unfinished change to di's sign-up for plan 8
            phone  unfinished change to ann's sign-up for plan 8
        web: commit -> ok
        phone: commit -> ok
        @8: merge 7 8 -> after waiting, refused: plan 8 is closed
        """,
      exit_code: 1,
    )
  })
}

test "a merge that moves nobody still holds its target" with scenarios {
  with_tool(() => {
    expect_transcript("""
      @0: create 7 Dental -> ok
      @1: create 8 Plus -> ok
      staff: begin -> ok
      staff: merge 7 8 -> ok, 0 sign-ups moved, 0 duplicates dropped
      @3: delete 8 -> waits for staff
      transactions -> 2 open transactions
        staff  holds 2 plans
        @3     waits to delete 8
      staff: commit -> ok
      @3: delete 8 -> after waiting, ok
      """)
  })
}

test "a merge needs a target" with scenarios {
  with_tool(() => {
    expect run_script("create 7 Dental\nmerge 7\nclose 7") == CommandResult {
      exit_code: 2,
      stdout: "@0: create 7 Dental -> ok\n",
      stderr: "holdplan: line 2: expected \"merge PLAN TARGET\"\n",
    }
  })
}

test "a merge that gains a blocker who waits for it is refused, and keeps its locks"
    with scenarios {
  with_tool(() => {
    expect_transcript(
      """
        @0: create 7 Dental -> ok
        @1: create 8 Plus -> ok
        @2: signup bob 7 -> ok
        ann: begin -> ok
        ann: signup ann 7 -> ok
        bob: begin -> ok
        bob: signup bob 8 -> ok
        staff: begin -> ok
        staff: create 9 Vision -> ok
        staff: merge 7 8 -> waits for ann
        bob: signup bob 9 -> waits for staff
        ann: rollback -> ok
        staff: merge 7 8 -> after waiting, refused: it would deadlock
        transactions -> 2 open transactions
          bob    waits to signup bob 9
          staff  holds 1 plan
        staff: merge 7 8 -> deadlock, rolled back: it would wait for bob, who waits for it
        bob: signup bob 9 -> after waiting, refused: there's no plan 9
        """,
      exit_code: 1,
    )
  })
}

test "of two merges that gain a circle at once, the earlier is refused" with scenarios {
  with_tool(() => {
    expect_transcript(
      """
        @0: create 10 Old -> ok
        @1: create 11 New -> ok
        @2: create 20 Old -> ok
        @3: create 21 New -> ok
        @4: signup ann 10 -> ok
        @5: signup ann 20 -> ok
        first: begin -> ok
        first: create 12 Held -> ok
        second: begin -> ok
        second: create 22 Held -> ok
        w1: begin -> ok
        w1: signup ann 11 -> ok
        w2: begin -> ok
        w2: signup ann 21 -> ok
        eve: begin -> ok
        eve: signup eve 20 -> ok
        first: merge 10 11 -> waits for w1
        second: merge 20 21 -> waits for eve
        w1: delete 22 -> waits for second
        w2: delete 12 -> waits for first
        pat: begin -> ok
        pat: signup pat 10 -> ok
        pat: rollback -> ok
        lee: begin -> ok
        lee: signup lee 20 -> ok
        lee: signup lee 10 -> ok
        eve: rollback -> ok
        lee: commit -> ok
        first: merge 10 11 -> after waiting, refused: it would deadlock
        first: commit -> ok
        w2: delete 12 -> after waiting, ok
        w2: commit -> ok
        second: merge 20 21 -> after waiting, ok, 1 sign-up moved, 1 duplicate dropped
        """,
      exit_code: 1,
    )
  })
}

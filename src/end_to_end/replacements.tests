// Waiting changes whose plan is replaced by another with the same number.
import server/scenarios
import ./tool { expect_transcript, with_tool }

test "a waiting merge doesn't act on a plan that took a purged one's number" with scenarios {
  with_tool(() => {
    expect_transcript(
      """
        @0: create 9 Legal -> ok
        @1: close 9 -> ok
        s: begin -> ok
        s: create 8 Other -> ok
        @3: merge 9 8 -> waits for s
        purge -> deleted 1 plan
          9  Legal
        @5: create 9 Vision -> ok
        @6: signup ann 9 -> ok
        s: commit -> ok
        @3: merge 9 8 -> after waiting, refused: plan 9 was replaced
        plans -> 2 plans
          8  0 sign-ups  Other
          9  1 sign-up   Vision
        """,
      exit_code: 1,
    )
  })
}

test "no waiting change acts on a plan that was renumbered into its plan's place" with scenarios {
  with_tool(() => {
    expect_transcript("""
      @0: create 8 Vision -> ok
      @1: create 9 Legal -> ok
      s: begin -> ok
      s: renumber 9 90 -> ok
      @3: delete 9 -> waits for s
      @4: signup ann 9 -> waits for s
      @5: describe 9 Legal aid -> waits for s
      @6: renumber 9 5 -> waits for s
      @7: close 9 -> waits for s
      s: renumber 8 9 -> ok
      """)

    expect_transcript(
      """
        s: commit -> ok
        @3: delete 9 -> after waiting, refused: plan 9 was replaced
        @4: signup ann 9 -> after waiting, refused: plan 9 was replaced
        @5: describe 9 Legal aid -> after waiting, refused: plan 9 was replaced
        @6: renumber 9 5 -> after waiting, refused: plan 9 was replaced
        @7: close 9 -> after waiting, refused: plan 9 was replaced
        @8: signup bob 9 -> ok
        plans -> 2 plans
          9   1 sign-up   Vision
          90  0 sign-ups  Legal
        """,
      exit_code: 1,
    )
  })
}

test "a waiting merge's target can be replaced too, and its transaction can ask again"
    with scenarios {
  with_tool(() => {
    expect_transcript("""
      @0: create 7 Dental -> ok
      @1: create 8 Vision -> ok
      ann: begin -> ok
      ann: signup ann 7 -> ok
      staff: begin -> ok
      staff: merge 7 8 -> waits for ann
      @4: delete 8 -> ok
      @5: create 8 Legal -> ok
      @6: close 8 -> ok
      """)

    expect_transcript(
      """
        ann: commit -> ok
        staff: merge 7 8 -> after waiting, refused: plan 8 was replaced
        staff: reopen 8 -> ok
        staff: merge 7 8 -> ok, 1 sign-up moved, 0 duplicates dropped
        staff: commit -> ok
        plans -> 1 plan
          8  1 sign-up  Legal
        """,
      exit_code: 1,
    )
  })
}

test "a replacement that's rolled back, an edit and a close all leave it the same plan"
    with scenarios {
  with_tool(() => {
    expect_transcript("""
      @0: create 9 Legal -> ok
      s: begin -> ok
      s: delete 9 -> ok
      s: create 9 Vision -> ok
      @2: signup ann 9 -> waits for s
      s: rollback -> ok
      @2: signup ann 9 -> after waiting, ok
      s: begin -> ok
      s: create 8 Other -> ok
      @4: merge 9 8 -> waits for s
      @5: describe 9 Legal aid -> ok
      @6: close 9 -> ok
      s: commit -> ok
      @4: merge 9 8 -> after waiting, ok, 1 sign-up moved, 0 duplicates dropped
      plans -> 1 plan
        8  1 sign-up  Other
      """)
  })
}

test "a waiter finds no plan while the number is free, and a replaced one after that"
    with scenarios {
  with_tool(() => {
    expect_transcript(
      """
        @0: create 7 Dental -> ok
        @1: create 8 Vision -> ok
        @2: create 9 Legal -> ok
        @3: signup ann 7 -> ok
        s: begin -> ok
        s: merge 7 8 -> ok, 1 sign-up moved, 0 duplicates dropped
        s: create 7 Dental -> ok
        s: delete 9 -> ok
        @5: cancel ann 7 -> waits for s
        @6: signup bob 9 -> waits for s
        @7: create 9 Pet care -> waits for s
        @8: signup cy 9 -> waits for s
        s: commit -> ok
        @5: cancel ann 7 -> after waiting, refused: plan 7 was replaced
        @6: signup bob 9 -> after waiting, refused: there's no plan 9
        @7: create 9 Pet care -> after waiting, ok
        @8: signup cy 9 -> after waiting, refused: plan 9 was replaced
        """,
      exit_code: 1,
    )
  })
}

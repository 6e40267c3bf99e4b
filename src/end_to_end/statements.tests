// Sign-ups, edits, waits, refusals and reports.
import server/scenarios
import ./tool { expect_transcript, run_script, with_tool }

test "sign-ups let an edit through and hold up a delete, from one run to the next" with scenarios {
  with_tool(() => {
    expect_transcript("""
      @0: create 7 Dentl -> ok
      ann: begin -> ok
      ann: signup ann 7 -> ok
      bob: begin -> ok
      bob: signup bob 7 -> ok
      @3: describe 7 Dental -> ok
      @4: delete 7 -> waits for ann, bob
      """)

    expect_transcript("""
      ann: rollback -> ok
      @5: renumber 7 8 -> waits for bob
      cleanup -> versions: 3 to 2, groups: 4 to 1
      """)

    expect_transcript(
      """
        bob: commit -> ok
        @4: delete 7 -> after waiting, refused: plan 7 has 1 sign-up
        @5: renumber 7 8 -> after waiting, refused: plan 7 has 1 sign-up
        @6: cancel bob 7 -> ok
        @7: renumber 7 8 -> ok
        """,
      exit_code: 1,
    )
  })
}

test "each refusal says why, and a deadlock says who" with scenarios {
  with_tool(
    () => expect_transcript(
      """
        @0: delete 7 -> refused: there's no plan 7
        @1: create 7 Dental -> ok
        @2: create 7 Vision -> refused: plan 7 exists already
        a: commit -> refused: no such transaction is open
        a: begin -> ok
        a: begin -> refused: the transaction is open already
        a: cancel ann 7 -> refused: ann isn't signed up for plan 7
        a: signup ann 7 -> ok
        a: signup ann 7 -> refused: ann is signed up for plan 7 already
        r: begin read-only -> ok
        r: delete 7 -> refused: the transaction is read-only
        b: begin -> ok
        b: describe 7 Teeth -> ok
        b: delete 7 -> waits for a
        b: commit -> refused: the transaction is still waiting
        a: describe 7 Gums -> deadlock, rolled back: it would wait for b, who waits for it
        b: delete 7 -> after waiting, ok
        abandon -> rolled back 2 transactions
        """,
      exit_code: 1,
    )
  )
}

test "a waiting transaction can still read, and a waiting change can be withdrawn" with scenarios {
  with_tool(() => {
    expect_transcript(
      """
        @0: create 7 Dental -> ok
        ann: begin -> ok
        ann: signup ann 7 -> ok
        @2: delete 7 -> waits for ann
        staff: begin -> ok
        staff: renumber 7 70 -> waits for ann
        staff: commit -> refused: the transaction is still waiting
        staff: signups 7 -> 0 sign-ups
        audit: begin read-only -> ok
        audit: close 7 -> refused: the transaction is read-only
        @2: rollback -> ok
        blockers -> 1 waiting change
          staff: renumber 7 70 is blocked by
            ann  key-share lock on plan 7
        abandon -> rolled back 3 transactions
        ann: commit -> refused: no such transaction is open
        plans -> 1 plan
          7  0 sign-ups  Dental
        """,
      exit_code: 1,
    )
  })
}

test "a circle of three is named in order, and the other two go on" with scenarios {
  with_tool(() => {
    expect_transcript(
      """
        @0: create 7 Dental -> ok
        @1: create 8 Vision -> ok
        a: begin -> ok
        a: signup ann 7 -> ok
        b: begin -> ok
        b: describe 8 Eyes -> ok
        c: begin -> ok
        c: create 9 Legal -> ok
        b: delete 7 -> waits for a
        c: close 8 -> waits for b
        a: signup ann 9 -> deadlock, rolled back: it would wait for c, who waits for b, who waits for it
        b: delete 7 -> after waiting, ok
        b: commit -> ok
        c: close 8 -> after waiting, ok
        c: commit -> ok
        plans -> 2 plans
          8  0 sign-ups, closed  Eyes
          9  0 sign-ups          Legal
        """,
      exit_code: 1,
    )
  })
}

test "the reports show the stamp on each version, the holders, and who blocks whom" with scenarios {
  with_tool(() => expect_transcript("""
    @0: create 7 Dentl -> ok
    @1: create 8 Vision -> ok
    ann: begin -> ok
    ann: signup ann 7 -> ok
    ann: signup ann 8 -> ok
    groups -> 1 on plans, 3 stored
      group 2  1 holder  plan 7, plan 8
    staff: begin -> ok
    staff: describe 7 Dental -> ok
    inspect 7 -> 2 versions
      commit 1        group 3  Dentl
      draft by staff  group 3  Dental
      and 2 holders
      ann    key-share
      staff  edit
    @4: renumber 7 9 -> waits for ann, staff
    @5: cancel ann 8 -> waits for ann
    blockers -> 2 waiting changes
      @4: renumber 7 9 is blocked by
        ann    key-share lock on plan 7
        staff  edit lock on plan 7
      @5: cancel ann 8 is blocked by
        ann  unfinished change to ann's sign-up for plan 8
    staff: commit -> ok
    inspect 7 -> 2 versions
      commit 1  no group  Dentl
      commit 3  group 3   Dental
      and 1 holder
      ann  key-share
    transactions -> 3 open transactions
      ann  holds 2 plans
      @4   waits to renumber 7 9
      @5   waits to cancel ann 8
    """))
}

test "plans share a group, and a cleanup keeps just the open holders" with scenarios {
  with_tool(() => {
    expect_transcript("""
      @0: create 7 Dentl -> ok
      @1: create 8 Vision -> ok
      ann: begin -> ok
      ann: signup ann 7 -> ok
      ann: signup ann 8 -> ok
      bob: begin -> ok
      bob: signup bob 8 -> ok
      bob: signup bob 7 -> ok
      groups -> 1 on plans, 4 stored
        group 3  2 holders  plan 7, plan 8
      staff: begin -> ok
      staff: describe 7 Dental -> ok
      ann: rollback -> ok
      inspect 7 -> 2 versions
        commit 1        group 4  Dentl
        draft by staff  group 4  Dental
        and 2 holders
        bob    key-share
        staff  edit
      cleanup -> versions: 5 to 5, groups: 5 to 2
      groups -> 2 on plans, 2 stored
        group 1  2 holders  plan 7
        group 0  1 holder   plan 8
      @5: delete 8 -> waits for bob
      """)
  })
}

test "a transaction sees its own changes, and a reader sees its snapshot" with scenarios {
  with_tool(
    () => expect_transcript(
      """
        @0: create 7 Dental -> ok
        @1: signup bob 7 -> ok
        audit: begin read-only -> ok
        ann: begin -> ok
        ann: signup ann 7 -> ok
        ann: signups 7 -> 2 sign-ups
          ann
          bob
        plans -> 1 plan
          7  1 sign-up  Dental
        ann: rollback -> ok
        @4: cancel bob 7 -> ok
        @5: delete 7 -> ok
        cleanup -> versions: 4 to 4, groups: 5 to 0
        signups 7 -> there's no plan 7
        audit: plans -> 1 plan
          7  1 sign-up  Dental
        audit: commit -> ok
        audit: plans -> refused: no such transaction is open
        cleanup -> versions: 4 to 0, groups: 0 to 0
        """,
      exit_code: 1,
    )
  )
}

test "a tab in a description is listed as a tab" with scenarios {
  with_tool(() => expect_transcript("""
    @0: create 7 Dental\tPlus -> ok
    plans -> 1 plan
      7  0 sign-ups  Dental\tPlus
    """))
}

test "a wait names five blockers, and counts the rest" with scenarios {
  signups = List.filled_by(7, n => "t{n}: begin\nt{n}: signup p{n} 7\n").join("")
  with_tool(() => {
    expect run_script("create 7 Dental\n{signups}delete 7").stdout
      .ends_with("delete 7 -> waits for t0, t1, t2, t3, t4 and 2 more\n")
  })
}

test "a script that reuses a name commits an earlier run's open transaction" with scenarios {
  with_tool(() => {
    expect_transcript("""
      @0: create 7 Dental -> ok
      @1: create 8 Vision -> ok
      s: begin -> ok
      s: delete 7 -> ok
      t1: begin -> ok
      t1: signup p1 8 -> ok
      t2: begin -> ok
      t2: signup p2 8 -> ok
      t3: begin -> ok
      t3: signup p3 8 -> ok
      t4: begin -> ok
      t4: signup p4 8 -> ok
      t5: begin -> ok
      t5: signup p5 8 -> ok
      t6: begin -> ok
      t6: signup p6 8 -> ok
      t7: begin -> ok
      t7: signup p7 8 -> ok
      @10: renumber 8 80 -> waits for t1, t2, t3, t4, t5 and 2 more
      """)

    expect_transcript(
      """
        s: begin -> refused: the transaction is open already
        s: describe 8 Eyes -> ok
        s: commit -> ok
        plans -> 1 plan
          8  0 sign-ups  Eyes
        """,
      exit_code: 1,
    )
  })
}

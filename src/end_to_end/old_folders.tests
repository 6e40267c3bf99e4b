// Folders that older versions of the program left.
import server/scenarios { write_file }
import ./tool { expect_transcript, with_tool }

// A run left this when it was killed, before plans could be closed. Its checkpoint and its log each
// have versions, drafts and waits.
const old_database: [u8] = embed "../../test/old_database.bin"

// A run left this before waits noted their plans. In it, s has deleted plan 9 and made another,
// and has edited plan 8. A sign-up for plan 9 is waiting.
const old_replacement: [u8] = embed "../../test/old_replacement.bin"

test "a folder that an older program wrote opens as it was, with every plan open" with scenarios {
  with_tool(() => {
    write_file("db/database", old_database)
    expect_transcript("""
      plans -> 3 plans
        7  1 sign-up   Dental
        8  0 sign-ups  Vision
        9  0 sign-ups  Legal
      audit: plans -> 3 plans
        6  0 sign-ups  Gone
        7  1 sign-up   Dentl
        8  0 sign-ups  Vision
      inspect 8 -> 2 versions
        commit 2        group 1  Vision
        draft by staff  group 1  Eyes
        and 1 holder
        staff  edit
      di: commit -> ok
      staff: commit -> ok
      @9: describe 8 Sight -> after waiting, ok
      ann: cancel bob 7 -> ok
      ann: cancel ann 7 -> ok
      ann: commit -> ok
      @14: delete 7 -> after waiting, ok
      @15: signup ann 8 -> ok
      @16: signup ann 9 -> ok
      plans -> 2 plans
        8  1 sign-up  Sight
        9  1 sign-up  Lawyers
      """)
  })
}

test "a new wait notices a replacement that an older program began, but an old wait doesn't"
    with scenarios {
  with_tool(() => {
    write_file("db/database", old_replacement)
    expect_transcript(
      """
        @4: signup bob 9 -> waits for s
        @5: close 8 -> waits for s
        s: commit -> ok
        @3: signup ann 9 -> after waiting, ok
        @4: signup bob 9 -> after waiting, refused: plan 9 was replaced
        @5: close 8 -> after waiting, ok
        """,
      exit_code: 1,
    )
  })
}

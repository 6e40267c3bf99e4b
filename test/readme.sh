#!/bin/sh
# Runs README.md's shell commands as they're shown, with the built program, $PROGRAM.
set -eu
readme="$(dirname "$0")/../README.md"
mkdir tmp
ln -s "$PROGRAM" tmp/main

fail() { echo "$1"; exit 1; }

# Prints the fenced blocks of kind $1, or just those that contain $2.
blocks() {
  awk -v fence="\`\`\`$1" -v word="${2-}" '
    $0 == fence { inside = 1; text = ""; next }
    inside && $0 == "```" { inside = 0; if (word == "" || index(text, word)) printf "%s", text }
    inside { text = text $0 "\n" }
  ' "$readme"
}

run_shown() { blocks sh "$1" > commands; sh commands < /dev/null || true; }
run() { printf '%s\n' "$@" | tmp/main tmp/db; }
state() { run plans transactions blockers; }

run_shown '' > out
blocks output | diff - out || fail "the commands don't print what's shown"

before=$(state)
run_shown 'cp tmp/db/database'
run 'cancel ann 70' 'delete 70' > out
run_shown 'cp tmp/backup'
[ "$(state)" = "$before" ] || fail "the backup wasn't restored"

# After these statements, the recipe for renumbering has to leave everything as it was.
expect_no_renumber() {
  rm -r tmp/db
  run 'create 7 Dental' 'signup ann 7' "$@" > out
  before=$(state)
  run_shown move70 > out
  [ -s out ] && [ "$(state)" = "$before" ] || fail "after $*: $(cat out)"
}

expect_no_renumber 'create 70 Legal'
expect_no_renumber 's: begin' 's: create 70 Legal'
expect_no_renumber 'create 70 Legal' 's: begin' 's: delete 70'
expect_no_renumber 'bob: begin' 'bob: signup bob 7'
expect_no_renumber 'cancel ann 7' 'delete 7'
expect_no_renumber 'move70: begin' 'move70: cancel ann 7'

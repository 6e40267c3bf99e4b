# For the scripts that time the built program, $PROGRAM, among crowds.

# Prints the other arguments as lines, $1 times. {N} counts up, {M} is N + 1, and {R} counts down.
repeat() {
  count=$1
  shift
  printf '%s\n' "$@" | awk -v count="$count" '{
    size[NR] = split($0, parts, /[{}]/)
    for (at in parts) part[NR, at] = parts[at]
  } END {
    for (n = 0; n < count; n++) {
      value["N"] = n; value["M"] = n + 1; value["R"] = count - 1 - n
      for (line = 1; line <= NR; line++) {
        text = ""
        for (at = 1; at <= size[line]; at += 2) text = text part[line, at] value[part[line, at + 1]]
        print text
      }
    }
  }'
}

# Runs standard input on a copy of the folder crowded. $2 lines of the output have to end with $3.
check() {
  rm -rf db
  cp -r crowded db
  "$PROGRAM" db > out || [ $? = 1 ] || { echo "$1: it took too long, or failed"; exit 1; }
  [ "$(grep -c -- "$3\$" out)" = "$2" ] || { echo "$1: wrong output: $(tail -n 3 out)"; exit 1; }
}

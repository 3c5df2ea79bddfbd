# What the shell scripts share. It has no #! line, so it isn't run as a test itself.

# Runs the program with the arguments after the first, and checks that it exits with the first. What
# it prints is left in the files out and errors. If launcher is set, that command runs it.
check() {
  expected=$1
  shift
  code=0
  ${launcher:-} "$PROGRAM" "$@" > out 2> errors || code=$?
  [ "$code" = "$expected" ] || complain "$*: exited with $code, not $expected"
}

# Checks that the last run printed this whole line, apart from its indent and runs of spaces.
has() {
  cat out errors | tr -s ' ' | sed 's/^ //' | grep -qxF -- "$1" || complain "expected: $1"
}

# Checks that all that the last run printed after its table is what's on standard input.
has_below_table() {
  cat out errors | sed '1,/^Not compared/d; /^$/d' > below
  diff - below || complain "expected other lines below the table"
}

complain() {
  printf '%s: %s\n' "$PWD" "$1"
  cat out errors
  exit 1
}

#!/bin/sh
# Tests the output and exit codes of the built program, $PROGRAM. It runs in an empty folder.
set -eu

# Runs a command, saves what it prints in the files out and err, and checks its exit code.
expect_exit() {
  expected_code=$1
  shift
  code=0
  "$@" > out 2> err || code=$?
  if [ "$code" != "$expected_code" ]; then
    echo "$*: expected exit code $expected_code, but got $code: $(cat err)"
    exit 1
  fi
}

expect_text() {
  grep -qF -- "$2" "$1" || { echo "expected '$2' in $1, but got: $(cat "$1")"; exit 1; }
}

printf 'volunteer,status\nann,active\nwes,withdrawn\n' > roster.csv
printf 'volunteer,session,trial,symbol,color\nann,1,1,A,none\nwes,1,1,A,none\n' > answers.csv
cat > expected <<END
volunteer,class,sessions,symbols,within,between,chance,reason
ann,unscorable,,,,,,too few symbols
END
expect_exit 0 "$PROGRAM" scores --csv --roster roster.csv answers.csv
diff expected out

expect_exit 1 "$PROGRAM" scores --roster answers.csv roster.csv
expect_text err 'no column called status'

expect_exit 2 "$PROGRAM" scores --roster roster.csv missing
expect_text err 'no such file or folder'

expect_exit 0 "$PROGRAM" --help
expect_text out usage

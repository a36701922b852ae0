#!/bin/sh
# Tests the output and exit codes of the built program, $PROGRAM. It runs in an empty folder.
set -eu

# Runs the program, saves what it prints in the files out and err, and checks its exit code.
expect_exit() {
  expected_code=$1
  shift
  code=0
  "$PROGRAM" "$@" > out 2> err || code=$?
  if [ "$code" != "$expected_code" ]; then
    echo "$*: expected exit code $expected_code, but got $code: $(cat err)"
    exit 1
  fi
}

expect_text() {
  grep -qF -- "$2" "$1" || { echo "expected '$2' in $1, but got: $(cat "$1")"; exit 1; }
}

cat > rules <<END
reservoir { capacity = 1000  start_storage = 500  volume_per_flow = 2 }
rule fish priority 1 { at least 10 }
END
printf 'date,inflow\n2027-01-01,25\n' > flows
expect_exit 0 run rules flows --csv
expect_text out '2027-01-01,25,10,fish,500,50,20,530,'

# Every write to /dev/full fails, as on a full disk.
if [ -c /dev/full ]; then
  code=0
  "$PROGRAM" run rules flows > /dev/full 2> err || code=$?
  [ "$code" = 3 ] || { echo "expected exit code 3 for lost output, but got $code"; exit 1; }
  expect_text err 'the output is incomplete'
fi

expect_exit 2 run rules missing
expect_text err 'no such file or folder'

echo 'prefer rain' >> rules
expect_exit 1 check rules
expect_text err "rules:3:8: 'rain' isn't defined"

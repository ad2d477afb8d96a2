#!/bin/sh
# Builds the library, and runs the Go package's tests against it. Then it tries what only the built
# caller shows: its exit codes, and its largest inputs. It runs in the project's folder.
set -eu

stet build --lib c collator.stet -o hosts/go/lib
cd hosts/go
go vet ./...
go test -race -count=1 ./...

folder=$(mktemp -d)
trap 'rm -rf "$folder"' EXIT
tally=$folder/tally manifest=$folder/manifest
go build -o "$tally" ./cmd/tally

# expect GOT WANT WHAT
expect() {
  if [ "$1" != "$2" ]; then
    echo "$3 was $1 and not $2" >&2
    exit 1
  fi
}

# expect_exit CODE INPUT ARGUMENT...
expect_exit() {
  want=$1 input=$2 got=0
  shift 2
  printf "$input" | "$tally" "$@" > /dev/null 2>&1 || got=$?
  expect "$got" "$want" "for $input, the exit code of tally $*"
}

# report_on LINE COUNT gives the report on that many lines, with each one's number in place of %.0f.
report_on() {
  seq -f "$1" "$2" | "$tally" --manifest "$manifest"
}

# Records, with no manifest.
clean='n 0 card A 1\nn 1 front city 280\nn 1 back city 280\nn end\n'
expect_exit 0 "$clean"
expect_exit 1 'n 0 card A 1\n'
expect_exit 1 'n 0 card A 1\nn end\n'
expect_exit 1 'north 1 front city 280\nnorth 1 back city 280\nnorth end\n'
expect_exit 2 'n 0 card A\n'
expect_exit 2 'n 1 front city 280\nn 0 card A\n'

# The arguments, which are [--manifest FILE] [COUNTED...] [-- COUNTED...].
echo 'A 1 0 city' > "$manifest"
expect_exit 0 'n 0 card A 1\nn end\n' A
expect_exit 0 "$clean" --manifest "$manifest"
expect_exit 0 '' --manifest "$manifest" A
expect_exit 0 '' --manifest "$manifest" -- A
expect_exit 1 '' --manifest "$manifest"
expect_exit 1 "$clean" --manifest "$manifest" X
expect_exit 2 "$clean" --manifest "$folder/missing"
expect_exit 2 "$clean" --manifest="$manifest"
expect_exit 2 "$clean" X --manifest "$manifest"
expect_exit 2 "$clean" ''

# Withdrawals.
printf 'A 1 0 city\nB 3 1 city\n' > "$manifest"
expect_exit 0 "desk withdraw B\ndesk withdraw C\n$clean" --manifest "$manifest"
expect_exit 2 "desk withdraw\n$clean" --manifest "$manifest"
expect_exit 2 "desk withdraw A B\n$clean" --manifest "$manifest"

# A huge manifest of the largest entries.
seq -f 'P%.0f 4294967295 1 city' 100000 > "$manifest"
expect "$(report_on 'desk list Q%.0f 4294967295 1 city' 100000 | tail -n 1)" \
  'sheets: 858993459000000 listed, 0 released, 200000 set aside, 858993458800000 outstanding' \
  'after doubling a huge manifest, the last line'

replaced='^desk listed \(P[0-9]*\) 1 0 rural, in place of \1 4294967295 1 city$'
expect "$(report_on 'desk list P%.0f 1 0 rural' 100000 | grep -c "$replaced")" \
  100000 \
  'after replacing all of a huge manifest, the number of entries reported'

expect "$(report_on 'desk withdraw P%.0f' 99999 | tail -n 1)" \
  'sheets: 4294967295 listed, 0 released, 1 set aside, 4294967294 outstanding' \
  'after withdrawing all but one of a huge manifest, the last line'

# A full disk loses the count, so that can't end in success.
if [ -w /dev/full ]; then
  got=0
  printf "$clean" | "$tally" > /dev/full 2> /dev/null || got=$?
  expect "$got" 2 'on a full disk, the exit code'
fi

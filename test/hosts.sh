#!/bin/sh
# Builds the library, and runs the Go package's tests against it. It runs in the project's folder.
set -eu

stet build --lib c collator.stet -o hosts/go/lib
cd hosts/go
go vet ./...
go test -race -count=1 ./...

# Only the built caller shows its exit codes, and that its arguments are the counted batches.
folder=$(mktemp -d)
trap 'rm -rf "$folder"' EXIT
go build -o "$folder/tally" ./cmd/tally

expect_exit() {
  want=$1 input=$2 got=0
  shift 2
  printf "$input" | "$folder/tally" "$@" > /dev/null 2>&1 || got=$?
  if [ "$got" != "$want" ]; then
    echo "tally $* exited with $got and not $want, for: $input" >&2
    exit 1
  fi
}

clean='n 0 card A 1\nn 1 front city 280\nn 1 back city 280\nn end\n'
expect_exit 0 "$clean"
expect_exit 1 'n 0 card A 1\n'
expect_exit 1 'n 0 card A 1\nn end\n'
expect_exit 0 'n 0 card A 1\nn end\n' A
expect_exit 1 'north 1 front city 280\nnorth 1 back city 280\nnorth end\n'
expect_exit 2 'n 0 card A\n'
expect_exit 2 'n 1 front city 280\nn 0 card A\n'

echo 'A 1 0 city' > "$folder/manifest"
expect_exit 0 "$clean" --manifest "$folder/manifest"
expect_exit 0 '' --manifest "$folder/manifest" A
expect_exit 1 '' --manifest "$folder/manifest"
expect_exit 1 "$clean" --manifest "$folder/manifest" X
expect_exit 2 "$clean" --manifest "$folder/missing"
expect_exit 2 "$clean" --manifest="$folder/manifest"
expect_exit 2 "$clean" X --manifest "$folder/manifest"
expect_exit 2 "$clean" ''
expect_exit 0 '' --manifest "$folder/manifest" -- A

printf 'A 1 0 city\nB 3 1 city\n' > "$folder/manifest"
expect_exit 0 "desk withdraw B\ndesk withdraw C\n$clean" --manifest "$folder/manifest"
expect_exit 2 "desk withdraw\n$clean" --manifest "$folder/manifest"
expect_exit 2 "desk withdraw A B\n$clean" --manifest "$folder/manifest"

# The largest entries, half of them in the file and half listed during the night.
seq -f 'P%.0f 4294967295 1 city' 100000 > "$folder/manifest"
totals=$(seq -f 'desk list Q%.0f 4294967295 1 city' 100000 | "$folder/tally" --manifest "$folder/manifest" | tail -n 1)
if [ "$totals" != 'sheets: 858993459000000 listed, 0 released, 200000 set aside, 858993458800000 outstanding' ]; then
  echo "a huge manifest ended with: $totals" >&2
  exit 1
fi

replaced=$(seq -f 'desk list P%.0f 1 0 rural' 100000 | "$folder/tally" --manifest "$folder/manifest" |
  grep -c '^desk listed \(P[0-9]*\) 1 0 rural, in place of \1 4294967295 1 city$' || true)
if [ "$replaced" != 100000 ]; then
  echo "replacing all of a huge manifest reported $replaced of its entries" >&2
  exit 1
fi

totals=$(seq -f 'desk withdraw P%.0f' 99999 | "$folder/tally" --manifest "$folder/manifest" | tail -n 1)
if [ "$totals" != 'sheets: 4294967295 listed, 0 released, 1 set aside, 4294967294 outstanding' ]; then
  echo "withdrawing all but one of a huge manifest ended with: $totals" >&2
  exit 1
fi

# A full disk loses the count, so that can't end in success.
if [ -w /dev/full ]; then
  got=0
  printf "$clean" | "$folder/tally" > /dev/full 2> /dev/null || got=$?
  if [ "$got" != 2 ]; then
    echo "tally exited with $got and not 2, on a full disk" >&2
    exit 1
  fi
fi

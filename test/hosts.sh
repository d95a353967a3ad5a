#!/bin/sh
# Builds the library for Go, and runs the Go tests and the caller.
# It runs in the package's folder.
set -e

stet build typhoon.stet --lib c -o go/lib
cd go
go vet ./...
go test -count=1 ./...
go run ./cmd/payout ../examples/leyte.terms ../examples/amihan.json ../examples/members.json |
  diff cmd/payout/testdata/amihan.txt -
go run ./cmd/payout -season ../examples/leyte.terms ../examples/season.json ../examples/members.json |
  diff cmd/payout/testdata/season.txt -

# A refusal goes to standard error, with a status of 1.
scratch=$(mktemp -d)
trap 'rm -r "$scratch"' EXIT
sed 's/August monsoon/Amihan/' ../examples/members.json >"$scratch/members.json"
go build -o "$scratch/payout" ./cmd/payout
status=0
"$scratch/payout" -season ../examples/leyte.terms ../examples/season.json "$scratch/members.json" \
  >/dev/null 2>"$scratch/errors" || status=$?
test $status = 1
grep -q '^Ben: event Amihan: ' "$scratch/errors"

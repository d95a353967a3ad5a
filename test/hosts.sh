#!/bin/sh
# Builds the library for Go, and runs the Go tests, the caller, and the program in README.md.
# It runs in the package's folder.
set -e

stet build typhoon.stet --lib c -o go/lib
cd go
go vet ./...
go test -count=1 ./...
go run ./cmd/payout ../examples/leyte.terms ../examples/amihan.json ../examples/members.json |
  diff cmd/payout/testdata/amihan.txt -
go run ./cmd/payout -season ../examples/leyte.terms ../examples/season.json ../examples/members.json |
  diff cmd/payout/testdata/season.txt -

scratch=$(mktemp -d)
trap 'rm -r "$scratch"' EXIT
go build -o "$scratch/payout" ./cmd/payout

# Runs the caller with all but the first argument, and expects that as its exit status.
exits_with() {
  want=$1 status=0
  shift
  "$scratch/payout" "$@" >"$scratch/output" 2>"$scratch/errors" || status=$?
  test $status = "$want"
}

# A refusal goes to standard error, with a status of 1.
sed 's/August monsoon/Amihan/' ../examples/members.json >"$scratch/members.json"
exits_with 1 -season ../examples/leyte.terms ../examples/season.json "$scratch/members.json"
grep -q '^Ben: event Amihan: ' "$scratch/errors"

# So does the usage, with a status of 2.
for args in "" "../examples/leyte.terms ../examples/season.json ../examples/members.json -season"; do
  exits_with 2 $args
  grep -q '^usage: payout ' "$scratch/errors"
  test ! -s "$scratch/output"
done

# README.md's Go program prints the block of text that follows it, in a module that's set up as it says.
mkdir "$scratch/service"
sed -n '/^```go$/,/^```$/p' ../README.md | grep -v '^```' >"$scratch/service/main.go"
sed -n '/^```go$/,$p' ../README.md | sed '1,/^```text$/d' | sed '/^```$/,$d' >"$scratch/shown"
printf 'module service\ngo 1.24\nrequire typhoon v0.0.0\nreplace typhoon => "%s"\n' "$PWD" >"$scratch/service/go.mod"
go -C "$scratch/service" run . >"$scratch/output"
diff "$scratch/shown" "$scratch/output"

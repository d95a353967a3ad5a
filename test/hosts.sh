#!/bin/sh
# Builds the library for Go, and runs the Go tests and the caller.
# It runs in the package's folder.
set -e

stet build typhoon.stet --lib c -o go/lib
cd go
go vet ./...
go test -count=1 ./...
go run ./cmd/payout ../examples/leyte.terms ../examples/amihan.json ../examples/members.json |
  diff cmd/payout/testdata/amihan.txt -
go run ./cmd/payout -season ../examples/leyte.terms ../examples/season.json ../examples/members.json |
  diff cmd/payout/testdata/season.txt -

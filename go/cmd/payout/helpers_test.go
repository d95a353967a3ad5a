package main

import (
	"os"
	"path/filepath"
	"strings"
	"syscall"
	"testing"
)

// The samples and helpers that several files of tests share.

const (
	terms   = "../../../examples/leyte.terms"
	event   = "../../../examples/amihan.json"
	season  = "../../../examples/season.json"
	members = "../../../examples/members.json"
)

const luz = `{"name": "Luz", "cover": {"market": "Tacloban", "amount": 10000, "starts": "2027-06-01", "payments": []}}`

// Each command, with its sample weather.
var commands = map[string]command{event: eventCommand, season: seasonCommand}

func contents(t *testing.T, file string) string {
	data, err := os.ReadFile(file)
	if err != nil {
		t.Fatal(err)
	}
	return string(data)
}

// changed returns the path of a copy of a file, with one change.
func changed(t *testing.T, file, from, to string) string {
	path := filepath.Join(t.TempDir(), filepath.Base(file))
	if err := os.WriteFile(path, []byte(strings.Replace(contents(t, file), from, to, 1)), 0o600); err != nil {
		t.Fatal(err)
	}
	return path
}

// A disk has room for this many more bytes.
type disk struct{ room int }

func (d *disk) Write(data []byte) (int, error) {
	written := min(len(data), d.room)
	d.room -= written
	if written < len(data) {
		return written, syscall.ENOSPC
	}
	return written, nil
}

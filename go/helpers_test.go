package typhoon

import (
	"encoding/json"
	"errors"
	"reflect"
	"strings"
	"sync"
	"testing"
)

// The helpers that several files of tests share. Their terms, weather and covers are in samples_test.go.

func must[T any](value T, err error) T {
	if err != nil {
		panic(err)
	}
	return value
}

func expectEqual[T any](t *testing.T, got, want T) {
	t.Helper()
	if !reflect.DeepEqual(got, want) {
		t.Errorf("got %+v, want %+v", got, want)
	}
}

func expectError[E error](t *testing.T, err error, part string) {
	t.Helper()
	var typed E
	if !errors.As(err, &typed) || !strings.Contains(err.Error(), part) {
		t.Errorf("got %T %q, want a %T with %q", err, err, typed, part)
	}
}

// expectStopped wants a StoppedError that has each of these parts, and nothing of the source code.
func expectStopped(t *testing.T, err error, parts ...string) {
	t.Helper()
	for _, part := range parts {
		expectError[*StoppedError](t, err, part)
	}
	if err != nil && strings.Contains(err.Error(), ".stet") {
		t.Errorf("%q names a source file", err)
	}
}

func decode[T any](text string) (value T, err error) {
	err = json.Unmarshal([]byte(text), &value)
	return value, err
}

func decodeError[T any](text string) error {
	_, err := decode[T](text)
	return err
}

func encode(value any) string { return string(must(json.Marshal(value))) }

// together runs this many goroutines, and waits for them.
func together(count int, work func(n int)) {
	var group sync.WaitGroup
	for n := range count {
		group.Add(1)
		go func() {
			defer group.Done()
			work(n)
		}()
	}
	group.Wait()
}

package typhoon

// #cgo LDFLAGS: ${SRCDIR}/lib/libtyphoon.a
// #include <stdlib.h>
// #include "library.h"
import "C"

import (
	"cmp"
	_ "embed"
	"runtime"
	"unsafe"
)

// Go's build cache ignores an archive in LDFLAGS, but notices a change to an embedded file.
//
//go:embed lib/libtyphoon.a
var _ string

// A heap holds all the memory of one call and of its result. No two calls share one, so a call that
// stops can't take a Terms or an Event with it.
type heap struct{ c *C.typhoon_Heap }

func newHeap() heap {
	h := heap{(*C.typhoon_Heap)(C.malloc(C.sizeof_typhoon_Heap))}
	clear(unsafe.Slice((*byte)(unsafe.Pointer(h.c)), C.sizeof_typhoon_Heap))
	return h
}

func (h heap) free() {
	C.typhoon_free_heap(h.c)
	C.free(unsafe.Pointer(h.c))
}

// A goroutine holds a thread while it's in C, and Go kills a process that has 10,000 threads, so calls
// take turns. There are more turns than processors, so that a few slow calls don't hold up the rest.
var turns = make(chan struct{}, 4*runtime.NumCPU())

func takeTurn() { turns <- struct{}{} }
func endTurn()  { <-turns }

// A call has all that differs from one export to the next. It's made by forValue or forHandle, which look
// after its turn and its heap.
type call[Answer any] struct {
	// export passes the arguments to the library.
	export func(*C.typhoon_Heap, *loan) C.typhoon_TryStatus
	// read turns the export's result into an answer or a refusal, while the heap is still there.
	read func() (Answer, error)
	// blame is asked instead if the export stops. It names an argument that's out of range, or returns nil.
	blame func() error
}

// forValue makes a call whose answer is copied into Go's memory.
func forValue[Value any](c call[Value]) (Value, error) {
	takeTurn()
	defer endTurn()

	memory := newHeap()
	defer memory.free()
	return c.answer(memory)
}

// forHandle makes a call whose answer stays in its heap, which is freed when Go collects the handle.
// The handle has to point into Go's memory, as a member of the export's result does.
func forHandle[Handle any](c call[*Handle]) (*Handle, error) {
	takeTurn()
	defer endTurn()

	memory := newHeap()
	handle, err := c.answer(memory)
	if err != nil {
		memory.free()
		return nil, err
	}
	runtime.AddCleanup(handle, heap.free, memory)
	return handle, nil
}

func (c call[Answer]) answer(memory heap) (Answer, error) {
	if err := c.run(memory); err != nil {
		var none Answer
		return none, cmp.Or(c.blame(), err)
	}
	return c.read()
}

// run returns an error if the export stopped.
func (c call[Answer]) run(memory heap) error {
	// The reason why a call stopped is kept by its thread.
	runtime.LockOSThread()
	defer runtime.UnlockOSThread()

	var lent loan
	defer lent.Unpin()

	if c.export(memory.c, &lent) != C.typhoon_RETURNED {
		return &StoppedError{Reason: C.GoString(C.typhoon_stopped())}
	}
	return nil
}

// A loan pins the Go memory that the library reads during one call.
type loan struct{ runtime.Pinner }

func (l *loan) str(s string) C.typhoon_Str {
	data, size := lend(l, []byte(s))
	return C.typhoon_Str{data: (*C.char)(unsafe.Pointer(data)), size: size}
}

// text leaves the capacity at 0, which tells the library that the memory isn't its own.
func (l *loan) text(s string) C.typhoon_Text {
	str := l.str(s)
	return C.typhoon_Text{data: str.data, size: str.size}
}

func lend[T any](l *loan, items []T) (*T, C.size_t) {
	if len(items) == 0 {
		return nil, 0
	}
	l.Pin(&items[0])
	return &items[0], C.size_t(len(items))
}

// member reads one member of a C union, which cgo shows as an array of bytes.
func member[T, Union any](union *Union) *T { return (*T)(unsafe.Pointer(union)) }

func convert[From, To any](items []From, one func(From) To) []To {
	converted := make([]To, len(items))
	for i, item := range items {
		converted[i] = one(item)
	}
	return converted
}

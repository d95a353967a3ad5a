package typhoon

// #cgo LDFLAGS: ${SRCDIR}/lib/libtyphoon.a
// #include <stdlib.h>
// #include "library.h"
import "C"

import (
	_ "embed"
	"runtime"
	"unsafe"
)

// Go's build cache ignores an archive in LDFLAGS, but notices a change to an embedded file.
//
//go:embed lib/libtyphoon.a
var _ string

// A heap holds all the memory of one call and of its result. No two calls share one, so a call that
// stops can't take a Terms or an Event with it.
type heap struct{ c *C.typhoon_Heap }

func (h heap) free() {
	C.typhoon_free_heap(h.c)
	C.free(unsafe.Pointer(h.c))
}

// A goroutine holds a thread while it's in C, and Go kills a process that has 10,000 threads, so calls
// take turns. There are more turns than processors, so that a few slow calls don't hold up the rest.
var turns = make(chan struct{}, 4*runtime.NumCPU())

// end finishes a call whose result has been copied.
func (h heap) end() {
	h.free()
	<-turns
}

// keep finishes a call whose result is a handle. The heap is freed when Go collects that.
func keep[Handle any](h heap, handle *Handle) *Handle {
	runtime.AddCleanup(handle, heap.free, h)
	<-turns
	return handle
}

// call waits for a turn, and runs one export on a new heap. Unless it returns an error, the caller has to
// finish the call, by end or keep.
func call(export func(*C.typhoon_Heap, *loan) C.typhoon_TryStatus) (heap, error) {
	turns <- struct{}{}

	// The reason why a call stopped is kept by its thread.
	runtime.LockOSThread()
	defer runtime.UnlockOSThread()

	var lent loan
	defer lent.Unpin()

	memory := heap{(*C.typhoon_Heap)(C.malloc(C.sizeof_typhoon_Heap))}
	clear(unsafe.Slice((*byte)(unsafe.Pointer(memory.c)), C.sizeof_typhoon_Heap))
	if export(memory.c, &lent) != C.typhoon_RETURNED {
		defer memory.end()
		return heap{}, &StoppedError{Reason: C.GoString(C.typhoon_stopped())}
	}
	return memory, nil
}

// A loan pins the Go memory that the library reads during one call.
type loan struct{ runtime.Pinner }

func (l *loan) str(s string) C.typhoon_Str {
	data, size := lend(l, []byte(s))
	return C.typhoon_Str{data: (*C.char)(unsafe.Pointer(data)), size: size}
}

// text leaves the capacity at 0, which tells the library that the memory isn't its own.
func (l *loan) text(s string) C.typhoon_Text {
	str := l.str(s)
	return C.typhoon_Text{data: str.data, size: str.size}
}

func lend[T any](l *loan, items []T) (*T, C.size_t) {
	if len(items) == 0 {
		return nil, 0
	}
	l.Pin(&items[0])
	return &items[0], C.size_t(len(items))
}

// member reads one member of a C union, which cgo shows as an array of bytes.
func member[T, Union any](union *Union) *T { return (*T)(unsafe.Pointer(union)) }

func convert[From, To any](items []From, one func(From) To) []To {
	converted := make([]To, len(items))
	for i, item := range items {
		converted[i] = one(item)
	}
	return converted
}

package typhoon

// #include "library.h"
import "C"

import "unsafe"

// These turn Go's values into the library's.

func (d Date) toC() C.typhoon_Date {
	return C.typhoon_Date{year: C.int64_t(d.Year), month: C.int64_t(d.Month), day: C.int64_t(d.Day)}
}

func (d Days) toC() C.typhoon_Days {
	return C.typhoon_Days{first: d.First.toC(), last: d.Last.toC()}
}

func (f Fix) toC() C.typhoon_Fix {
	return C.typhoon_Fix{
		at:     C.int64_t(f.At.Unix()),
		center: C.typhoon_Point{east: C.int64_t(f.East), north: C.int64_t(f.North)},
		wind:   C.int64_t(f.Wind),
	}
}

func (l *loan) reading(r Reading) C.typhoon_Reading {
	return C.typhoon_Reading{gauge: l.text(r.Gauge), day: r.Day.toC(), rain: C.int64_t(r.Rain)}
}

// These copy the library's values into Go's memory.

func textFromC(t C.typhoon_Text) string {
	return string(unsafe.Slice((*byte)(unsafe.Pointer(t.data)), t.size))
}

package waitlist

// #cgo LDFLAGS: ${SRCDIR}/lib/libwaitlist.a
// #include <stdlib.h>
// #include "library.h"
import "C"

import (
	_ "embed"
	"fmt"
	"runtime"
	"unicode/utf8"
	"unsafe"
)

// Go's cache doesn't look at an archive in LDFLAGS, so this makes it notice a new build.
//
//go:embed lib/libwaitlist.a
var _ string

// A call holds the C memory for one call's arguments and results.
//
// If the library is given a bad argument, it stops the call, and the whole list is lost. So the
// methods that convert arguments test them, and abandon the call before the library sees it.
type call struct {
	heap    *C.waitlist_Heap
	village *C.waitlist_Village
	blocks  []unsafe.Pointer
	isLost  bool
}

type abandoned struct{ err error }

// do runs body with the list to itself, and returns the error that body was abandoned with, if any.
func (v *Village) do(body func(c *call)) (err error) {
	v.mutex.Lock()
	defer v.mutex.Unlock()
	if v.heap == nil {
		return ErrClosed
	}

	// The reason that a call stopped belongs to the thread.
	runtime.LockOSThread()
	defer runtime.UnlockOSThread()

	c := call{heap: v.heap, village: v.village}
	defer func() {
		for _, block := range c.blocks {
			C.free(block)
		}
		if c.isLost {
			v.free()
		}
		switch cause := recover().(type) {
		case nil:
		case abandoned:
			err = cause.err
		default:
			panic(cause)
		}
	}()
	body(&c)
	return nil
}

// report makes a call that returns nothing, but may be rejected.
func (v *Village) report(body func(*call, *C.waitlist_NothingOrProblem) C.waitlist_TryStatus) error {
	return v.do(func(c *call) {
		result := alloc[C.waitlist_NothingOrProblem](c, 1)
		c.check(body(c, result))
		c.rejectIf(result.kind == C.waitlist_NothingOrProblem_failed, &result.anon0[0])
	})
}

func (c *call) abandon(err error) { panic(abandoned{err}) }

func (c *call) invalid(format string, args ...any) {
	c.abandon(fmt.Errorf("%w: %s", ErrInvalidArgument, fmt.Sprintf(format, args...)))
}

func (c *call) check(status C.waitlist_TryStatus) {
	if status != C.waitlist_RETURNED {
		c.isLost = true
		c.abandon(fmt.Errorf("%w: %s", ErrLost, C.GoString(C.waitlist_stopped())))
	}
}

// rejectIf abandons a call that failed, with the problem that's in its result's union.
func (c *call) rejectIf(failed bool, union *byte) {
	if !failed {
		return
	}
	err, ok := problems[*member[C.waitlist_Problem](union)]
	if !ok {
		panic("waitlist: the library has a problem that errors.go lacks")
	}
	c.abandon(err)
}

// alloc returns zeroed C memory for count values, which lasts until the call ends.
func alloc[T any](c *call, count int) *T {
	var value T
	block := calloc(count, unsafe.Sizeof(value))
	c.blocks = append(c.blocks, block)
	return (*T)(block)
}

func calloc(count int, size uintptr) unsafe.Pointer {
	block := C.calloc(C.size_t(max(count, 1)), C.size_t(size))
	if block == nil {
		panic("waitlist: out of memory")
	}
	return block
}

// member returns one member of a C union, which cgo only shows as bytes.
func member[T any](union *byte) *T { return (*T)(unsafe.Pointer(union)) }

func (c *call) text(s string) C.waitlist_Text {
	if !utf8.ValidString(s) {
		c.invalid("%q isn't UTF-8", s)
	}
	data := alloc[byte](c, len(s))
	copy(unsafe.Slice(data, len(s)), s)
	return C.waitlist_Text{data: (*C.char)(unsafe.Pointer(data)), size: C.size_t(len(s))}
}

func (c *call) texts(list []string) C.waitlist_TextSlice {
	data := alloc[C.waitlist_Text](c, len(list))
	for i, s := range list {
		unsafe.Slice(data, len(list))[i] = c.text(s)
	}
	return C.waitlist_TextSlice{data: data, size: C.size_t(len(list))}
}

func goText(text *C.waitlist_Text) string {
	if text.size == 0 {
		return ""
	}
	return string(unsafe.Slice((*byte)(unsafe.Pointer(text.data)), text.size))
}

func goTexts(list *C.waitlist_TextList) []string { return goList(&list.data, list.size, goText) }

// Results are converted where they lie. A copy on Go's stack could hold something other than a
// pointer where Go expects one, as an absent optional may.
func goList[From, To any](data **From, size C.size_t, convert func(*From) To) []To {
	var list []To
	for i := range size {
		list = append(list, convert(&unsafe.Slice(*data, size)[i]))
	}
	return list
}

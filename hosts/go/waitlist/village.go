// Package waitlist is a retirement village's waiting list, with separate seniority for each kind of
// home. The rules are all in the Stet library, and this package only converts values for it.
package waitlist

// #include <stdlib.h>
// #include "library.h"
import "C"

import (
	"fmt"
	"sync"
	"unsafe"
)

// A Village is one waiting list, in memory. Any number of goroutines may use it. Close it when
// you're done.
type Village struct {
	mutex   sync.Mutex
	heap    *C.waitlist_Heap // This is nil once the list is closed.
	village *C.waitlist_Village
}

// New returns an empty list.
func New(policy Policy) (*Village, error) {
	return open(func(c *call) {
		c.check(C.waitlist_try_Village_new(c.heap, c.policy(policy), c.village))
	})
}

// Load reads what Save returned.
func Load(saved []byte) (*Village, error) {
	return open(func(c *call) {
		bytes := C.waitlist_Bytes{data: (*C.uint8_t)(unsafe.SliceData(saved)), size: C.size_t(len(saved))}
		result := alloc[C.waitlist_VillageOrError](c, 1)
		c.check(C.waitlist_try_Village_load(c.heap, bytes, result))
		if result.kind == C.waitlist_VillageOrError_failed {
			why := alloc[C.waitlist_Text](c, 1)
			c.check(C.waitlist_try_Error_text(c.heap, member[C.waitlist_Error](&result.anon0[0]), why))
			c.abandon(fmt.Errorf("%w: %s", ErrBadSave, goText(why)))
		}
		*c.village = *member[C.waitlist_Village](&result.anon0[0])
	})
}

func open(build func(c *call)) (*Village, error) {
	v := &Village{
		heap:    (*C.waitlist_Heap)(calloc(1, C.sizeof_waitlist_Heap)),
		village: (*C.waitlist_Village)(calloc(1, C.sizeof_waitlist_Village)),
	}
	if err := v.do(build); err != nil {
		v.Close()
		return nil, err
	}
	return v, nil
}

// Save returns the whole list as JSON, for the caller to store.
func (v *Village) Save() (saved []byte, err error) {
	err = v.do(func(c *call) {
		text := alloc[C.waitlist_Text](c, 1)
		c.check(C.waitlist_try_Village_save(c.heap, c.village, text))
		saved = []byte(goText(text))
		c.check(C.waitlist_try_drop_Text(c.heap, text))
	})
	return saved, err
}

// Close frees the list, without saving it. It may be called more than once.
func (v *Village) Close() {
	v.mutex.Lock()
	defer v.mutex.Unlock()
	if v.heap != nil {
		v.free()
	}
}

func (v *Village) free() {
	C.waitlist_free_heap(v.heap)
	C.free(unsafe.Pointer(v.heap))
	C.free(unsafe.Pointer(v.village))
	v.heap, v.village = nil, nil
}

// SetPolicy changes the policy from now on. Offers that have been made keep their dates.
func (v *Village) SetPolicy(policy Policy) error {
	return v.do(func(c *call) {
		c.check(C.waitlist_try_Village_set_policy(c.heap, c.village, c.policy(policy)))
	})
}

// AddKind starts a line for a kind of home, unless it has one already.
func (v *Village) AddKind(kind string) error {
	return v.do(func(c *call) {
		c.check(C.waitlist_try_Village_add_kind(c.heap, c.village, c.text(kind)))
	})
}

// AddFeature declares something that a home can have and a household can need.
func (v *Village) AddFeature(feature string) error {
	return v.do(func(c *call) {
		c.check(C.waitlist_try_Village_add_feature(c.heap, c.village, c.text(feature)))
	})
}

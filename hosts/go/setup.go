package collator

// #include "bridge.h"
import "C"

import (
	"fmt"
	"runtime"
	"unsafe"
)

// A setup is all that a collator is made from.
type setup struct {
	styles      []Style
	counted     []string
	hasManifest bool
	manifest    []Entry
	heapLimit   int // Only the tests set this. 0 is no limit.
}

func (s setup) start() (*Collator, error) {
	if err := s.checkNames(); err != nil {
		return nil, err
	}
	c := &Collator{state: newState(s.heapLimit)}
	if err := c.use(s.makeIn); err != nil {
		c.Close()
		return nil, err
	}
	return c, nil
}

func (s setup) checkNames() error {
	for _, style := range s.styles {
		if err := checkName("style", style.Name); err != nil {
			return err
		}
	}
	for _, batch := range s.counted {
		if err := checkName("batch", batch); err != nil {
			return err
		}
	}
	return nil
}

func newState(heapLimit int) *C.State {
	state := (*C.State)(C.malloc(C.sizeof_State))
	clear(unsafe.Slice((*byte)(unsafe.Pointer(state)), C.sizeof_State))
	state.heap.limit = C.size_t(heapLimit)
	return state
}

// makeIn has the library make its collator in this state.
func (s setup) makeIn(state *C.State) error {
	var pinner runtime.Pinner
	defer pinner.Unpin()

	var styles C.collator_StyleSlice
	var counted C.collator_TextSlice
	entries := C.collator_EntrySliceOrNone{is_some: C.bool(s.hasManifest)}
	styles.data, styles.size = cList(s.styles, &pinner, cStyle)
	counted.data, counted.size = cList(s.counted, &pinner, cText)
	entries.value.data, entries.value.size = cList(s.manifest, &pinner, cEntry)

	if err := check(C.collator_try_Collator_new(&state.heap, styles, counted, entries, &state.made)); err != nil {
		return err
	}
	if state.made.kind != C.collator_CollatorOrBadCountedOrBadEntryOrBadStyle_ok {
		return s.whyRefused(state)
	}
	return nil
}

// whyRefused says which style, counted name or entry the library refused.
func (s setup) whyRefused(state *C.State) error {
	switch C.failure(state).kind {
	case C.collator_BadCountedOrBadEntryOrBadStyle_BadCounted:
		at := C.bad_counted(state).at
		return fmt.Errorf("%w: counted name %d, %q, would be unreadable on a card", ErrInvalid, at+1, s.counted[at])
	case C.collator_BadCountedOrBadEntryOrBadStyle_BadEntry:
		bad := C.bad_entry(state)
		return fmt.Errorf("%w: entry %d, %q: %w", ErrInvalid, bad.at+1, s.manifest[bad.at].Batch, Refusal(bad.reason))
	default:
		problem := styleProblems[C.bad_style(state).kind]
		return fmt.Errorf("%w: style %q %s", ErrInvalid, goText(C.bad_style_name(state)), problem)
	}
}

var styleProblems = map[C.uint8_t]string{
	C.collator_BadStyle_blank_name:    "has a blank name",
	C.collator_BadStyle_repeated_name: "is listed twice",
	C.collator_BadStyle_empty_range:   "has a MinLength above its MaxLength",
}

// Package collator assembles scanners' page readings into two-sided ballot sheets and balanced
// batches. The rules are in the Stet library, which this package calls through cgo.
package collator

// #cgo LDFLAGS: ${SRCDIR}/lib/libcollator.a
// #include "bridge.h"
import "C"

import (
	_ "embed"
	"errors"
	"fmt"
	"runtime"
	"sync"
	"unicode/utf8"
	"unsafe"
)

// Go's build cache ignores an archive in LDFLAGS, so this makes it notice a new one.
//
//go:embed lib/libcollator.a
var _ string

var (
	// ErrInvalid means that an argument was refused, and nothing changed.
	ErrInvalid = errors.New("collator: invalid argument")

	// ErrClosed means that the collator was closed.
	ErrClosed = errors.New("collator: closed")

	// ErrLost means that a call was cut short, as by a lack of memory, and the collator's contents
	// are gone. Close it, make a new one from the tally, and rescan what wasn't counted.
	ErrLost = errors.New("collator: lost")
)

// Collator has one election's batches, on all of its scanners. Any number of goroutines may use it
// at once, as long as each scanner's records are pushed in order.
type Collator struct {
	mutex sync.Mutex
	state *C.State
}

// New makes a collator. counted names the batches that the tally already has, which this collator
// will never release. A name that would be unreadable on a card is refused, since it can't be the
// one that its batch was released under.
func New(styles []Style, counted []string) (*Collator, error) {
	return setup{styles: styles, counted: counted}.start()
}

// NewWithManifest is like [New], but the collator releases only the batches on the manifest, which
// may be empty or nil. If an entry is bad or repeats a name, the error wraps a [Refusal].
func NewWithManifest(styles []Style, counted []string, manifest []Entry) (*Collator, error) {
	return setup{styles: styles, counted: counted, hasManifest: true, manifest: manifest}.start()
}

// Push takes a scanner's next record. A released batch is given out once, here, and isn't kept.
func (c *Collator) Push(scanner string, record Record) (outcome Outcome, err error) {
	if err := checkName("scanner", scanner); err != nil {
		return Outcome{}, err
	}
	err = c.use(func(state *C.State) error {
		if err := push(state, str(scanner), record); err != nil {
			return err
		}
		outcome = goOutcome(state)
		C.collator_try_drop_Outcome(&state.heap, &state.outcome)
		return nil
	})
	return outcome, err
}

func push(state *C.State, scanner C.collator_Str, record Record) error {
	switch record := record.(type) {
	case Page:
		page := C.collator_Page{
			feed:   C.uint32_t(record.Feed),
			style:  text(blankIfGarbled(record.Style)),
			length: C.uint32_t(record.Length),
		}
		switch record.Side {
		case Front:
			page.side = C.collator_Side_front
		case Back:
			page.side = C.collator_Side_back
		default:
			return fmt.Errorf("%w: side %d is neither Front nor Back", ErrInvalid, record.Side)
		}
		return check(C.push_page(state, scanner, page))
	case Card:
		return check(C.push_card(state, scanner, C.collator_Card{
			batch: text(blankIfGarbled(record.Batch)),
			count: C.uint32_t(record.Count),
			feed:  C.uint32_t(record.Feed),
		}))
	case EndOfStack:
		return check(C.push_kind(state, scanner, C.collator_Record_end_of_stack))
	case Jam:
		return check(C.push_kind(state, scanner, C.collator_Record_jam))
	}
	return fmt.Errorf("%w: a %T isn't a Page, Card, EndOfStack or Jam", ErrInvalid, record)
}

// List adds a late batch to the manifest, or replaces the entry of that name. It returns the entry
// that it replaced, as it stood, or else nil. A held batch stays held until it's rescanned. If the
// entry is refused, the error wraps a [Refusal]. Save the entries that are accepted, for the manifest
// after a restart.
func (c *Collator) List(entry Entry) (replaced *Entry, err error) {
	var pinner runtime.Pinner
	defer pinner.Unpin()

	listed := cEntry(entry, &pinner)
	err = c.use(func(state *C.State) error {
		if err := check(C.collator_try_Collator_list(&state.heap, C.handle(state), &listed, &state.listed)); err != nil {
			return err
		}
		if state.listed.kind == C.collator_EntryOrNoneOrRefusal_failed {
			return fmt.Errorf("%w: entry %q: %w", ErrInvalid, entry.Batch, Refusal(C.list_refusal(state)))
		}
		if result := C.replaced_entry(state); result.is_some {
			earlier := goEntry(result.value)
			replaced = &earlier
			C.collator_try_drop_EntryOrNone(&state.heap, result)
		}
		return nil
	})
	return replaced, err
}

// Withdraw takes a batch off the manifest, and returns its entry as it stood. If the batch isn't
// listed, or is open, held or released, the error wraps a [Refusal]. Leave a withdrawn entry out of
// the manifest after a restart.
func (c *Collator) Withdraw(batch string) (entry Entry, err error) {
	name := str(blankIfGarbled(batch))
	err = c.use(func(state *C.State) error {
		if err := check(C.collator_try_Collator_withdraw(&state.heap, C.handle(state), name, &state.withdrawn)); err != nil {
			return err
		}
		if state.withdrawn.kind == C.collator_EntryOrRefusal_failed {
			return fmt.Errorf("%w: batch %q: %w", ErrInvalid, batch, Refusal(C.withdraw_refusal(state)))
		}
		entry = goEntry(*C.withdrawn_entry(state))
		C.collator_try_drop_Entry(&state.heap, C.withdrawn_entry(state))
		return nil
	})
	return entry, err
}

// Holds lists the batches that are waiting for a rescan, in order of name.
func (c *Collator) Holds() (holds []Hold, err error) {
	err = c.use(func(state *C.State) error {
		var list C.collator_HoldList
		if err := check(C.collator_try_Collator_holds(&state.heap, C.handle(state), &list)); err != nil {
			return err
		}
		holds = goList(list.data, list.size, goHold)
		C.collator_try_drop_HoldList(&state.heap, &list)
		return nil
	})
	return holds, err
}

// OpenBatches lists the names of the batches that are still being fed, in order.
func (c *Collator) OpenBatches() (batches []string, err error) {
	err = c.use(func(state *C.State) error {
		var list C.collator_TextList
		if err := check(C.collator_try_Collator_open_batches(&state.heap, C.handle(state), &list)); err != nil {
			return err
		}
		batches = goList(list.data, list.size, goText)
		C.collator_try_drop_TextList(&state.heap, &list)
		return nil
	})
	return batches, err
}

// Reconcile says what has become of each batch on the manifest, and of its sheets. With no
// manifest, the error wraps [NoManifest].
func (c *Collator) Reconcile() (report Reconciliation, err error) {
	err = c.use(func(state *C.State) error {
		if err := check(C.collator_try_Collator_reconcile(&state.heap, C.handle(state), &state.reconciled)); err != nil {
			return err
		}
		if state.reconciled.kind == C.collator_ReconciliationOrRefusal_failed {
			return fmt.Errorf("%w: %w", ErrInvalid, Refusal(C.reconcile_refusal(state)))
		}
		report = goReconciliation(*C.reconciliation(state))
		C.collator_try_drop_Reconciliation(&state.heap, C.reconciliation(state))
		return nil
	})
	return report, err
}

// IsReleased reports whether the batch was released, or was given to [New] as counted.
func (c *Collator) IsReleased(batch string) (bool, error) {
	if err := checkName("batch", batch); err != nil {
		return false, err
	}
	var answer C.bool
	err := c.use(func(state *C.State) error {
		return check(C.collator_try_Collator_is_released(&state.heap, C.handle(state), str(batch), &answer))
	})
	return bool(answer), err
}

// Close frees the collator's memory. Batches that are open or held aren't released.
func (c *Collator) Close() {
	c.mutex.Lock()
	defer c.mutex.Unlock()
	if c.state != nil {
		C.collator_free_heap(&c.state.heap)
		C.free(unsafe.Pointer(c.state))
		c.state = nil
	}
}

// use runs calls on the library one at a time, and on one thread, which is where the library
// leaves its reason for stopping.
func (c *Collator) use(calls func(*C.State) error) error {
	c.mutex.Lock()
	defer c.mutex.Unlock()
	if c.state == nil {
		return ErrClosed
	}
	runtime.LockOSThread()
	defer runtime.UnlockOSThread()
	return calls(c.state)
}

// check isn't used on a drop, whose result has been copied and must still reach the caller. If a
// drop stopped, the next call would say so.
func check(status C.collator_TryStatus) error {
	switch status {
	case C.collator_RETURNED:
		return nil
	case C.collator_HEAP_LOST:
		// That call's reason was left on its own thread, which may not be this one.
		return fmt.Errorf("%w: an earlier call was cut short", ErrLost)
	}
	return fmt.Errorf("%w: %s", ErrLost, C.GoString(C.collator_stopped()))
}

// The library stops a call that has invalid UTF-8, which would lose the whole collator.
func checkName(kind, name string) error {
	if !utf8.ValidString(name) {
		return fmt.Errorf("%w: %s %q isn't UTF-8", ErrInvalid, kind, name)
	}
	return nil
}

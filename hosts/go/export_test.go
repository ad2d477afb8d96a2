package collator

// These let the tests watch and limit the library's memory, which Go's own tools can't see.

// HeapSize is how many bytes the library holds for this collator.
func (c *Collator) HeapSize() int { return int(c.state.heap.size) }

// LimitHeap makes a call run out of memory where it would hold more than size bytes. 0 is no limit.
func (c *Collator) LimitHeap(size int) { assign(&c.state.heap.limit, size) }

// NewLimited is New with a limit on the heap from the start.
func NewLimited(styles []Style, counted []string, limit int) (*Collator, error) {
	return setup{styles: styles, counted: counted, heapLimit: limit}.start()
}

// NewLimitedWithManifest is the same for NewWithManifest.
func NewLimitedWithManifest(styles []Style, counted []string, manifest []Entry, limit int) (*Collator, error) {
	return setup{styles: styles, counted: counted, hasManifest: true, manifest: manifest, heapLimit: limit}.start()
}

// A test's file can't import "C", so it can't name size_t.
func assign[T ~uint32 | ~uint64](field *T, value int) { *field = T(value) }

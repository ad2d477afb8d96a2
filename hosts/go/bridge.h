// The parts of a call that cgo can't express, which are mostly reading and building unions.
#include <stdlib.h>
#include "lib/collator.h"

// That header makes these types' names macros too. cgo then reports "inconsistent definitions" if one
// Go file names such a type, and another only uses it within other types.
#undef collator_Text
#undef collator_TextList

// This lives in C's memory, because the library keeps pointers to its heap.
typedef struct {
  collator_Heap heap;
  collator_CollatorOrBadCountedOrBadEntryOrBadStyle made;
  collator_Outcome outcome;
  collator_ReconciliationOrRefusal reconciled;
  collator_EntryOrNoneOrRefusal listed;
  collator_EntryOrRefusal withdrawn;
} State;

static inline collator_Collator *handle(State *state) { return &state->made.ok; }

static inline collator_BadCountedOrBadEntryOrBadStyle *failure(State *state) { return &state->made.failed; }
static inline collator_BadCounted *bad_counted(State *state) { return &failure(state)->BadCounted; }
static inline collator_BadEntry *bad_entry(State *state) { return &failure(state)->BadEntry; }

// Every case of BadStyle holds the style's name, at the same place.
static inline collator_BadStyle *bad_style(State *state) { return &failure(state)->BadStyle; }
static inline collator_Text bad_style_name(State *state) { return bad_style(state)->blank_name; }

static inline collator_Batch *released(State *state) { return &state->outcome.verdict.value.released; }
static inline collator_Hold *held(State *state) { return &state->outcome.verdict.value.held; }

static inline collator_TryStatus push(State *state, collator_Str scanner, collator_Record record) {
  return collator_try_Collator_push(&state->heap, handle(state), scanner, &record, &state->outcome);
}

static inline collator_TryStatus push_page(State *state, collator_Str scanner, collator_Page page) {
  return push(state, scanner, (collator_Record){.kind = collator_Record_page, .page = page});
}

static inline collator_TryStatus push_card(State *state, collator_Str scanner, collator_Card card) {
  return push(state, scanner, (collator_Record){.kind = collator_Record_separator, .separator = card});
}

static inline collator_TryStatus push_kind(State *state, collator_Str scanner, uint8_t kind) {
  return push(state, scanner, (collator_Record){.kind = kind});
}

static inline collator_EntryOrNone *replaced_entry(State *state) { return &state->listed.ok; }
static inline collator_Refusal list_refusal(State *state) { return state->listed.failed; }

static inline collator_Entry *withdrawn_entry(State *state) { return &state->withdrawn.ok; }
static inline collator_Refusal withdraw_refusal(State *state) { return state->withdrawn.failed; }

static inline collator_Reconciliation *reconciliation(State *state) { return &state->reconciled.ok; }
static inline collator_Refusal reconcile_refusal(State *state) { return state->reconciled.failed; }

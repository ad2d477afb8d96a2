package collator

// #include "bridge.h"
import "C"

import "fmt"

// Style is a ballot style, and the lengths that one sheet of it may measure, including both ends.
// Lengths are in the scanners' own unit.
type Style struct {
	Name                 string
	MinLength, MaxLength uint32
}

// Side is the side as it's printed, whichever way up the sheet was fed. Its zero value is refused.
type Side uint8

const (
	Front Side = iota + 1
	Back
)

// Record is what a scanner reports: a [Page], a [Card], an [EndOfStack] or a [Jam].
type Record interface{ isRecord() }

// Page is one side of a sheet. Push the face that was up first, and leave Style empty if the
// scanner couldn't read it.
type Page struct {
	Feed   uint32
	Side   Side
	Style  string
	Length uint32
}

// Card is a separator card, which is fed ahead of its batch's Count sheets. Its first sheet's feed
// number is Feed + 1. Spaces, control characters and invisible ones at either end of a batch's name
// are no part of it, here or anywhere else, and names come back without them. A card whose Count
// is 0 is unreadable.
type Card struct {
	Batch       string
	Count, Feed uint32
}

// IsPadding reports whether the character is no part of a batch's name when it's at either end.
func IsPadding(char rune) bool {
	var answer C.bool
	status := C.collator_try_is_padding(nil, C.uint32_t(char), &answer)
	return status == C.collator_RETURNED && bool(answer)
}

// EndOfStack says that the operator has no more sheets for the batch. Don't push it when the
// hopper merely needs filling.
type EndOfStack struct{}

// Jam says that the scanner jammed, which holds the batch that's open on it.
type Jam struct{}

func (Page) isRecord()       {}
func (Card) isRecord()       {}
func (EndOfStack) isRecord() {}
func (Jam) isRecord()        {}

// Outcome is what came of one record. At most one of Released and Held is set, and it's the batch
// that the record closed, which for a card is the batch before it. Notice is about the record itself.
type Outcome struct {
	Released *Batch
	Held     *Hold
	Notice   *Notice
}

// Batch is a batch that may be counted. Its sheets are in stack order.
type Batch struct {
	Card    Card
	Scanner string
	Sheets  []Sheet
}

// Sheet is a feed that had one front and one back. It's flipped if the back was read first.
type Sheet struct {
	Feed      uint32
	Style     string
	IsFlipped bool
}

// Hold is a batch that mustn't be counted. Fed is how many feeds the scanner made for it, going
// by their numbers. There may have been more if a finding is OutOfSequence.
type Hold struct {
	Card     Card
	Scanner  string
	Fed      int64
	Findings []Finding
}

// Finding has the stack positions to inspect for one fault, including both ends. The sheet after
// the card is 1.
type Finding struct {
	Fault       Fault
	First, Last int64
}

// Fault is a reason to hold a batch.
type Fault uint8

const (
	TooLong       Fault = C.collator_Fault_too_long
	MixedStyles   Fault = C.collator_Fault_mixed_styles
	SameSide      Fault = C.collator_Fault_same_side
	TooShort      Fault = C.collator_Fault_too_short
	UnknownStyle  Fault = C.collator_Fault_unknown_style
	MissingSide   Fault = C.collator_Fault_missing_side
	ExtraSide     Fault = C.collator_Fault_extra_side
	Unread        Fault = C.collator_Fault_unread
	OutOfSequence Fault = C.collator_Fault_out_of_sequence
	TooFew        Fault = C.collator_Fault_too_few
	TooMany       Fault = C.collator_Fault_too_many
	Jammed        Fault = C.collator_Fault_jammed
	ForeignStyle  Fault = C.collator_Fault_foreign_style
)

// String says what the fault means, in words for staff.
func (f Fault) String() string {
	return describe("Fault", uint8(f), func(words *C.collator_Str) C.collator_TryStatus {
		return C.collator_try_describe_fault(nil, C.collator_Fault(f), words)
	})
}

// IsDoubleFeed reports whether the fault suggests that two sheets went through together.
func (f Fault) IsDoubleFeed() bool {
	var answer C.bool
	status := C.collator_try_is_double_feed(nil, C.collator_Fault(f), &answer)
	return status == C.collator_RETURNED && bool(answer)
}

// Notice is what staff should know about the record that was just pushed.
type Notice uint8

const (
	Rescan          Notice = C.collator_Notice_rescan
	AlreadyReleased Notice = C.collator_Notice_already_released
	UnreadableCard  Notice = C.collator_Notice_unreadable_card
	StrayPage       Notice = C.collator_Notice_stray_page
	ChangedCount    Notice = C.collator_Notice_changed_count
	UnlistedBatch   Notice = C.collator_Notice_unlisted_batch
	UnexpectedCount Notice = C.collator_Notice_unexpected_count
)

// String says what the notice means, in words for staff.
func (n Notice) String() string {
	return describe("Notice", uint8(n), func(words *C.collator_Str) C.collator_TryStatus {
		return C.collator_try_describe_notice(nil, C.collator_Notice(n), words)
	})
}

// Entry is a batch on the manifest. It arrived with Sheets sheets, of which SetAside won't be fed,
// so its card has to count the rest. Styles has the styles that belong in it.
type Entry struct {
	Batch            string
	Sheets, SetAside uint32
	Styles           []string
}

// Refusal is why an entry, a withdrawal or a reconciliation was refused. Use [errors.As] to get it
// from an error.
type Refusal uint8

const (
	UnreadableName     Refusal = C.collator_Refusal_unreadable_name
	NoSheets           Refusal = C.collator_Refusal_no_sheets
	NoStyle            Refusal = C.collator_Refusal_no_style
	StyleNotInElection Refusal = C.collator_Refusal_unknown_style
	RepeatedName       Refusal = C.collator_Refusal_repeated_name
	NoManifest         Refusal = C.collator_Refusal_no_manifest
	BatchOpen          Refusal = C.collator_Refusal_batch_open
	BatchReleased      Refusal = C.collator_Refusal_batch_released

	// These are only for a withdrawal.
	NotListed           Refusal = C.collator_Refusal_not_listed
	WithdrawingOpen     Refusal = C.collator_Refusal_withdrawing_open
	WithdrawingHeld     Refusal = C.collator_Refusal_withdrawing_held
	WithdrawingReleased Refusal = C.collator_Refusal_withdrawing_released
)

// Error says what the refusal means, in words for staff.
func (r Refusal) Error() string {
	return describe("Refusal", uint8(r), func(words *C.collator_Str) C.collator_TryStatus {
		return C.collator_try_describe_refusal(nil, C.collator_Refusal(r), words)
	})
}

// Reconciliation accounts for every sheet on the manifest. Unlisted names the batches that were
// counted but have no entry, and are in no total. Both lists are in order of name.
type Reconciliation struct {
	Batches  []Standing
	Unlisted []string
	Totals   Totals
}

// Standing is an entry, and what has become of its batch.
type Standing struct {
	Entry Entry
	State BatchState
}

// BatchState is what has become of a batch. One that was already counted is Released.
type BatchState uint8

const (
	NotFed   BatchState = C.collator_BatchState_not_fed
	Open     BatchState = C.collator_BatchState_open
	Held     BatchState = C.collator_BatchState_held
	Released BatchState = C.collator_BatchState_released
)

// Totals has numbers of sheets, of which Listed is the sum of the others. Those that are
// Outstanding are expected, but not released.
type Totals struct {
	Listed, Released, SetAside, Outstanding uint64
}

// describe gives the words that ask gets from the library. For a value that the library doesn't know,
// it gives the type's name and the number, as in "Fault(99)".
func describe(typeName string, value uint8, ask func(words *C.collator_Str) C.collator_TryStatus) string {
	var words C.collator_Str
	if ask(&words) != C.collator_RETURNED {
		return fmt.Sprintf("%s(%d)", typeName, value)
	}
	return goString(words.data, words.size)
}

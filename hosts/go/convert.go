package collator

// #include "bridge.h"
import "C"

import (
	"runtime"
	"unicode/utf8"
	"unsafe"
)

// The library reads a str or a text in place, and copies what it keeps.

func str(s string) C.collator_Str {
	return C.collator_Str{data: (*C.char)(unsafe.Pointer(unsafe.StringData(s))), size: C.size_t(len(s))}
}

func text(s string) C.collator_Text {
	borrowed := str(s)
	return C.collator_Text{data: borrowed.data, size: borrowed.size}
}

// blankIfGarbled passes off a name that isn't UTF-8 as one that wasn't read, so that the library deals
// with it by its own rules. Refusing a record here would hide that a sheet or a card went through,
// and an entry or a withdrawal wouldn't get its [Refusal].
func blankIfGarbled(name string) string {
	if !utf8.ValidString(name) {
		return ""
	}
	return name
}

// The functions below build an argument that has pointers in it, and pin all that those point to.

func cText(s string, pinner *runtime.Pinner) C.collator_Text {
	borrowed := text(s)
	pinner.Pin(borrowed.data)
	return borrowed
}

func cList[From, To any](items []From, pinner *runtime.Pinner, convert func(From, *runtime.Pinner) To) (*To, C.size_t) {
	list := make([]To, len(items))
	for i, item := range items {
		list[i] = convert(item, pinner)
	}
	pinner.Pin(unsafe.SliceData(list))
	return unsafe.SliceData(list), C.size_t(len(list))
}

func cStyle(style Style, pinner *runtime.Pinner) C.collator_Style {
	return C.collator_Style{
		name:       cText(style.Name, pinner),
		min_length: C.uint32_t(style.MinLength),
		max_length: C.uint32_t(style.MaxLength),
	}
}

func cEntry(entry Entry, pinner *runtime.Pinner) C.collator_Entry {
	styles := make([]C.collator_Text, len(entry.Styles))
	pinner.Pin(unsafe.SliceData(styles))
	for i, style := range entry.Styles {
		styles[i] = cText(blankIfGarbled(style), pinner)
	}

	return C.collator_Entry{
		batch:     cText(blankIfGarbled(entry.Batch), pinner),
		sheets:    C.uint32_t(entry.Sheets),
		set_aside: C.uint32_t(entry.SetAside),
		styles:    C.collator_TextList{data: unsafe.SliceData(styles), size: C.size_t(len(styles))},
	}
}

// The functions below copy a result into Go's memory, so that the library's can be freed.

func goString(data *C.char, size C.size_t) string {
	return string(unsafe.Slice((*byte)(unsafe.Pointer(data)), size))
}

func goText(t C.collator_Text) string { return goString(t.data, t.size) }

func goList[From, To any](data *From, size C.size_t, convert func(From) To) []To {
	list := make([]To, size)
	for i, item := range unsafe.Slice(data, size) {
		list[i] = convert(item)
	}
	return list
}

func goCard(card C.collator_Card) Card {
	return Card{Batch: goText(card.batch), Count: uint32(card.count), Feed: uint32(card.feed)}
}

func goSheet(sheet C.collator_Sheet) Sheet {
	return Sheet{Feed: uint32(sheet.feed), Style: goText(sheet.style), IsFlipped: bool(sheet.is_flipped)}
}

func goFinding(finding C.collator_Finding) Finding {
	return Finding{Fault: Fault(finding.fault), First: int64(finding.first), Last: int64(finding.last)}
}

func goBatch(batch C.collator_Batch) Batch {
	return Batch{
		Card:    goCard(batch.card),
		Scanner: goText(batch.scanner),
		Sheets:  goList(batch.sheets.data, batch.sheets.size, goSheet),
	}
}

func goHold(hold C.collator_Hold) Hold {
	return Hold{
		Card:     goCard(hold.card),
		Scanner:  goText(hold.scanner),
		Fed:      int64(hold.fed),
		Findings: goList(hold.findings.data, hold.findings.size, goFinding),
	}
}

func goOutcome(state *C.State) Outcome {
	var outcome Outcome
	if verdict := &state.outcome.verdict; verdict.is_some {
		if verdict.value.kind == C.collator_Verdict_released {
			batch := goBatch(*C.released(state))
			outcome.Released = &batch
		} else {
			hold := goHold(*C.held(state))
			outcome.Held = &hold
		}
	}
	if state.outcome.notice.is_some {
		notice := Notice(state.outcome.notice.value)
		outcome.Notice = &notice
	}
	return outcome
}

func goEntry(entry C.collator_Entry) Entry {
	return Entry{
		Batch:    goText(entry.batch),
		Sheets:   uint32(entry.sheets),
		SetAside: uint32(entry.set_aside),
		Styles:   goList(entry.styles.data, entry.styles.size, goText),
	}
}

func goStanding(standing C.collator_Standing) Standing {
	return Standing{Entry: goEntry(standing.entry), State: BatchState(standing.state)}
}

func goReconciliation(report C.collator_Reconciliation) Reconciliation {
	return Reconciliation{
		Batches:  goList(report.batches.data, report.batches.size, goStanding),
		Unlisted: goList(report.unlisted.data, report.unlisted.size, goText),
		Totals: Totals{
			Listed:      uint64(report.totals.listed),
			Released:    uint64(report.totals.released),
			SetAside:    uint64(report.totals.set_aside),
			Outstanding: uint64(report.totals.outstanding),
		},
	}
}

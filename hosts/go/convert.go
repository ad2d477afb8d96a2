package collator

// #include "bridge.h"
import "C"

import (
	"runtime"
	"unicode/utf8"
	"unsafe"
)

// The library reads a str or a text in place, and copies what it keeps.

func str(s string) C.collator_Str {
	return C.collator_Str{data: (*C.char)(unsafe.Pointer(unsafe.StringData(s))), size: C.size_t(len(s))}
}

func text(s string) C.collator_Text {
	borrowed := str(s)
	return C.collator_Text{data: borrowed.data, size: borrowed.size}
}

// scanned is for a name that a scanner read. One that's garbled counts as unreadable, since
// refusing its record would hide that a sheet or a card went through.
func scanned(s string) C.collator_Text {
	if !utf8.ValidString(s) {
		return text("")
	}
	return text(s)
}

// cEntry pins all that the result points to. A garbled name or style is passed as an unreadable
// one, so that the library refuses it with its reason.
func cEntry(entry Entry, pinner *runtime.Pinner) C.collator_Entry {
	batch := scanned(entry.Batch)
	pinner.Pin(batch.data)

	styles := make([]C.collator_Text, len(entry.Styles))
	pinner.Pin(unsafe.SliceData(styles))
	for i, style := range entry.Styles {
		styles[i] = scanned(style)
		pinner.Pin(styles[i].data)
	}

	return C.collator_Entry{
		batch:     batch,
		sheets:    C.uint32_t(entry.Sheets),
		set_aside: C.uint32_t(entry.SetAside),
		styles:    C.collator_TextList{data: unsafe.SliceData(styles), size: C.size_t(len(styles))},
	}
}

// The functions below copy a result into Go's memory, so that the library's can be freed.

func goString(data *C.char, size C.size_t) string {
	return string(unsafe.Slice((*byte)(unsafe.Pointer(data)), size))
}

func goText(t C.collator_Text) string { return goString(t.data, t.size) }

func goList[From, To any](data *From, size C.size_t, convert func(From) To) []To {
	list := make([]To, size)
	for i, item := range unsafe.Slice(data, size) {
		list[i] = convert(item)
	}
	return list
}

func goCard(card C.collator_Card) Card {
	return Card{Batch: goText(card.batch), Count: uint32(card.count), Feed: uint32(card.feed)}
}

func goSheet(sheet C.collator_Sheet) Sheet {
	return Sheet{Feed: uint32(sheet.feed), Style: goText(sheet.style), IsFlipped: bool(sheet.is_flipped)}
}

func goFinding(finding C.collator_Finding) Finding {
	return Finding{Fault: Fault(finding.fault), First: int64(finding.first), Last: int64(finding.last)}
}

func goBatch(batch C.collator_Batch) Batch {
	return Batch{
		Card:    goCard(batch.card),
		Scanner: goText(batch.scanner),
		Sheets:  goList(batch.sheets.data, batch.sheets.size, goSheet),
	}
}

func goHold(hold C.collator_Hold) Hold {
	return Hold{
		Card:     goCard(hold.card),
		Scanner:  goText(hold.scanner),
		Fed:      int64(hold.fed),
		Findings: goList(hold.findings.data, hold.findings.size, goFinding),
	}
}

func goOutcome(state *C.State) Outcome {
	var outcome Outcome
	if verdict := &state.outcome.verdict; verdict.is_some {
		if verdict.value.kind == C.collator_Verdict_released {
			batch := goBatch(*C.released(state))
			outcome.Released = &batch
		} else {
			hold := goHold(*C.held(state))
			outcome.Held = &hold
		}
	}
	if state.outcome.notice.is_some {
		notice := Notice(state.outcome.notice.value)
		outcome.Notice = &notice
	}
	return outcome
}

func goEntry(entry C.collator_Entry) Entry {
	return Entry{
		Batch:    goText(entry.batch),
		Sheets:   uint32(entry.sheets),
		SetAside: uint32(entry.set_aside),
		Styles:   goList(entry.styles.data, entry.styles.size, goText),
	}
}

func goStanding(standing C.collator_Standing) Standing {
	return Standing{Entry: goEntry(standing.entry), State: BatchState(standing.state)}
}

func goReconciliation(report C.collator_Reconciliation) Reconciliation {
	return Reconciliation{
		Batches:  goList(report.batches.data, report.batches.size, goStanding),
		Unlisted: goList(report.unlisted.data, report.unlisted.size, goText),
		Totals: Totals{
			Listed:      uint64(report.totals.listed),
			Released:    uint64(report.totals.released),
			SetAside:    uint64(report.totals.set_aside),
			Outstanding: uint64(report.totals.outstanding),
		},
	}
}

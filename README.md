# Scanned ballot side collator

A library for Go that assembles scanners' page readings into two-sided ballot sheets and balanced
batches. SPEC.md describes it, and NOTES.md has its rules.

module collator

go 1.24

package main

import (
	"cmp"
	"fmt"
	"strconv"
	"strings"

	"collator"
)

var sides = map[string]collator.Side{"front": collator.Front, "back": collator.Back}

// parseRecord reads the words that follow a line's scanner.
func parseRecord(words []string) (collator.Record, error) {
	switch {
	case len(words) == 1 && words[0] == "end":
		return collator.EndOfStack{}, nil
	case len(words) == 1 && words[0] == "jam":
		return collator.Jam{}, nil
	case len(words) == 4:
		feed, feedErr := parseNumber(words[0])
		number, numberErr := parseNumber(words[3])
		if err := cmp.Or(feedErr, numberErr); err != nil {
			return nil, err
		}
		if words[1] == "card" {
			return collator.Card{Feed: feed, Batch: words[2], Count: number}, nil
		}
		if side, ok := sides[words[1]]; ok {
			return collator.Page{Feed: feed, Side: side, Style: words[2], Length: number}, nil
		}
	}
	return nil, fmt.Errorf("%q isn't a record", strings.Join(words, " "))
}

func parseNumber(word string) (uint32, error) {
	number, err := strconv.ParseUint(word, 10, 32)
	if err != nil {
		return 0, fmt.Errorf("%q isn't a number from 0 to 4294967295", word)
	}
	return uint32(number), nil
}

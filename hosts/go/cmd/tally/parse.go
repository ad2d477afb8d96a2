package main

import (
	"cmp"
	"errors"
	"fmt"
	"os"
	"strconv"
	"strings"
	"unicode"

	"collator"
)

var sides = map[string]collator.Side{"front": collator.Front, "back": collator.Back}

// parseArgs reads the command line. manifestPath is nil if there's no manifest.
func parseArgs(args []string) (manifestPath *string, counted []string, err error) {
	if len(args) > 0 && args[0] == "--manifest" {
		if len(args) == 1 {
			return nil, nil, errors.New("--manifest needs a file")
		}
		manifestPath, args = &args[1], args[2:]
	}

	isAfterDashes := false
	for _, arg := range args {
		switch {
		case !isAfterDashes && arg == "--":
			isAfterDashes = true
		case !isAfterDashes && strings.HasPrefix(arg, "-"):
			return nil, nil, fmt.Errorf(`argument %q: --manifest FILE has to come first, and a name that starts with "-" after --`, arg)
		case strings.ContainsFunc(strings.TrimFunc(arg, collator.IsPadding), unicode.IsSpace):
			// No card here has such a name, so it would keep no batch from being counted again.
			return nil, nil, fmt.Errorf("counted name %q is more than one word", arg)
		default:
			counted = append(counted, arg)
		}
	}
	return manifestPath, counted, nil
}

// parseRecord reads the words that follow a line's scanner.
func parseRecord(words []string) (collator.Record, error) {
	switch {
	case len(words) == 1 && words[0] == "end":
		return collator.EndOfStack{}, nil
	case len(words) == 1 && words[0] == "jam":
		return collator.Jam{}, nil
	case len(words) == 4:
		feed, feedErr := parseNumber(words[0])
		number, numberErr := parseNumber(words[3])
		if err := cmp.Or(feedErr, numberErr); err != nil {
			return nil, err
		}
		if words[1] == "card" {
			return collator.Card{Feed: feed, Batch: words[2], Count: number}, nil
		}
		if side, ok := sides[words[1]]; ok {
			return collator.Page{Feed: feed, Side: side, Style: words[2], Length: number}, nil
		}
	}
	return nil, fmt.Errorf("%q isn't a record", strings.Join(words, " "))
}

// parseEntry reads BATCH SHEETS ASIDE STYLE..., and leaves it to the collator to ask for a style.
func parseEntry(words []string) (collator.Entry, error) {
	if len(words) < 3 {
		return collator.Entry{}, fmt.Errorf("%q isn't an entry", strings.Join(words, " "))
	}
	sheets, sheetsErr := parseNumber(words[1])
	aside, asideErr := parseNumber(words[2])
	return collator.Entry{Batch: words[0], Sheets: sheets, SetAside: aside, Styles: words[3:]}, cmp.Or(sheetsErr, asideErr)
}

func readManifest(path string) (manifest []collator.Entry, err error) {
	file, err := os.Open(path)
	if err != nil {
		return nil, err
	}
	defer file.Close()

	lines := linesOf(file)
	for lines.next() {
		entry, err := parseEntry(lines.words)
		if err != nil {
			return nil, lines.numbered(err)
		}
		manifest = append(manifest, entry)
	}
	return manifest, lines.err()
}

func parseNumber(word string) (uint32, error) {
	number, err := strconv.ParseUint(word, 10, 32)
	if err != nil {
		return 0, fmt.Errorf("%q isn't a number from 0 to 4294967295", word)
	}
	return uint32(number), nil
}

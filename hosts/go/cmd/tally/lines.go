package main

import (
	"bufio"
	"bytes"
	"fmt"
	"io"
	"strings"
)

const byteOrderMark = "\ufeff"

// A lineReader reads the input or a manifest's file as lines of words.
type lineReader struct {
	scanner   *bufio.Scanner
	words     []string // Those of the latest line.
	number    int      // That of the latest line, or 0 before the first.
	isAfterCR bool     // Whether the latest line ended at a carriage return.
}

func linesOf(file io.Reader) *lineReader {
	lines := &lineReader{scanner: bufio.NewScanner(file)}
	lines.scanner.Split(lines.split)
	return lines
}

// next moves to the next line that has words. If it returns false, err says whether reading failed.
func (r *lineReader) next() bool {
	for r.scanner.Scan() {
		r.number++
		if r.words = wordsOf(r.scanner.Text()); len(r.words) > 0 {
			return true
		}
	}
	return false
}

func (r *lineReader) err() error { return r.scanner.Err() }

// numbered adds the latest line's number to an error.
func (r *lineReader) numbered(err error) error { return fmt.Errorf("line %d: %w", r.number, err) }

// split ends a line at LF, CR or CR LF. It doesn't wait to see what follows a CR, since a scanner's
// next record may be minutes away. So the LF of a CR LF is dropped from the start of the next line.
func (r *lineReader) split(data []byte, atEOF bool) (advance int, line []byte, err error) {
	rest := data
	if r.number == 0 {
		rest = bytes.TrimPrefix(rest, []byte(byteOrderMark))
	}
	if r.isAfterCR {
		rest = bytes.TrimPrefix(rest, []byte("\n"))
	}

	if end := bytes.IndexAny(rest, "\r\n"); end >= 0 {
		r.isAfterCR = rest[end] == '\r'
		return len(data) - len(rest) + end + 1, rest[:end], nil
	}
	if atEOF && len(rest) > 0 {
		return len(data), rest, nil
	}
	return 0, nil, nil
}

// wordsOf gives the words of a line, up to the first that starts with "#".
func wordsOf(line string) []string {
	words := strings.Fields(line)
	for at, word := range words {
		if strings.HasPrefix(word, "#") {
			return words[:at]
		}
	}
	return words
}

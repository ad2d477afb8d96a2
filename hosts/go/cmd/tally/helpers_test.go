package main

// The samples and helpers that the caller's tests share.

import (
	_ "embed"
	"errors"
	"io"
	"os"
	"path/filepath"
	"slices"
	"strings"
	"testing"
)

//go:embed night.txt
var night string

// Inputs.
const (
	stackOfP1   = "north 0 card P1 1\nnorth 1 front city 280\nnorth 1 back city 280\nnorth end\n"
	oneSetAside = "desk list P1 2 1 city\n" + stackOfP1
	withdrawals = "desk withdraw P1O\ndesk withdraw P9\n" + stackOfP1
)

// Manifests. P1O, with a letter O, is a mistake.
const (
	countyManifest = "P1 2 0 city\nP2 3 0 city rural\nP10 1 0 rural\n"
	mislisted      = "P1 1 0 city\nP1O 3 1 city\n"
)

// withManifest saves the manifest, and returns the arguments for a run with it, followed by more.
func withManifest(t *testing.T, manifest string, more ...string) []string {
	t.Helper()
	path := filepath.Join(t.TempDir(), "manifest.txt")
	if err := os.WriteFile(path, []byte(manifest), 0o600); err != nil {
		t.Fatal(err)
	}
	return append([]string{"--manifest", path}, more...)
}

// A result is all that came of a run. Its err is empty if there was none.
type result struct {
	report    string
	isSettled bool
	err       string
}

// These are the results for which the caller exits with 0, 1 and 2.
func settled(report string) result      { return result{report: report, isSettled: true} }
func unsettled(report string) result    { return result{report: report} }
func stopped(err, report string) result { return result{report: report, err: err} }

func resultOf(in io.Reader, args []string) result {
	var out strings.Builder
	isSettled, err := run(in, &out, args)
	got := result{report: out.String(), isSettled: isSettled}
	if err != nil {
		got.err = err.Error()
	}
	return got
}

func expectRun(t *testing.T, input string, args []string, want result) {
	t.Helper()
	if got := resultOf(strings.NewReader(input), args); got != want {
		t.Errorf("%q and %q gave:\n%+v\nand not:\n%+v", args, input, got, want)
	}
}

// expectNoStart checks that the run's error has these words, and that it reads and prints nothing.
func expectNoStart(t *testing.T, args []string, words string) {
	t.Helper()
	in := strings.NewReader(stackOfP1)
	got := resultOf(in, args)
	if !strings.Contains(got.err, words) || got.report != "" || in.Len() < len(stackOfP1) {
		t.Errorf("%q gave:\n%+v\nand not just an error with: %s", args, got, words)
	}
}

// expectAtOnce checks what the run has printed by the time that it asks for more than this input.
func expectAtOnce(t *testing.T, input string, args []string, want string) {
	t.Helper()
	var out strings.Builder
	in := io.MultiReader(strings.NewReader(input), onRead(func() {
		if out.String() != want {
			t.Errorf("%q gave %q before the next line, and not %q", input, out.String(), want)
		}
	}))
	if _, err := run(in, &out, args); err != nil {
		t.Error(err)
	}
}

// onRead is an empty input that calls a function when it's read.
type onRead func()

func (call onRead) Read([]byte) (int, error) {
	call()
	return 0, io.EOF
}

var errFull = errors.New("the disk is full")

// A disk fails the one write that would take it past room, and then has room again.
type disk struct {
	room    int
	wasFull bool
}

func (d *disk) Write(bytes []byte) (int, error) {
	if len(bytes) > d.room && !d.wasFull {
		d.wasFull = true
		return d.room, errFull
	}
	d.room -= len(bytes)
	return len(bytes), nil
}

// sequences gives every list of up to size of these items.
func sequences(items []string, size int) [][]string {
	all := [][]string{nil}
	for at := 0; at < len(all) && len(all[at]) < size; at++ {
		for _, item := range items {
			all = append(all, append(slices.Clone(all[at]), item))
		}
	}
	return all
}

package main

import (
	"fmt"
	"io"
	"path/filepath"
	"regexp"
	"slices"
	"strconv"
	"strings"
	"testing"
)

const stackOfP1 = "north 0 card P1 1\nnorth 1 front city 280\nnorth 1 back city 280\nnorth end\n"

// expectRefusal checks that the run names this argument, and reads and prints nothing.
func expectRefusal(t *testing.T, args []string, refused string) {
	t.Helper()
	var out strings.Builder
	in := strings.NewReader(stackOfP1)
	_, err := run(in, &out, args)
	if !strings.Contains(fmt.Sprint(err), strconv.Quote(refused)) || out.Len() > 0 || in.Len() < len(stackOfP1) {
		t.Errorf("%q gave %v and:\n%s", args, err, out.String())
	}
}

func TestACountedNameThatNoCardCouldHaveIsRefused(t *testing.T) {
	for _, name := range []string{"P0\nP1", "P0 P1", "", "Pe\ufffda"} {
		expectRefusal(t, []string{name}, name)
		expectRefusal(t, withManifest(t, "P1 1 0 city", "P0", name), name)
	}
}

func TestAMisplacedOrMisspelledManifestIsRefused(t *testing.T) {
	file := withManifest(t, "P1 1 0 city")[1]
	expectRefusal(t, []string{"--manifest=" + file}, "--manifest="+file)
	expectRefusal(t, []string{"-manifest", file}, "-manifest")
	expectRefusal(t, []string{"P0", "--manifest", file}, "--manifest")
	expectRefusal(t, []string{"--manifest", file, "--manifest", file}, "--manifest")
}

func TestEveryArgumentAfterTwoDashesIsACountedName(t *testing.T) {
	for _, name := range []string{"P1", "P1\r"} {
		expectRun(t, "", withManifest(t, "P1 1 0 city\n-5 1 0 city\n", name, "--", "-5"), true,
			"sheets: 2 listed, 2 released, 0 set aside, 0 outstanding\n")
	}
	expectRefusal(t, []string{"--", "P0 P1"}, "P0 P1")
}

// sequences gives every list of up to size of these items.
func sequences(items []string, size int) [][]string {
	all := [][]string{nil}
	for at := 0; at < len(all) && len(all[at]) < size; at++ {
		for _, item := range items {
			all = append(all, append(slices.Clone(all[at]), item))
		}
	}
	return all
}

// Whether a name can have been counted is found by trying to release a batch under it.
func TestACountedNameIsRefusedUnlessItKeepsABatchFromBeingReleasedAgain(t *testing.T) {
	const padding = " \n\r\u00a0\u200b\x01"
	for _, chars := range sequences(append(strings.Split(padding, ""), "ñ", "\ufffd", "\xff"), 4) {
		arg := strings.Join(chars, "")
		name := strings.Trim(arg, padding)
		stack := strings.ReplaceAll(stackOfP1, "P1", name)

		if isReleased, _ := run(strings.NewReader(stack), io.Discard, nil); isReleased {
			expectRun(t, "n 0 card "+name+" 1\n", []string{arg}, true,
				"n 0 card "+name+" 1: this batch was already released, so its sheets won't be counted again\n")
		} else {
			expectRefusal(t, []string{arg}, arg)
		}
		if t.Failed() {
			return
		}
	}
}

// No argument is taken for something that it isn't, whatever comes before or after it.
func TestEveryShortCommandLineIsObeyedOrRefused(t *testing.T) {
	t.Chdir(filepath.Dir(withManifest(t, "")[1]))
	words := []string{"--manifest", "manifest.txt", "--manifest=manifest.txt", "-m", "-", "--", "P-0"}
	usage := regexp.MustCompile(`^( --manifest manifest\.txt)?((?: [^- ]\S*)*)(?: --((?: \S+)*))?$`)

	var cards string
	for _, word := range words {
		cards += "n 0 card " + word + " 1\n"
	}

	for _, args := range sequences(words, 5) {
		var out strings.Builder
		_, err := run(strings.NewReader(cards), &out, args)
		report := out.String()

		parts := usage.FindStringSubmatch(strings.Join(append([]string{""}, args...), " "))
		isRight := err != nil && report == ""
		if parts != nil {
			hasManifest, counted := parts[1] != "", strings.Fields(parts[2]+parts[3])
			isRight = err == nil && strings.Contains(report, "sheets: 0 listed") == hasManifest
			for _, word := range words {
				isCounted := strings.Contains(report, "card "+word+" 1: this batch was already released")
				isRight = isRight && isCounted == slices.Contains(counted, word)
			}
		}
		if !isRight {
			t.Fatalf("%q gave %v and:\n%s", args, err, report)
		}
	}
}

package main

import (
	"os"
	"path/filepath"
	"regexp"
	"slices"
	"strconv"
	"strings"
	"testing"
)

// expectRefusal checks that the run names this argument, and doesn't start.
func expectRefusal(t *testing.T, args []string, refused string) {
	t.Helper()
	expectNoStart(t, args, strconv.Quote(refused))
}

func TestACountedNameThatNoCardCouldHaveIsRefused(t *testing.T) {
	for _, name := range []string{"P0\nP1", "P0 P1", "", "Pe\ufffda"} {
		expectRefusal(t, []string{name}, name)
		expectRefusal(t, withManifest(t, "P1 1 0 city", "P0", name), name)
	}
}

func TestAMisplacedOrMisspelledManifestIsRefused(t *testing.T) {
	file := withManifest(t, "P1 1 0 city")[1]
	expectRefusal(t, []string{"--manifest=" + file}, "--manifest="+file)
	expectRefusal(t, []string{"-manifest", file}, "-manifest")
	expectRefusal(t, []string{"P0", "--manifest", file}, "--manifest")
	expectRefusal(t, []string{"--manifest", file, "--manifest", file}, "--manifest")
}

func TestAManifestsFileMayStartWithADash(t *testing.T) {
	t.Chdir(t.TempDir())
	if err := os.WriteFile("-m", []byte("P1 1 0 city\n"), 0o600); err != nil {
		t.Fatal(err)
	}
	expectRun(t, stackOfP1, []string{"--manifest", "-m"}, settled(`north released P1: 1 counted, 0 flipped
counted city: 1
sheets: 1 listed, 1 released, 0 set aside, 0 outstanding
`))
}

func TestEveryArgumentAfterTwoDashesIsACountedName(t *testing.T) {
	for _, name := range []string{"P1", "P1\r"} {
		expectRun(t, "", withManifest(t, "P1 1 0 city\n-5 1 0 city\n", name, "--", "-5"),
			settled("sheets: 2 listed, 2 released, 0 set aside, 0 outstanding\n"))
	}
	expectRefusal(t, []string{"--", "P0 P1"}, "P0 P1")
}

// Whether a name can have been counted is found by trying to release a batch under it.
func TestACountedNameIsRefusedUnlessItKeepsABatchFromBeingReleasedAgain(t *testing.T) {
	const padding = " \n\r\u00a0\u200b\x01"
	for _, chars := range sequences(append(strings.Split(padding, ""), "ñ", "\ufffd", "\xff"), 4) {
		arg := strings.Join(chars, "")
		name := strings.Trim(arg, padding)
		stack := strings.ReplaceAll(stackOfP1, "P1", name)

		if resultOf(strings.NewReader(stack), nil).isSettled {
			expectRun(t, "n 0 card "+name+" 1\n", []string{arg},
				settled("n 0 card "+name+" 1: this batch was already released, so its sheets won't be counted again\n"))
		} else {
			expectRefusal(t, []string{arg}, arg)
		}
		if t.Failed() {
			return
		}
	}
}

// No argument is taken for something that it isn't, whatever comes before or after it.
func TestEveryShortCommandLineIsObeyedOrRefused(t *testing.T) {
	t.Chdir(filepath.Dir(withManifest(t, "")[1]))
	words := []string{"--manifest", "manifest.txt", "--manifest=manifest.txt", "-m", "-", "--", "P-0"}
	usage := regexp.MustCompile(`^( --manifest manifest\.txt)?((?: [^- ]\S*)*)(?: --((?: \S+)*))?$`)

	var cards string
	for _, word := range words {
		cards += "n 0 card " + word + " 1\n"
	}

	for _, args := range sequences(words, 5) {
		got := resultOf(strings.NewReader(cards), args)

		parts := usage.FindStringSubmatch(strings.Join(append([]string{""}, args...), " "))
		isRight := got.err != "" && got.report == ""
		if parts != nil {
			hasManifest, counted := parts[1] != "", strings.Fields(parts[2]+parts[3])
			isRight = got.err == "" && strings.Contains(got.report, "sheets: 0 listed") == hasManifest
			for _, word := range words {
				isCounted := strings.Contains(got.report, "card "+word+" 1: this batch was already released")
				isRight = isRight && isCounted == slices.Contains(counted, word)
			}
		}
		if !isRight {
			t.Fatalf("%q gave:\n%+v", args, got)
		}
	}
}

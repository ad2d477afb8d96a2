package main

import (
	"fmt"
	"strconv"
	"strings"
	"testing"
)

const stackOfP1 = "north 0 card P1 1\nnorth 1 front city 280\nnorth 1 back city 280\nnorth end\n"

// expectRefusal checks that the run names this argument, and reads and prints nothing.
func expectRefusal(t *testing.T, args []string, refused string) {
	t.Helper()
	var out strings.Builder
	in := strings.NewReader(stackOfP1)
	_, err := run(in, &out, args)
	if !strings.Contains(fmt.Sprint(err), strconv.Quote(refused)) || out.Len() > 0 || in.Len() < len(stackOfP1) {
		t.Errorf("%q gave %v and:\n%s", args, err, out.String())
	}
}

func TestACountedNameThatNoCardCouldHaveIsRefused(t *testing.T) {
	for _, name := range []string{"P0\nP1", "P0 P1", "", "Pe\ufffda"} {
		expectRefusal(t, []string{name}, name)
		expectRefusal(t, withManifest(t, "P1 1 0 city", "P0", name), name)
	}
}

package main

import (
	"slices"
	"strings"
	"testing"
)

// secondLines returns the line that follows each report's heading.
func secondLines(t *testing.T, upload string) (lines []string) {
	t.Helper()
	for _, report := range strings.Split(strings.TrimSpace(outputFor(t, false, upload)), "\n\n") {
		lines = append(lines, strings.Split(report, "\n")[1])
	}
	return lines
}

func TestAMainThreadThatHangsOnAReadIsNamed(t *testing.T) {
	const dump = "dump;thread 2 blocked w;at read;thread 3 blocked w;at read;thread 4 blocked w;at read;" +
		"thread 5 blocked w;at read;thread 1 blocked ui;main;at read;end;"
	text := outputFor(t, false, dump+dump)
	expectLines(t, "\n"+text, "dump: 5 threads", "  main thread blocked at read: ui #1")
	expectLines(t, text,
		"dump: 5 threads",
		"  main thread stuck for 2 dumps at read: ui #1",
		"  5 threads stuck for 2 dumps at read: w #2, w #3, w #4, w #5 and 1 more")
}

func TestAMainThreadHasALineOnlyIfItIsStuckOrBlocked(t *testing.T) {
	const noLine = "  stack of 1 thread: ui #1"
	for thread, want := range map[string][]string{
		"blocked ui;main;":         {"  main thread blocked: ui #1", "  main thread blocked: ui #1"},
		"running ui;main;at spin;": {noLine, "  main thread stuck for 2 dumps at spin: ui #1"},
		"idle ui;main;at spin;":    {noLine, noLine},
	} {
		if got := secondLines(t, strings.Repeat("dump;thread 1 "+thread+"end;", 2)); !slices.Equal(got, want) {
			t.Errorf("%s: got %q, want %q", thread, got, want)
		}
	}
}

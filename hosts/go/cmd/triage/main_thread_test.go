package main

import (
	"fmt"
	"slices"
	"strings"
	"testing"
)

// secondLines returns the line that follows each report's heading.
func secondLines(t *testing.T, upload string) (lines []string) {
	t.Helper()
	for _, report := range strings.Split(strings.TrimSpace(outputFor(t, false, upload)), "\n\n") {
		lines = append(lines, strings.Split(report, "\n")[1])
	}
	return lines
}

func TestAMainThreadThatHangsOnAReadIsNamed(t *testing.T) {
	const dump = "dump;thread 2 blocked w;at read;thread 3 blocked w;at read;thread 4 blocked w;at read;" +
		"thread 5 blocked w;at read;thread 1 blocked ui;main;at read;end;"
	text := outputFor(t, false, dump+dump)
	expectLines(t, "\n"+text, "dump: 5 threads", "  main thread blocked at read: ui #1")
	expectLines(t, text,
		"dump: 5 threads",
		"  main thread stuck for 2 dumps at read: ui #1",
		"  5 threads stuck for 2 dumps at read: w #2, w #3, w #4, w #5 and 1 more")
}

func TestAMainThreadHasALineOnlyIfItIsStuckOrBlocked(t *testing.T) {
	const noLine = "  stack of 1 thread: ui #1"
	for thread, want := range map[string][]string{
		"blocked ui;main;":         {"  main thread blocked: ui #1", "  main thread blocked: ui #1"},
		"running ui;main;at spin;": {noLine, "  main thread stuck for 2 dumps at spin: ui #1"},
		"idle ui;main;at spin;":    {noLine, noLine},
	} {
		if got := secondLines(t, strings.Repeat("dump;thread 1 "+thread+"end;", 2)); !slices.Equal(got, want) {
			t.Errorf("%s: got %q, want %q", thread, got, want)
		}
	}
}

// Every kind of main thread comes last in a crowd with its stack, which has been
// there for a dump longer. A semicolon stands for a line break.
func TestEveryKindOfMainThreadGetsTheRightLine(t *testing.T) {
	for _, state := range []string{"running", "blocked", "idle"} {
		for frames, place := range map[string]string{"": "", "at read;at run;": " at read"} {
			for _, locks := range []string{"", "holds spare;", "holds wanted;", "waits db;"} {
				for _, ending := range []string{"end;", ""} {
					crowd := "dump;thread w blocked;waits wanted;" + numbered(5, "thread cTHIS running;"+frames)
					dump := crowd + "thread 1 " + state + " ui;main;" + frames + locks + ending
					canBeStuck := ending != "" && (locks == "holds wanted;" || state != "idle" && frames != "")

					for dumps := 1; dumps <= 3; dumps++ {
						var want []string
						switch {
						case locks == "waits db;":
							want = []string{"  main thread held up by the unknown owner of db"}
						case canBeStuck && dumps > 1:
							want = []string{fmt.Sprintf("  main thread stuck for %d dumps%s: ui #1", dumps, place)}
						case state == "blocked":
							want = []string{"  main thread blocked" + place + ": ui #1"}
						}
						expectMainLines(t, crowd+"end;"+strings.Repeat(dump, dumps), want)
					}
				}
			}
		}
	}
}

// These follow the last report's heading, and no other line is about the main thread itself.
func expectMainLines(t *testing.T, upload string, want []string) {
	t.Helper()
	reports := strings.Split(strings.TrimSpace(outputFor(t, false, upload)), "\n\n")
	last := reports[len(reports)-1]
	if !slices.Equal(strings.Split(last, "\n")[1:1+len(want)], want) ||
		strings.Count(last, "\n  main thread") != len(want) {
		t.Fatalf("want %q in\n%s", want, last)
	}
}

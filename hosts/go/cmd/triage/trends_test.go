package main

import (
	"fmt"
	"os"
	"path/filepath"
	"strings"
	"testing"
)

// textOfLast gives triage a file for each dump, and returns what it printed
// for the last. A semicolon stands for a line break.
func textOfLast(t *testing.T, dumps ...string) string {
	t.Helper()
	var paths []string
	folder := t.TempDir()
	for n, dump := range dumps {
		path := filepath.Join(folder, fmt.Sprint(n))
		if err := os.WriteFile(path, []byte(strings.ReplaceAll("dump;"+dump+"end;", ";", "\n")), 0o600); err != nil {
			t.Fatal(err)
		}
		paths = append(paths, path)
	}
	out, log, err := runTriage(false, nil, paths...)
	if log != "" || err != nil {
		t.Fatal(log, err)
	}
	return strings.Split(out, "\n\n")[len(dumps)-1] + "\n"
}

func expectLines(t *testing.T, text string, lines ...string) {
	t.Helper()
	if want := "\n" + strings.Join(lines, "\n") + "\n"; !strings.Contains(text, want) {
		t.Errorf("no %q in\n%s", want, text)
	}
}

func TestABlockerIsComparedWithTheOneThatItContinues(t *testing.T) {
	const others = "thread a blocked;waits x;thread b blocked;waits x;"
	text := textOfLast(t,
		others+"thread 1 blocked;waits pool;thread 3 running;holds pool;at get:5;at run;",
		others+"thread 1 blocked;waits pool;thread 3 running;holds pool;at get:6;at run;"+
			"thread 4 blocked;waits pool;thread 5 blocked;waits pool;")
	expectLines(t, text,
		"  3 threads held up by #3 (busy for 2 dumps; held up 1 before; 1 of them stuck)",
		"    at get:6",
		"    steady at run",
		"  2 threads held up by the unknown owner of x (lasting for 2 dumps; held up 2 before; 2 of them stuck)")
}

func TestClearedBlockersAreNamedFromThePreviousReport(t *testing.T) {
	text := textOfLast(t,
		"thread 1 blocked;waits pool;thread 3 running evictor;holds pool;thread 4 blocked;waits socket;",
		"thread 9 idle other;")
	expectLines(t, text, "  cleared: evictor #3", "  cleared: the unknown owner of socket")
}

func TestStuckThreadsGetALineForEachStack(t *testing.T) {
	const first = "thread 1 running;at poll;thread 2 idle;holds a;thread 3 blocked;at poll;waits a;"
	const later = first + "thread 4 running;at poll;thread 5 idle;at poll;"
	expectLines(t, textOfLast(t, first, later, later),
		"  1 thread held up by #2 (frozen for 3 dumps; held up 1 before; 1 of them stuck)",
		"  2 threads stuck for 2 dumps at poll: #1, #4",
		"  1 thread stuck for 3 dumps: #2",
		"  stack of 4 threads: #1, #3, #4, #5")
}

func TestASpinningThreadStandsOutFromThoseThatItHoldsUp(t *testing.T) {
	dump := func(frame string) string {
		return numbered(200, "thread wTHIS blocked;at borrow;waits pool;") +
			"thread 3 running;holds pool;at " + frame + ";at evict:1;at run;" +
			numbered(12, "thread pTHIS running;at poll;")
	}
	text := textOfLast(t, dump("get:5"), dump("get:6"), dump("get:7"))
	expectLines(t, text,
		"  200 threads held up by #3 (busy for 3 dumps; held up 200 before; 200 of them stuck)",
		"    at get:7",
		"    steady at evict:1",
		"    steady at run",
		"  12 threads stuck for 3 dumps at poll: #p0, #p1, #p2, #p3 and 8 more")
	if strings.Count(text, "\n") > 30 {
		t.Error(text)
	}
}

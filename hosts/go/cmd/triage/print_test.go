package main

import (
	"fmt"
	"slices"
	"strings"
	"testing"
)

func TestAMainThreadThatHangsOnAReadIsNamed(t *testing.T) {
	const dump = "dump;thread 2 blocked w;at read;thread 3 blocked w;at read;thread 4 blocked w;at read;" +
		"thread 5 blocked w;at read;thread 1 blocked ui;main;at read;end;"
	reports := reportsFor(t, dump+dump)
	expectLines(t, reports[0], "dump: 5 threads", "  main thread blocked at read: ui #1")
	expectLines(t, reports[1],
		"dump: 5 threads",
		"  main thread stuck for 2 dumps at read: ui #1",
		"  5 threads stuck for 2 dumps at read: w #2, w #3, w #4, w #5 and 1 more")
}

func TestAMainThreadHasALineOnlyIfItIsStuckOrBlocked(t *testing.T) {
	const noLine = "  stack of 1 thread: ui #1"
	for thread, want := range map[string][]string{
		"blocked ui;main;":         {"  main thread blocked: ui #1", "  main thread blocked: ui #1"},
		"running ui;main;at spin;": {noLine, "  main thread stuck for 2 dumps at spin: ui #1"},
		"idle ui;main;at spin;":    {noLine, noLine},
	} {
		var got []string
		for _, report := range reportsFor(t, strings.Repeat("dump;thread 1 "+thread+"end;", 2)) {
			got = append(got, report[1])
		}
		if !slices.Equal(got, want) {
			t.Errorf("%s: got %q, want %q", thread, got, want)
		}
	}
}

func TestAStuckMainThreadThatHoldsOthersUpIsAlsoABlocker(t *testing.T) {
	const dump = "dump;thread 1 running ui;main;holds a;at spin;thread 2 blocked;waits a;end;"
	expectLines(t, lastReportFor(t, dump+dump),
		"dump: 2 threads",
		"  main thread stuck for 2 dumps at spin: ui #1",
		"  waiting behind the main thread: #2",
		"  1 thread held up by ui #1 (frozen for 2 dumps; held up 1 before; 1 of them stuck)",
		"    steady at spin",
		"  1 thread stuck for 2 dumps at spin: ui #1")
}

// Every kind of main thread comes last in a crowd with its stack, which has been
// there for a dump longer.
func TestEveryKindOfMainThreadGetsTheRightLine(t *testing.T) {
	for _, state := range []string{"running", "blocked", "idle"} {
		for frames, place := range map[string]string{"": "", "at read;at run;": " at read"} {
			for _, locks := range []string{"", "holds spare;", "holds wanted;", "waits db;"} {
				for _, ending := range []string{"end;", ""} {
					crowd := "dump;thread w blocked;waits wanted;" + numbered(5, "thread cTHIS running;"+frames)
					dump := crowd + "thread 1 " + state + " ui;main;" + frames + locks + ending
					canBeStuck := ending != "" && (locks == "holds wanted;" || state != "idle" && frames != "")

					for dumps := 1; dumps <= 3; dumps++ {
						var want []string
						switch {
						case locks == "waits db;":
							want = []string{"  main thread held up by the unknown owner of db"}
						case canBeStuck && dumps > 1:
							want = []string{fmt.Sprintf("  main thread stuck for %d dumps%s: ui #1", dumps, place)}
						case state == "blocked":
							want = []string{"  main thread blocked" + place + ": ui #1"}
						}
						expectMainLines(t, lastReportFor(t, crowd+"end;"+strings.Repeat(dump, dumps)), want)
					}
				}
			}
		}
	}
}

// These follow the report's heading, and no other line is about the main thread itself.
func expectMainLines(t *testing.T, report, want []string) {
	t.Helper()
	text := strings.Join(report, "\n")
	if !slices.Equal(report[1:1+len(want)], want) || strings.Count(text, "\n  main thread") != len(want) {
		t.Fatalf("want %q in\n%s", want, text)
	}
}

func TestABlockerIsComparedWithTheOneThatItContinues(t *testing.T) {
	const others = "thread a blocked;waits x;thread b blocked;waits x;"
	report := lastReportFor(t,
		wholeDump(others+"thread 1 blocked;waits pool;thread 3 running;holds pool;at get:5;at run;"),
		wholeDump(others+"thread 1 blocked;waits pool;thread 3 running;holds pool;at get:6;at run;"+
			"thread 4 blocked;waits pool;thread 5 blocked;waits pool;"))
	expectLines(t, report,
		"  3 threads held up by #3 (busy for 2 dumps; held up 1 before; 1 of them stuck)",
		"    at get:6",
		"    steady at run",
		"  2 threads held up by the unknown owner of x (lasting for 2 dumps; held up 2 before; 2 of them stuck)")
}

func TestClearedBlockersAreNamedFromThePreviousReport(t *testing.T) {
	report := lastReportFor(t,
		wholeDump("thread 1 blocked;waits pool;thread 3 running evictor;holds pool;thread 4 blocked;waits socket;"),
		wholeDump("thread 9 idle other;"))
	expectLines(t, report, "  cleared: evictor #3", "  cleared: the unknown owner of socket")
}

func TestEveryKindOfClearedBlockerIsDescribed(t *testing.T) {
	report := lastReportFor(t, "dump;thread 1 blocked;holds a;waits b;thread 2 blocked;holds b;waits a;"+
		"thread 3 blocked;waits s;thread 4 running;holds s;thread 5 running;holds s;"+
		"thread 6 blocked;waits c;thread 7 running;holds c;dump;end;")
	want := []string{
		"dump: 0 threads",
		"  cleared: the deadlock of #1, #2",
		"  cleared: the holders of s: #4, #5",
		"  cleared: #7, which is cut off",
	}
	if !slices.Equal(report, want) {
		t.Errorf("got %q, want %q", report, want)
	}
}

func TestALockThatIsHandedOverClearsNothing(t *testing.T) {
	const dump = "dump;thread 1 blocked;waits a;thread 2 running;holds a;at f;end;"
	report := lastReportFor(t, dump+strings.Replace(dump, "thread 2", "thread 3", 1))
	expectLines(t, report, "  1 thread held up by #3 (handed_over; 1 of them stuck)", "    at f")
	if strings.Contains(strings.Join(report, "\n"), "cleared") {
		t.Error(report)
	}
}

func TestStuckThreadsGetALineForEachStack(t *testing.T) {
	const first = "thread 1 running;at poll;thread 2 idle;holds a;thread 3 blocked;at poll;waits a;"
	const later = first + "thread 4 running;at poll;thread 5 idle;at poll;"
	expectLines(t, lastReportFor(t, wholeDump(first), wholeDump(later), wholeDump(later)),
		"  1 thread held up by #2 (frozen for 3 dumps; held up 1 before; 1 of them stuck)",
		"  2 threads stuck for 2 dumps at poll: #1, #4",
		"  1 thread stuck for 3 dumps: #2",
		"  stack of 4 threads: #1, #3, #4, #5")
}

func TestASpinningThreadStandsOutFromThoseThatItHoldsUp(t *testing.T) {
	dump := func(frame string) string {
		return wholeDump(numbered(200, "thread wTHIS blocked;at borrow;waits pool;") +
			"thread 3 running;holds pool;at " + frame + ";at evict:1;at run;" +
			numbered(12, "thread pTHIS running;at poll;"))
	}
	report := lastReportFor(t, dump("get:5"), dump("get:6"), dump("get:7"))
	expectLines(t, report,
		"  200 threads held up by #3 (busy for 3 dumps; held up 200 before; 200 of them stuck)",
		"    at get:7",
		"    steady at evict:1",
		"    steady at run",
		"  12 threads stuck for 3 dumps at poll: #p0, #p1, #p2, #p3 and 8 more")
	if len(report) > 30 {
		t.Error(strings.Join(report, "\n"))
	}
}

func TestALikelyOwnerIsOnItsBlockersLineAndTheMainThreads(t *testing.T) {
	expectLines(t, lastReportFor(t, evictorHolds+evictorLost),
		"  main thread held up by the unknown owner of pool, likely evictor #3, seen 1 dump ago",
		"    ui #1 waits for pool",
		"  1 thread held up by the unknown owner of pool, likely evictor #3, seen 1 dump ago (unsure; 0 of them stuck)")
	expectLines(t, lastReportFor(t, evictorHolds+evictorLost+evictorLost),
		"  main thread held up by the unknown owner of pool, likely evictor #3, seen 2 dumps ago",
		"    ui #1 waits for pool",
		"  1 thread held up by the unknown owner of pool, likely evictor #3, seen 2 dumps ago"+
			" (lasting for 2 dumps; held up 1 before; 0 of them stuck)")
}

func TestTheMainThreadsLineHasNoOtherBlockersLikelyOwner(t *testing.T) {
	upload := evictorHolds + "dump;thread 2 blocked;waits pool;thread 1 blocked ui;main;waits db;"
	expectLines(t, lastReportFor(t, upload),
		"  main thread held up by the unknown owner of db",
		"    ui #1 waits for db",
		"  1 thread held up by the unknown owner of pool, likely evictor #3, seen 1 dump ago (unsure; 0 of them stuck)",
		"  1 thread held up by the unknown owner of db (unsure; 0 of them stuck)")
}

func TestAClearedLineHasNoLikelyOwner(t *testing.T) {
	expectLines(t, lastReportFor(t, evictorHolds+evictorLost+"dump;end;"), "  cleared: the unknown owner of pool")
}

func TestALikelyOwnerIsNamedAsAnyOtherThreadIs(t *testing.T) {
	full := strings.Repeat("é", 200)
	for heading, name := range map[string]string{
		"3 running":                       "#3",
		"3 running \x1b[2J":               "\ufffd[2J #3",
		full + " running " + full:         full + " #" + full,
		full + "x running " + full + "yz": full + "… #" + full + "…",
	} {
		reports := reportsFor(t, evictorLost+"thread "+heading+";holds pool;end;"+evictorLost)
		expectLines(t, reports[0], "  main thread held up by "+name)
		expectLines(t, reports[1], "  main thread held up by the unknown owner of pool, likely "+name+", seen 1 dump ago")
	}
}

func TestATabIsKeptAndOtherControlCharactersAreReplaced(t *testing.T) {
	expectLines(t, lastReportFor(t, wholeDump("thread 1 running a\tb;at f\x07g;")),
		"  stack of 1 thread: a\tb #1",
		"    at f\ufffdg")
}

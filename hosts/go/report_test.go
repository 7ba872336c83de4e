package threaddump

import (
	"fmt"
	"strings"
	"testing"
)

// firstSeen is a blocker of a Reader's first report.
func firstSeen(cause Cause, threads []int, lock string, heldUp []int) Blocker {
	return Blocker{Cause: cause, Threads: threads, Lock: lock, HeldUp: heldUp, Dumps: 1, Trend: TrendUnsure}
}

func TestThreadsGroupsAndBadLines(t *testing.T) {
	events := upload(t, open(t, Options{}),
		`dump café;thread 1 blocked "ui";main;at f;holds a;waits b;thread 2 idle;at f;junk;`)
	expectEqual(t, len(events), 2)
	report := events[0].Report
	expectEqual(t, report.Label, "café")
	expectEqual(t, report.IsCutShort, true)
	expectEqual(t, report.Threads, []Thread{
		{ID: "1", State: Blocked, Name: `"ui"`, IsMain: true, Holds: []string{"a"}, WaitsFor: "b"},
		{ID: "2", State: Idle, Holds: []string{}, Group: 1},
	})
	expectEqual(t, report.Groups, []Group{
		{Stack{[]string{"f"}, false}, []int{0}},
		{Stack{[]string{"f"}, true}, []int{1}},
	})
	expectEqual(t, *events[1].BadLine,
		BadLine{9, "unknown_keyword", "the line doesn't begin with a known keyword"})
}

// The proofs stop at the JSON, so this checks that all of a large report gets through it.
func TestEveryLineOfALargeDumpReachesGo(t *testing.T) {
	const odd = "\"\\<&\x01\x1b\u2028\U0001f9f5"
	var text strings.Builder
	var threads []Thread
	var groups []Group
	var everyone []int
	const count = 300
	lock := func(thread, n int) string { return fmt.Sprintf("%s%d-%03d", odd, thread%count, n) }

	text.WriteString("dump\n")
	for i := range count {
		thread := Thread{
			ID: fmt.Sprint(odd, i), State: Blocked, Name: strings.Repeat(odd, i),
			IsMain: i == 0, WaitsFor: lock(i+1, (i+1)%count), Group: i,
		}
		group := Group{Threads: []int{i}}
		fmt.Fprintf(&text, "thread %s blocked %s\nwaits %s\n", thread.ID, thread.Name, thread.WaitsFor)
		if thread.IsMain {
			text.WriteString("main\n")
		}
		for n := range i + 1 {
			frame := fmt.Sprint("frame ", odd, n)
			fmt.Fprintf(&text, "holds %s\nat %s\n", lock(i, n), frame)
			thread.Holds = append(thread.Holds, lock(i, n))
			group.Stack.Frames = append(group.Stack.Frames, frame)
		}
		threads, groups, everyone = append(threads, thread), append(groups, group), append(everyone, i)
	}
	text.WriteString("end\n")

	events, err := open(t, Options{}).Push([]byte(text.String()))
	if err != nil || len(events) != 1 {
		t.Fatal(len(events), err)
	}
	report, first := events[0].Report, 0
	expectEqual(t, report.Threads, threads)
	expectEqual(t, report.Groups, groups)
	expectEqual(t, report.Deadlocks, [][]int{everyone})
	expectEqual(t, report.Blockers, []Blocker{firstSeen(CauseDeadlock, everyone, "", everyone)})
	expectEqual(t, report.Main, &MainThread{0, everyone, &first, everyone[1:]})
}

func TestWaits(t *testing.T) {
	events := upload(t, open(t, Options{}), "dump;thread 1 blocked;holds a;holds s;waits x;"+
		"thread 2 blocked;holds s;waits a;thread 3 blocked;waits s;end;")
	first := 0
	expectEqual(t, events[0].Report.Waits, []Wait{
		{0, "x", Owner{Unknown, nil}},
		{1, "a", Owner{Known, &first}},
		{2, "s", Owner{Several, nil}},
	})
}

func TestDeadlockInACutDump(t *testing.T) {
	events := upload(t, open(t, Options{}),
		"dump;thread 1 idle;thread 2 blocked;holds a;waits b;thread 3 blocked;holds b;waits a;at Sto")
	expectEqual(t, events[0].Report.Deadlocks, [][]int{{1, 2}})
}

func TestBlockers(t *testing.T) {
	events := upload(t, open(t, Options{}), "dump;thread 0 blocked;holds a;holds s;waits a;"+
		"thread 1 blocked;waits s;thread 2 blocked;waits x;thread 3 blocked;waits b;"+
		"thread 4 blocked;waits c;thread 5 running;holds b;holds s;thread 6 running;holds c;")
	expectEqual(t, events[0].Report.Blockers, []Blocker{
		firstSeen(CauseDeadlock, []int{0}, "", []int{0}),
		firstSeen(CauseSeveralOwners, []int{0, 5}, "s", []int{1}),
		firstSeen(CauseUnknownOwner, []int{}, "x", []int{2}),
		firstSeen(CauseThread, []int{5}, "", []int{3}),
		firstSeen(CauseCutOffThread, []int{6}, "", []int{4}),
	})
}

func TestMainThread(t *testing.T) {
	events := upload(t, open(t, Options{}), "dump;thread 0 blocked;waits ui;"+
		"thread 1 blocked;main;holds ui;waits db;thread 2 running;holds db;end;dump;end;")
	first := 0
	expectEqual(t, events[0].Report.Main, &MainThread{1, []int{1, 2}, &first, []int{0}})
	expectEqual(t, events[1].Report.Main, nil)
}

func TestStuckAcrossUploads(t *testing.T) {
	reader := open(t, Options{})
	const dump = "dump;thread 0 idle;at poll;thread 1 running;at spin;end;"
	expectEqual(t, upload(t, reader, dump)[0].Report.Stuck, []Stuck{})
	expectEqual(t, upload(t, reader, dump)[0].Report.Stuck, []Stuck{{1, 2}})
}

func TestBlockersAreFollowedAcrossUploads(t *testing.T) {
	reader := open(t, Options{})
	const dump = "dump;thread 1 blocked;waits pool;thread 3 running;holds pool;at get;at run;end;"
	zero, two := 0, 2
	want := firstSeen(CauseThread, []int{1}, "", []int{0})
	expectEqual(t, upload(t, reader, dump)[0].Report.Blockers, []Blocker{want})

	want.Continues, want.Dumps, want.Trend, want.SteadyFrames = &zero, 2, TrendFrozen, &two
	expectEqual(t, upload(t, reader, dump)[0].Report.Blockers, []Blocker{want})

	want.Dumps, want.Trend, want.SteadyFrames = 3, TrendBusy, &zero
	moved := strings.Replace(dump, "at run", "at exit", 1)
	expectEqual(t, upload(t, reader, moved)[0].Report.Blockers, []Blocker{want})

	expectEqual(t, upload(t, reader, "dump;end;")[0].Report.Cleared, []int{0})
	expectEqual(t, upload(t, reader, "dump;end;")[0].Report.Cleared, []int{})
}

func TestALikelyOwnerIsKeptAcrossUploads(t *testing.T) {
	reader := open(t, Options{})
	const cut = "dump;thread 1 blocked ui;main;waits pool;"
	upload(t, reader, cut+"thread 3 running evictor;holds pool;end;")
	want := firstSeen(CauseUnknownOwner, []int{}, "pool", []int{0})
	want.LikelyOwner = &LikelyOwner{DumpsAgo: 1, Thread: 1, ID: "3", Name: "evictor"}
	expectEqual(t, upload(t, reader, cut)[0].Report.Blockers, []Blocker{want})

	zero := 0
	want.Continues, want.Dumps, want.Trend, want.LikelyOwner.DumpsAgo = &zero, 2, TrendLasting, 2
	expectEqual(t, upload(t, reader, cut)[0].Report.Blockers, []Blocker{want})

	want.Dumps, want.LikelyOwner = 3, nil
	expectEqual(t, upload(t, reader, cut+"end;")[0].Report.Blockers, []Blocker{want})
}

func TestEveryTrendReachesGo(t *testing.T) {
	const waiter, owner = "dump;thread 1 blocked;waits a;", "thread 2 running;holds a;"
	var trends []Trend
	for _, event := range upload(t, open(t, Options{}), waiter+"end;"+waiter+"end;"+
		waiter+owner+"end;"+waiter+owner+"end;"+waiter+owner+"at f;end;"+
		waiter+"thread 3 running;holds a;end;") {
		trends = append(trends, event.Report.Blockers[0].Trend)
	}
	expectEqual(t, trends,
		[]Trend{TrendUnsure, TrendLasting, TrendNew, TrendFrozen, TrendBusy, TrendHandedOver})
}

package main

import (
	"strings"
	"testing"
)

// A semicolon stands for a line break.
const (
	cutDump   = "dump;thread 1 blocked ui;main;waits pool;"
	wholeDump = cutDump + "thread 3 running evictor;holds pool;end;"
)

func outputFor(t *testing.T, asJSON bool, upload string) string {
	t.Helper()
	out, log, err := runTriage(asJSON, strings.NewReader(strings.ReplaceAll(upload, ";", "\n")))
	if log != "" || err != nil {
		t.Fatal(log, err)
	}
	return out
}

func TestJSONHasALikelyOwnerOnlyWhereThereIsOne(t *testing.T) {
	out := outputFor(t, true, cutDump+wholeDump+cutDump)
	const want = `"likely_owner":{"dumps_ago":1,"thread":1,"id":"3","name":"evictor"}`
	if !strings.Contains(out, want) || strings.Count(out, "likely_owner") != 1 {
		t.Error(out)
	}
}

func TestALikelyOwnerIsOnItsBlockersLineAndTheMainThreads(t *testing.T) {
	expectLines(t, outputFor(t, false, wholeDump+cutDump),
		"  main thread held up by the unknown owner of pool, likely evictor #3, seen 1 dump ago",
		"    ui #1 waits for pool",
		"  1 thread held up by the unknown owner of pool, likely evictor #3, seen 1 dump ago (unsure; 0 of them stuck)")
	expectLines(t, outputFor(t, false, wholeDump+cutDump+cutDump),
		"  main thread held up by the unknown owner of pool, likely evictor #3, seen 2 dumps ago",
		"    ui #1 waits for pool",
		"  1 thread held up by the unknown owner of pool, likely evictor #3, seen 2 dumps ago"+
			" (lasting for 2 dumps; held up 1 before; 0 of them stuck)")
}

func TestTheMainThreadsLineHasNoOtherBlockersLikelyOwner(t *testing.T) {
	upload := wholeDump + "dump;thread 2 blocked;waits pool;thread 1 blocked ui;main;waits db;"
	expectLines(t, outputFor(t, false, upload),
		"  main thread held up by the unknown owner of db",
		"    ui #1 waits for db",
		"  1 thread held up by the unknown owner of pool, likely evictor #3, seen 1 dump ago (unsure; 0 of them stuck)",
		"  1 thread held up by the unknown owner of db (unsure; 0 of them stuck)")
}

func TestAClearedLineHasNoLikelyOwner(t *testing.T) {
	expectLines(t, outputFor(t, false, wholeDump+cutDump+"dump;end;"), "  cleared: the unknown owner of pool")
}

func TestALikelyOwnerIsNamedAsAnyOtherThreadIs(t *testing.T) {
	full := strings.Repeat("é", 200)
	for heading, name := range map[string]string{
		"3 running":                       "#3",
		"3 running \x1b[2J":               "\ufffd[2J #3",
		full + " running " + full:         full + " #" + full,
		full + "x running " + full + "yz": full + "… #" + full + "…",
	} {
		out := outputFor(t, false, cutDump+"thread "+heading+";holds pool;end;"+cutDump)
		expectLines(t, out, "  main thread held up by "+name)
		expectLines(t, out, "  main thread held up by the unknown owner of pool, likely "+name+", seen 1 dump ago")
	}
}

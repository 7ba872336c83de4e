package main

import (
	"strings"
	"testing"
)

// A semicolon stands for a line break.
const (
	cutDump   = "dump;thread 1 blocked ui;main;waits pool;"
	wholeDump = cutDump + "thread 3 running evictor;holds pool;end;"
)

func outputFor(t *testing.T, asJSON bool, upload string) string {
	t.Helper()
	out, log, err := runTriage(asJSON, strings.NewReader(strings.ReplaceAll(upload, ";", "\n")))
	if log != "" || err != nil {
		t.Fatal(log, err)
	}
	return out
}

func TestJSONHasALikelyOwnerOnlyWhereThereIsOne(t *testing.T) {
	out := outputFor(t, true, cutDump+wholeDump+cutDump)
	const want = `"likely_owner":{"dumps_ago":1,"thread":1,"id":"3","name":"evictor"}`
	if !strings.Contains(out, want) || strings.Count(out, "likely_owner") != 1 {
		t.Error(out)
	}
}

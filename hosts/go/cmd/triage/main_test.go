package main

import (
	"encoding/json"
	"errors"
	"io"
	"os"
	"path/filepath"
	"strings"
	"testing"
	"testing/iotest"

	"threaddump"
)

const example = "../../../../examples/freeze.txt"

func TestExample(t *testing.T) {
	want, err := os.ReadFile("testdata/freeze.out")
	if err != nil {
		t.Fatal(err)
	}
	out, log, err := runTriage(false, nil, example)
	if out != string(want) || log != "" || err != nil {
		t.Error(out, log, err)
	}
}

func TestJSONHasALineForEachDumpOfEachFile(t *testing.T) {
	out, _, err := runTriage(true, nil, example, example)
	lines := strings.Split(strings.TrimSpace(out), "\n")
	if len(lines) != 4 || err != nil {
		t.Fatal(out, err)
	}
	var last threaddump.Report
	if err := json.Unmarshal([]byte(lines[3]), &last); err != nil || last.Stuck[0].Dumps != 4 {
		t.Error(lines[3], err)
	}
}

func TestJSONHasALikelyOwnerOnlyWhereThereIsOne(t *testing.T) {
	out := outputFor(t, true, evictorLost+evictorHolds+evictorLost)
	const want = `"likely_owner":{"dumps_ago":1,"thread":1,"id":"3","name":"evictor"}`
	if !strings.Contains(out, want) || strings.Count(out, "likely_owner") != 1 {
		t.Error(out)
	}
}

func TestOtherBlockersAndABadLine(t *testing.T) {
	upload := "dump;thread 1 idle \x1b[2J;main;holds ui;holds db;thread 2 blocked;waits db;" +
		"thread 3 blocked;waits ui;thread 4 blocked;waits x;thread 5 idle;holds db;holds x;junk;"
	out, log, err := runTriage(false, strings.NewReader(withLineBreaks(upload)))
	for _, want := range []string{
		"waiting behind the main thread: #3\n",
		"1 thread held up by the holders of db: \ufffd[2J #1, #5 (unsure; 0 of them stuck)\n",
		"1 thread held up by #5, which is cut off (unsure; 0 of them stuck)\n    (cut off)\n",
	} {
		if !strings.Contains(out, want) {
			t.Errorf("no %q in\n%s", want, out)
		}
	}
	if log != "stdin:15: the line doesn't begin with a known keyword\n" || err != nil {
		t.Error(log, err)
	}
}

func TestReadErrors(t *testing.T) {
	broken := io.MultiReader(strings.NewReader("dump a\n"), iotest.ErrReader(io.ErrUnexpectedEOF))
	out, _, err := runTriage(false, broken)
	if out != "dump a: 0 threads, cut short\n\n" || err != io.ErrUnexpectedEOF {
		t.Error(out, err)
	}
	if _, _, err := runTriage(false, nil, filepath.Join(t.TempDir(), "none")); !errors.Is(err, os.ErrNotExist) {
		t.Error(err)
	}
}

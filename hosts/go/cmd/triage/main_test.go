package main

import (
	"bufio"
	"encoding/json"
	"errors"
	"fmt"
	"io"
	"os"
	"path/filepath"
	"strings"
	"testing"
	"testing/iotest"

	"threaddump"
)

const example = "../../../../examples/freeze.txt"

func runTriage(asJSON bool, stdin io.Reader, paths ...string) (out, log string, err error) {
	var outText, logText strings.Builder
	t := triage{out: bufio.NewWriter(&outText), log: &logText, asJSON: asJSON}
	err = t.run(paths, stdin)
	return outText.String(), logText.String(), err
}

func TestExample(t *testing.T) {
	want, err := os.ReadFile("testdata/freeze.out")
	if err != nil {
		t.Fatal(err)
	}
	out, log, err := runTriage(false, nil, example)
	if out != string(want) || log != "" || err != nil {
		t.Error(out, log, err)
	}
}

func TestJSONHasALineForEachDumpOfEachFile(t *testing.T) {
	out, _, err := runTriage(true, nil, example, example)
	lines := strings.Split(strings.TrimSpace(out), "\n")
	if len(lines) != 4 || err != nil {
		t.Fatal(out, err)
	}
	var last threaddump.Report
	if err := json.Unmarshal([]byte(lines[3]), &last); err != nil || last.Stuck[0].Dumps != 4 {
		t.Error(lines[3], err)
	}
}

func TestOtherBlockersAndABadLine(t *testing.T) {
	upload := "dump;thread 1 idle \x1b[2J;main;holds ui;holds db;thread 2 blocked;waits db;" +
		"thread 3 blocked;waits ui;thread 4 blocked;waits x;thread 5 idle;holds db;holds x;junk;"
	out, log, err := runTriage(false, strings.NewReader(strings.ReplaceAll(upload, ";", "\n")))
	for _, want := range []string{
		"waiting behind the main thread: #3\n",
		"1 thread held up by the holders of db: \ufffd[2J #1, #5 (unsure; 0 of them stuck)\n",
		"1 thread held up by #5, which is cut off (unsure; 0 of them stuck)\n    (cut off)\n",
	} {
		if !strings.Contains(out, want) {
			t.Errorf("no %q in\n%s", want, out)
		}
	}
	if log != "stdin:15: the line doesn't begin with a known keyword\n" || err != nil {
		t.Error(log, err)
	}
}

func TestReadErrors(t *testing.T) {
	broken := io.MultiReader(strings.NewReader("dump a\n"), iotest.ErrReader(io.ErrUnexpectedEOF))
	out, _, err := runTriage(false, broken)
	if out != "dump a: 0 threads, cut short\n\n" || err != io.ErrUnexpectedEOF {
		t.Error(out, err)
	}
	if _, _, err := runTriage(false, nil, filepath.Join(t.TempDir(), "none")); !errors.Is(err, os.ErrNotExist) {
		t.Error(err)
	}
}

func TestALongNameIsNotRepeatedForEachSharedLock(t *testing.T) {
	upload := "dump\nthread first running " + strings.Repeat("é", 10_000) + "\n"
	var others string
	for n := range 500 {
		upload += fmt.Sprintf("holds l%d\n", n)
		others += fmt.Sprintf("thread %d blocked\nholds l%d\nwaits l%d\n", n, n, n)
	}
	out, _, err := runTriage(false, strings.NewReader(upload+others+"end\n"))
	want := "held up by the holders of l499: " + strings.Repeat("é", 200) + "… #first, #499 (unsure; 0 of them stuck)\n"
	if !strings.Contains(out, want) || err != nil {
		t.Errorf("printed %d bytes for %d, and not %q: %v", len(out), len(upload+others), want, err)
	}
}

package main

import (
	"bufio"
	"fmt"
	"io"
	"os"
	"path/filepath"
	"slices"
	"strings"
	"testing"
)

// The first of these dumps stops before the evictor, which the second shows
// holding the pool.
const (
	evictorLost  = "dump;thread 1 blocked ui;main;waits pool;"
	evictorHolds = evictorLost + "thread 3 running evictor;holds pool;end;"
)

// withLineBreaks lets the tests write a semicolon for a line break.
func withLineBreaks(upload string) string {
	return strings.ReplaceAll(upload, ";", "\n")
}

func wholeDump(lines string) string {
	return "dump;" + lines + "end;"
}

// numbered repeats the lines, with each number below the count for THIS, and
// the one after it for NEXT.
func numbered(count int, lines string) string {
	var text strings.Builder
	for n := range count {
		withThis := strings.ReplaceAll(lines, "THIS", fmt.Sprint(n))
		text.WriteString(strings.ReplaceAll(withThis, "NEXT", fmt.Sprint(n+1)))
	}
	return text.String()
}

func runTriage(asJSON bool, stdin io.Reader, paths ...string) (out, log string, err error) {
	var outText, logText strings.Builder
	t := triage{out: bufio.NewWriter(&outText), log: &logText, asJSON: asJSON}
	err = t.run(paths, stdin)
	return outText.String(), logText.String(), err
}

// outputFor gives triage a file for each upload, and expects no bad line.
func outputFor(t *testing.T, asJSON bool, uploads ...string) string {
	t.Helper()
	var paths []string
	folder := t.TempDir()
	for n, upload := range uploads {
		path := filepath.Join(folder, fmt.Sprint(n))
		if err := os.WriteFile(path, []byte(withLineBreaks(upload)), 0o600); err != nil {
			t.Fatal(err)
		}
		paths = append(paths, path)
	}
	out, log, err := runTriage(asJSON, nil, paths...)
	if log != "" || err != nil {
		t.Fatal(log, err)
	}
	return out
}

// reportsFor returns the lines of each report's text, with its heading first.
func reportsFor(t *testing.T, uploads ...string) (reports [][]string) {
	t.Helper()
	for _, text := range strings.Split(strings.TrimSuffix(outputFor(t, false, uploads...), "\n\n"), "\n\n") {
		reports = append(reports, strings.Split(text, "\n"))
	}
	return reports
}

func lastReportFor(t *testing.T, uploads ...string) []string {
	t.Helper()
	reports := reportsFor(t, uploads...)
	return reports[len(reports)-1]
}

// expectLines looks for these whole lines in a row, anywhere in the report.
func expectLines(t *testing.T, report []string, want ...string) {
	t.Helper()
	for at := range len(report) - len(want) + 1 {
		if slices.Equal(report[at:at+len(want)], want) {
			return
		}
	}
	t.Errorf("no %q in\n%s", want, strings.Join(report, "\n"))
}

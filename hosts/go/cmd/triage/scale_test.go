//go:build unix && !race

package main

import (
	"bufio"
	"fmt"
	"io"
	"strings"
	"syscall"
	"testing"
	"time"
)

// A hub is one thread whose every text may be long, as may the lock LONG. These
// are the ways that a chain of waits can end at it. A semicolon stands for a
// line break.
var hubs = map[string]string{
	"running":        "holds LONG;",
	"deadlocked":     "holds LONG;waits LONG;",
	"unknown owner":  "waits LONG;",
	"known owner":    "waits LONG;thread LONG2 running LONG;holds LONG;",
	"several owners": "holds LONG;waits LONG;thread LONG2 running LONG;holds LONG;",
}

// These are the ways that each thread of a crowd can depend on the hub. THIS
// and NEXT are the numbers of the thread and of the one after it.
var crowds = map[string]struct{ hub, member string }{
	"one lock":     {"", "waits l0;"},
	"a chain":      {"", "waits lTHIS;holds lNEXT;"},
	"a lock each":  {"holds lTHIS;", "waits lTHIS;"},
	"shared locks": {"holds lTHIS;", "holds lTHIS;waits lTHIS;"},
}

// Reading long texts and many threads together should take about as long as
// reading them apart. Otherwise a small upload could hang the service.
func TestTimeIsInProportionToTheUpload(t *testing.T) {
	const long, many = 2 << 20, 30_000
	for hubName, hub := range hubs {
		for crowdName, crowd := range crowds {
			t.Run(hubName+"/"+crowdName, func(t *testing.T) {
				timeFor := func(textSize, crowdSize int) time.Duration {
					return timeToTriage(t, "dump LONG;"+
						numbered(crowdSize, "thread THIS blocked;at f;"+crowd.member)+
						"thread LONG blocked LONG;main;at LONG;holds l0;"+
						numbered(crowdSize, crowd.hub)+hub+"end;", textSize)
				}
				apart, together := timeFor(long, 1)+timeFor(1, many), timeFor(long, many)
				if together > 3*apart {
					t.Errorf("took %v together, and %v apart", together, apart)
				}
			})
		}
	}
}

func numbered(count int, lines string) string {
	var text strings.Builder
	for n := range count {
		text.WriteString(strings.ReplaceAll(strings.ReplaceAll(lines, "THIS", fmt.Sprint(n)), "NEXT", fmt.Sprint(n+1)))
	}
	return text.String()
}

// timeToTriage reads the dump twice, so that the two are compared as well.
func timeToTriage(t *testing.T, dump string, textSize int) time.Duration {
	upload := strings.NewReplacer(";", "\n", "LONG", strings.Repeat("x", textSize)).Replace(dump + dump)
	start := processorTime(t)
	run := triage{out: bufio.NewWriter(io.Discard), log: io.Discard, asJSON: true}
	if err := run.run(nil, strings.NewReader(upload)); err != nil || run.sawBadLine {
		t.Fatal(err, run.sawBadLine)
	}
	return processorTime(t) - start
}

// Unlike the clock, this doesn't count the time that other programs take.
func processorTime(t *testing.T) time.Duration {
	var usage syscall.Rusage
	if err := syscall.Getrusage(syscall.RUSAGE_SELF, &usage); err != nil {
		t.Fatal(err)
	}
	return time.Duration(usage.Utime.Nano() + usage.Stime.Nano())
}

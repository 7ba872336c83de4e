package main

import (
	"fmt"
	"strings"
	"testing"
)

// A hub is one thread whose every text may be long, as may the lock LONG. These
// are the ways that a chain of waits can end at it.
var hubs = map[string]string{
	"running":        "holds LONG;",
	"deadlocked":     "holds LONG;waits LONG;",
	"unknown owner":  "waits LONG;",
	"known owner":    "waits LONG;thread LONG2 running LONG;holds LONG;",
	"several owners": "holds LONG;waits LONG;thread LONG2 running LONG;holds LONG;",
}

// These are the ways that each thread of a crowd can depend on the hub. THIS
// and NEXT are the numbers of the thread and of the one after it.
var crowds = map[string]struct{ hub, member string }{
	"one lock":     {"", "waits l0;"},
	"a chain":      {"", "waits lTHIS;holds lNEXT;"},
	"a lock each":  {"holds lTHIS;", "waits lTHIS;"},
	"shared locks": {"holds lTHIS;", "holds lTHIS;waits lTHIS;"},
}

// These are the ways that cut dumps can repeat one likely owner.
var cutWaiters = map[string]string{
	"a lock each": "thread THIS blocked;waits lTHIS;",
	"a dump each": "thread THIS blocked;waits l0;dump;",
}

// A shape writes an upload with long texts of one size, and a crowd of another.
type shape func(textSize, crowdSize int) string

// forEachShape pairs each hub with each crowd. An upload has its dump twice, so
// that the two are compared as well, and then an empty one that clears its
// blockers. The last shapes are of cut dumps that have lost the hub, so that it is
// their likely owner.
func forEachShape(t *testing.T, test func(*testing.T, shape)) {
	for hubName, hub := range hubs {
		for crowdName, crowd := range crowds {
			t.Run(hubName+"/"+crowdName, func(t *testing.T) {
				test(t, func(textSize, crowdSize int) string {
					dump := "dump LONG;" +
						numbered(crowdSize, "thread THIS blocked;at f;"+crowd.member) +
						"thread LONG blocked LONG;main;at LONG;holds l0;" +
						numbered(crowdSize, crowd.hub) + hub + "end;"
					return expand(textSize, dump+dump+"dump;end;")
				})
			})
		}
	}
	for name, waiter := range cutWaiters {
		t.Run("likely owner/"+name, func(t *testing.T) {
			test(t, func(textSize, crowdSize int) string {
				return expand(textSize, "dump LONG;thread LONG running LONG;at LONG;"+
					numbered(crowdSize, "holds lTHIS;")+"end;dump;"+numbered(crowdSize, waiter))
			})
		})
	}
}

// expand writes out the text LONG at this size.
func expand(textSize int, upload string) string {
	return withLineBreaks(strings.ReplaceAll(upload, "LONG", strings.Repeat("x", textSize)))
}

func TestOutputIsInProportionToTheUpload(t *testing.T) {
	const long, many = 50_000, 500
	forEachShape(t, func(t *testing.T, upload shape) {
		for _, asJSON := range []bool{false, true} {
			sizeFor := func(textSize, crowdSize int) int {
				out, log, err := runTriage(asJSON, strings.NewReader(upload(textSize, crowdSize)))
				if log != "" || err != nil {
					t.Fatal(log, err)
				}
				return len(out)
			}
			apart, together := sizeFor(long, 1)+sizeFor(1, many), sizeFor(long, many)
			if together > 3*apart {
				t.Errorf("printed %d bytes together, and %d apart", together, apart)
			}
		}
	})
}

func TestACutDumpsOutputDoesNotGrowWithItsLikelyOwnersName(t *testing.T) {
	upload := "dump;thread LONG running LONG;holds pool;end;" + evictorLost + evictorLost
	for _, asJSON := range []bool{false, true} {
		cutDumpsFor := func(textSize int) string {
			out := outputFor(t, asJSON, expand(textSize, upload))
			_, rest, found := strings.Cut(out, "likely")
			if !found {
				t.Fatal(out)
			}
			return rest
		}
		if short, long := cutDumpsFor(201), cutDumpsFor(50_000); short != long {
			t.Errorf("printed %d bytes for a long name, and %d for a shorter one", len(long), len(short))
		}
	}
}

func TestALongNameIsNotRepeatedForEachSharedLock(t *testing.T) {
	upload := "dump\nthread first running " + strings.Repeat("é", 10_000) + "\n"
	var others string
	for n := range 500 {
		upload += fmt.Sprintf("holds l%d\n", n)
		others += fmt.Sprintf("thread %d blocked\nholds l%d\nwaits l%d\n", n, n, n)
	}
	out, _, err := runTriage(false, strings.NewReader(upload+others+"end\n"))
	want := "held up by the holders of l499: " + strings.Repeat("é", 200) + "… #first, #499 (unsure; 0 of them stuck)\n"
	if !strings.Contains(out, want) || err != nil {
		t.Errorf("printed %d bytes for %d, and not %q: %v", len(out), len(upload+others), want, err)
	}
}

package threaddump

import (
	"fmt"
	"math/rand"
	"reflect"
	"sort"
	"strings"
	"testing"
)

func TestMemoryLimitClosesOnlyThatReader(t *testing.T) {
	limited, other := open(t, Options{MaxMemory: 1 << 20}), open(t, Options{})
	_, err := limited.Push(make([]byte, 2<<20))
	expectEqual(t, err, ErrOutOfMemory)
	_, err = limited.EndUpload()
	expectEqual(t, err, ErrClosed)
	expectEqual(t, len(upload(t, other, "dump;end;")), 1)
}

// Each series would soon pass the limit if the Reader kept a little of every
// dump. A dump with no end is cut short, and reported, when the next is pushed.
func TestMemoryDoesNotGrow(t *testing.T) {
	for name, series := range map[string]struct {
		firstUpload string
		dump        func(i int) string
		check       func(t *testing.T, i int, events []Event)
	}{
		"with the number of dumps": {
			dump: func(i int) string {
				return fmt.Sprintf("dump\nthread %d blocked\nat f%d\nwaits l%d\nend\n", i, i, i)
			},
			check: func(t *testing.T, _ int, events []Event) { expectEqual(t, len(events), 1) },
		},
		"while a blocker continues": {
			dump: func(i int) string {
				dump := fmt.Sprintf("dump\nthread 1 blocked\nwaits a\nthread 2 running\nholds a\nat %0200d\nat run\n", i)
				if i%3 != 0 {
					dump += "end\n"
				}
				return dump
			},
			check: func(t *testing.T, i int, events []Event) {
				if i%3 != 0 {
					expectEqual(t, events[len(events)-1].Report.Blockers[0].Dumps, i+1)
				}
			},
		},
		"while a likely owner is kept": {
			firstUpload: "dump;thread 2 running evictor;holds a;end;dump;thread 1 blocked;waits a;",
			dump:        func(int) string { return "dump\nthread 1 blocked\nwaits a\n" },
			check: func(t *testing.T, i int, events []Event) {
				if i > 0 {
					expectEqual(t, events[0].Report.Blockers[0].LikelyOwner.DumpsAgo, i+1)
				}
			},
		},
		"while likely owners come and go": {
			dump: func(i int) string {
				return fmt.Sprintf("dump\nthread 1 blocked\nwaits l%d\nthread %0100d running\nholds l%d\n", i, i, i+1)
			},
			check: func(t *testing.T, i int, events []Event) {
				if i > 1 {
					expectEqual(t, events[0].Report.Blockers[0].LikelyOwner.ID, fmt.Sprintf("%0100d", i-2))
				}
			},
		},
	} {
		t.Run(name, func(t *testing.T) {
			reader := open(t, Options{MaxMemory: 1 << 20})
			upload(t, reader, series.firstUpload)
			for i := range 20_000 {
				events, err := reader.Push([]byte(series.dump(i)))
				if err != nil {
					t.Fatal(i, err)
				}
				series.check(t, i, events)
			}
		})
	}
}

// inPieces pushes the text 64 KiB at a time.
func inPieces(reader *Reader, text []byte) (all []Event, err error) {
	for start := 0; start < len(text); start += 64 << 10 {
		events, err := reader.Push(text[start:min(start+64<<10, len(text))])
		if err != nil {
			return nil, err
		}
		all = append(all, events...)
	}
	return all, nil
}

func TestAStoredUploadIsReadInOneCall(t *testing.T) {
	text := []byte(strings.Repeat(poolDump("", 300), 1000))
	got, err := open(t, Options{MaxMemory: 1 << 20}).Push(text)
	if err != nil || len(got) != 1000 {
		t.Fatal(len(got), err)
	}
	want, err := inPieces(open(t, Options{MaxMemory: 1 << 20}), text)
	if err != nil || !reflect.DeepEqual(got, want) {
		t.Error("pieces give other events", err)
	}
}

// leastMemory returns the lowest limit at which pieces of 64 KiB are read.
func leastMemory(text []byte) uint {
	return 1 + uint(sort.Search(1<<24, func(below int) bool {
		reader, err := NewReader(Options{MaxMemory: uint(below) + 1})
		if err != nil {
			return false
		}
		defer reader.Close()
		_, err = inPieces(reader, text)
		return err == nil
	}))
}

func TestOneCallNeedsNoMoreMemoryThanPieces(t *testing.T) {
	long := strings.Repeat("x", 150_000)
	parts := []string{
		poolDump("small", 2),
		poolDump("large", 300),
		"dump cut\r\nthread 1 blocked café\r\nwaits pool\r\n",
		"junk\n",
		"# " + long + "\n",
		"dump\nthread 1 idle\nat " + long + "\nend\n",
		"half a line",
		long,
	}
	for seed := range int64(30) {
		random := rand.New(rand.NewSource(seed))
		var text []byte
		for size := (1+random.Intn(3))<<16 + random.Intn(3) - 1; len(text) < size; {
			part := parts[random.Intn(len(parts))]
			text = append(text, strings.Repeat(part, 1+random.Intn(1+20_000/len(part)))...)
			if seed%2 == 0 {
				text = text[:min(len(text), size)] // It stops within a byte of a piece's end.
			}
		}

		whole, split := open(t, Options{MaxMemory: leastMemory(text)}), open(t, Options{})
		got, err := whole.Push(text)
		want, _ := inPieces(split, text)
		if err != nil || len(got)+len(want) > 0 && !reflect.DeepEqual(got, want) {
			t.Errorf("seed %d: %d events, and %d in pieces: %v", seed, len(got), len(want), err)
		}
	}
}

func TestALongLineThatIsNotKeptNeedsNoMemoryInOneCall(t *testing.T) {
	dump := poolDump("", 300)
	for line, count := range map[string]int{"#": 2, "at \x00": 3} {
		text := dump + line + strings.Repeat("x", 2<<20) + "\n" + dump
		events, err := open(t, Options{MaxMemory: 1 << 20}).Push([]byte(text))
		expectEqual(t, err, nil)
		expectEqual(t, len(events), count)
	}
}

func TestADumpThatIsTooLargeFailsTheWholeCall(t *testing.T) {
	reader := open(t, Options{MaxMemory: 1 << 20})
	large := "dump\nthread 1 running\n" + strings.Repeat("at recurse\n", 200_000) + "end\n"
	events, err := reader.Push([]byte(poolDump("", 300) + large + poolDump("", 300)))
	expectEqual(t, err, ErrOutOfMemory)
	expectEqual(t, len(events), 0)
	_, err = reader.Push(nil)
	expectEqual(t, err, ErrClosed)
}

package threaddump

import (
	"fmt"
	"math/rand"
	"reflect"
	"sort"
	"strings"
	"sync"
	"testing"
)

// inPieces pushes the text 64 KiB at a time.
func inPieces(reader *Reader, text []byte) (all []Event, err error) {
	for start := 0; start < len(text); start += 64 << 10 {
		events, err := reader.Push(text[start:min(start+64<<10, len(text))])
		if err != nil {
			return nil, err
		}
		all = append(all, events...)
	}
	return all, nil
}

// poolDump has this many threads that wait for a pool, and its owner.
func poolDump(label string, waiters int) string {
	var text strings.Builder
	text.WriteString(strings.TrimSpace("dump "+label) + "\n")
	for n := range waiters {
		fmt.Fprintf(&text, "thread %d blocked http-%d\nwaits pool\n", n, n)
		text.WriteString("at Pool.borrow(Pool.java:40)\nat Handler.get(H.java:3)\n")
	}
	return text.String() + "thread 999 running evictor\nholds pool\nat spin\nend\n"
}

func TestAStoredUploadIsReadInOneCall(t *testing.T) {
	text := []byte(strings.Repeat(poolDump("", 300), 1000))
	got, err := open(t, Options{MaxMemory: 1 << 20}).Push(text)
	if err != nil || len(got) != 1000 {
		t.Fatal(len(got), err)
	}
	want, err := inPieces(open(t, Options{MaxMemory: 1 << 20}), text)
	if err != nil || !reflect.DeepEqual(got, want) {
		t.Error("pieces give other events", err)
	}
}

// leastMemory returns the lowest limit at which pieces of 64 KiB are read.
func leastMemory(text []byte) uint {
	return 1 + uint(sort.Search(1<<24, func(below int) bool {
		reader, err := NewReader(Options{MaxMemory: uint(below) + 1})
		if err != nil {
			return false
		}
		defer reader.Close()
		_, err = inPieces(reader, text)
		return err == nil
	}))
}

func TestOneCallNeedsNoMoreMemoryThanPieces(t *testing.T) {
	long := strings.Repeat("x", 150_000)
	parts := []string{
		poolDump("small", 2),
		poolDump("large", 300),
		"dump cut\r\nthread 1 blocked café\r\nwaits pool\r\n",
		"junk\n",
		"# " + long + "\n",
		"dump\nthread 1 idle\nat " + long + "\nend\n",
		"half a line",
		long,
	}
	for seed := range int64(30) {
		random := rand.New(rand.NewSource(seed))
		var text []byte
		for size := (1+random.Intn(3))<<16 + random.Intn(3) - 1; len(text) < size; {
			part := parts[random.Intn(len(parts))]
			text = append(text, strings.Repeat(part, 1+random.Intn(1+20_000/len(part)))...)
			if seed%2 == 0 {
				text = text[:min(len(text), size)] // It stops within a byte of a piece's end.
			}
		}

		whole, split := open(t, Options{MaxMemory: leastMemory(text)}), open(t, Options{})
		got, err := whole.Push(text)
		want, _ := inPieces(split, text)
		if err != nil || len(got)+len(want) > 0 && !reflect.DeepEqual(got, want) {
			t.Errorf("seed %d: %d events, and %d in pieces: %v", seed, len(got), len(want), err)
		}
	}
}

func TestALongLineThatIsNotKeptNeedsNoMemoryInOneCall(t *testing.T) {
	dump := poolDump("", 300)
	for line, count := range map[string]int{"#": 2, "at \x00": 3} {
		text := dump + line + strings.Repeat("x", 2<<20) + "\n" + dump
		events, err := open(t, Options{MaxMemory: 1 << 20}).Push([]byte(text))
		expectEqual(t, err, nil)
		expectEqual(t, len(events), count)
	}
}

func TestADumpThatIsTooLargeFailsTheWholeCall(t *testing.T) {
	reader := open(t, Options{MaxMemory: 1 << 20})
	large := "dump\nthread 1 running\n" + strings.Repeat("at recurse\n", 200_000) + "end\n"
	events, err := reader.Push([]byte(poolDump("", 300) + large + poolDump("", 300)))
	expectEqual(t, err, ErrOutOfMemory)
	expectEqual(t, len(events), 0)
	_, err = reader.Push(nil)
	expectEqual(t, err, ErrClosed)
}

func TestNoOtherCallersTextGetsIntoALargeCall(t *testing.T) {
	shared := open(t, Options{})
	var group sync.WaitGroup
	for caller := range 4 {
		group.Add(1)
		go func() {
			defer group.Done()
			label := fmt.Sprint(caller)
			for range 3 {
				events, err := shared.Push([]byte(strings.Repeat(poolDump(label, 300), 12)))
				expectEqual(t, err, nil)
				expectEqual(t, len(events), 12)
				for n, event := range events {
					report := event.Report
					if report == nil || report.Label != label || len(report.Threads) != 301 ||
						report.Blockers[0].Dumps%12 != (n+1)%12 {
						t.Errorf("caller %s's event %d isn't its own", label, n)
					}
				}
			}
		}()
	}
	group.Wait()
}

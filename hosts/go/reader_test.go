package threaddump

import (
	"errors"
	"fmt"
	"strings"
	"sync"
	"testing"
)

func TestAnyByteInAnyPlaceLeavesTheReaderWorking(t *testing.T) {
	const sample = "dump a\nthread 1 blocked ui\nmain\nat f\nholds a\nwaits a\nend\n"
	reader := open(t, Options{})
	for at := range len(sample) {
		for b := range 256 {
			damaged := []byte(sample)
			damaged[at] = byte(b)
			_, pushErr := reader.Push(damaged)
			_, endErr := reader.EndUpload()
			if err := errors.Join(pushErr, endErr); err != nil {
				t.Fatalf("%q: %v", damaged, err)
			}
		}
	}
	expectEqual(t, upload(t, reader, sample)[0].Report.Deadlocks, [][]int{{0}})
}

func TestClosedReader(t *testing.T) {
	reader := open(t, Options{})
	reader.Close()
	_, err := reader.Push([]byte("dump\n"))
	expectEqual(t, err, ErrClosed)
	_, err = reader.EndUpload()
	expectEqual(t, err, ErrClosed)
}

func TestConcurrentCallers(t *testing.T) {
	shared := open(t, Options{})
	var group sync.WaitGroup
	for caller := range 8 {
		own := open(t, Options{})
		group.Add(1)
		go func() {
			defer group.Done()
			for round := range 200 {
				if caller == 0 && round == 150 {
					shared.Close()
				}
				label := fmt.Sprint(caller, "-", round)
				dump := "dump " + label + "\nthread 1 idle\nend\n"
				expectEqual(t, upload(t, own, dump)[0].Report.Label, label)

				events, err := shared.Push([]byte(dump))
				if !errors.Is(err, ErrClosed) {
					expectEqual(t, err, nil)
					expectEqual(t, len(events), 1)
					expectEqual(t, events[0].Report.Label, label)
				}
			}
		}()
	}
	group.Wait()
}

func TestNoOtherCallersTextGetsIntoALargeCall(t *testing.T) {
	shared := open(t, Options{})
	var group sync.WaitGroup
	for caller := range 4 {
		group.Add(1)
		go func() {
			defer group.Done()
			label := fmt.Sprint(caller)
			for range 3 {
				events, err := shared.Push([]byte(strings.Repeat(poolDump(label, 300), 12)))
				expectEqual(t, err, nil)
				expectEqual(t, len(events), 12)
				for n, event := range events {
					report := event.Report
					if report == nil || report.Label != label || len(report.Threads) != 301 ||
						report.Blockers[0].Dumps%12 != (n+1)%12 {
						t.Errorf("caller %s's event %d isn't its own", label, n)
					}
				}
			}
		}()
	}
	group.Wait()
}

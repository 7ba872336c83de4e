//go:build unix && !race

package main

import (
	"strings"
	"syscall"
	"testing"
	"time"
)

// Reading long texts and many threads together should take about as long as
// reading them apart. Otherwise a small upload could hang the service.
func TestTimeIsInProportionToTheUpload(t *testing.T) {
	const long, many = 2 << 20, 30_000
	forEachShape(t, func(t *testing.T, upload shape) {
		timeFor := func(textSize, crowdSize int) time.Duration {
			text := upload(textSize, crowdSize)
			start := processorTime(t)
			if _, log, err := runTriage(true, strings.NewReader(text)); log != "" || err != nil {
				t.Fatal(log, err)
			}
			return processorTime(t) - start
		}
		apart, together := timeFor(long, 1)+timeFor(1, many), timeFor(long, many)
		if together > 3*apart {
			t.Errorf("took %v together, and %v apart", together, apart)
		}
	})
}

// Unlike the clock, this doesn't count the time that other programs take.
func processorTime(t *testing.T) time.Duration {
	var usage syscall.Rusage
	if err := syscall.Getrusage(syscall.RUSAGE_SELF, &usage); err != nil {
		t.Fatal(err)
	}
	return time.Duration(usage.Utime.Nano() + usage.Stime.Nano())
}

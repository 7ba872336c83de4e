package threaddump

import (
	"fmt"
	"reflect"
	"strings"
	"testing"
)

// inPieces pushes the text 64 KiB at a time.
func inPieces(reader *Reader, text []byte) (all []Event, err error) {
	for start := 0; start < len(text); start += 64 << 10 {
		events, err := reader.Push(text[start:min(start+64<<10, len(text))])
		if err != nil {
			return nil, err
		}
		all = append(all, events...)
	}
	return all, nil
}

// poolDump has this many threads that wait for a pool, and its owner.
func poolDump(label string, waiters int) string {
	var text strings.Builder
	text.WriteString(strings.TrimSpace("dump "+label) + "\n")
	for n := range waiters {
		fmt.Fprintf(&text, "thread %d blocked http-%d\nwaits pool\n", n, n)
		text.WriteString("at Pool.borrow(Pool.java:40)\nat Handler.get(H.java:3)\n")
	}
	return text.String() + "thread 999 running evictor\nholds pool\nat spin\nend\n"
}

func TestAStoredUploadIsReadInOneCall(t *testing.T) {
	text := []byte(strings.Repeat(poolDump("", 300), 1000))
	got, err := open(t, Options{MaxMemory: 1 << 20}).Push(text)
	if err != nil || len(got) != 1000 {
		t.Fatal(len(got), err)
	}
	want, err := inPieces(open(t, Options{MaxMemory: 1 << 20}), text)
	if err != nil || !reflect.DeepEqual(got, want) {
		t.Error("pieces give other events", err)
	}
}

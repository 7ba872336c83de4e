package threaddump

import (
	"fmt"
	"reflect"
	"strings"
	"testing"
)

func open(t *testing.T, options Options) *Reader {
	t.Helper()
	reader, err := NewReader(options)
	if err != nil {
		t.Fatal(err)
	}
	t.Cleanup(reader.Close)
	return reader
}

// upload pushes text a byte at a time. A semicolon stands for a line break.
func upload(t *testing.T, reader *Reader, text string) (all []Event) {
	t.Helper()
	collect := func(events []Event, err error) {
		if err != nil {
			t.Error(err)
		}
		all = append(all, events...)
	}
	collect(reader.Push(nil))
	for _, b := range []byte(strings.ReplaceAll(text, ";", "\n")) {
		collect(reader.Push([]byte{b}))
	}
	collect(reader.EndUpload())
	return all
}

func expectEqual[T any](t *testing.T, got, want T) {
	t.Helper()
	if !reflect.DeepEqual(got, want) {
		t.Errorf("got  %+v\nwant %+v", got, want)
	}
}

// poolDump has this many threads that wait for a pool, and its owner.
func poolDump(label string, waiters int) string {
	var text strings.Builder
	text.WriteString(strings.TrimSpace("dump "+label) + "\n")
	for n := range waiters {
		fmt.Fprintf(&text, "thread %d blocked http-%d\nwaits pool\n", n, n)
		text.WriteString("at Pool.borrow(Pool.java:40)\nat Handler.get(H.java:3)\n")
	}
	return text.String() + "thread 999 running evictor\nholds pool\nat spin\nend\n"
}

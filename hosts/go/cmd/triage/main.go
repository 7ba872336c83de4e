// Triage prints a report on each thread dump in the uploads of one process.
//
//	triage [-json] [FILE...]
//
// The files are read in order, and standard input is read if there are none.
// It exits with 1 if a line was bad or a file couldn't be read.
package main

import (
	"bufio"
	"encoding/json"
	"flag"
	"fmt"
	"io"
	"os"

	"threaddump"
)

func main() {
	asJSON := flag.Bool("json", false, "print each report as a line of JSON")
	flag.Parse()

	t := triage{out: bufio.NewWriter(os.Stdout), log: os.Stderr, asJSON: *asJSON}
	if err := t.run(flag.Args(), os.Stdin); err != nil {
		fmt.Fprintln(os.Stderr, "triage:", err)
		os.Exit(1)
	}
	if t.sawBadLine {
		os.Exit(1)
	}
}

type triage struct {
	out        *bufio.Writer
	log        io.Writer
	asJSON     bool
	sawBadLine bool
	previous   []blockerSummary // those of the last report, in any upload
}

func (t *triage) run(paths []string, stdin io.Reader) error {
	reader, err := threaddump.NewReader(threaddump.Options{})
	if err != nil {
		return err
	}
	defer reader.Close()

	if len(paths) == 0 {
		return t.upload(reader, "stdin", stdin)
	}
	for _, path := range paths {
		file, err := os.Open(path)
		if err != nil {
			return err
		}
		err = t.upload(reader, path, file)
		file.Close()
		if err != nil {
			return err
		}
	}
	return nil
}

// upload pushes all of source. If reading fails, what did arrive is still reported.
func (t *triage) upload(reader *threaddump.Reader, name string, source io.Reader) error {
	chunk := make([]byte, 64<<10)
	var readErr error
	for readErr == nil {
		var size int
		size, readErr = source.Read(chunk)
		events, err := reader.Push(chunk[:size])
		if err != nil {
			return err
		}
		if err := t.show(name, events); err != nil {
			return err
		}
	}

	events, err := reader.EndUpload()
	if err != nil {
		return err
	}
	if err := t.show(name, events); err != nil {
		return err
	}
	if readErr == io.EOF {
		return nil
	}
	return readErr
}

func (t *triage) show(name string, events []threaddump.Event) error {
	for _, event := range events {
		switch {
		case event.BadLine != nil:
			t.sawBadLine = true
			fmt.Fprintf(t.log, "%s:%d: %s\n", name, event.BadLine.Number, event.BadLine.Message)
		case t.asJSON:
			if err := json.NewEncoder(t.out).Encode(event.Report); err != nil {
				return err
			}
		default:
			p := newPrinter(t.out, event.Report, t.previous)
			p.print()
			t.previous = p.summaries
		}
		if err := t.out.Flush(); err != nil {
			return err
		}
	}
	return nil
}

package main

import (
	"fmt"
	"io"
	"slices"
	"strings"
	"unicode"

	"threaddump"
)

// A printer writes one report for people to read.
type printer struct {
	out io.Writer
	*threaddump.Report
}

func (p printer) print() {
	ending := ""
	if p.IsCutShort {
		ending = ", cut short"
	}
	p.line("%s: %s%s", strings.TrimSpace("dump "+p.Label), count(len(p.Threads)), ending)

	for _, cycle := range p.Deadlocks {
		p.line("  deadlock")
		p.printWaits(cycle)
	}
	p.printMain()
	for _, blocker := range p.Blockers {
		p.line("  %s held up by %s", count(len(blocker.HeldUp)), p.describe(blocker))
	}
	for _, stuck := range p.Stuck {
		p.line("  stuck for %d dumps: %s", stuck.Dumps, p.name(stuck.Thread))
	}
	p.printGroups()
	p.line("")
}

func (p printer) printMain() {
	if p.Main == nil {
		return
	}
	if p.Main.Blocker != nil {
		p.line("  main thread held up by %s", p.describe(p.Blockers[*p.Main.Blocker]))
		p.printWaits(p.Main.Chain)
	}
	if len(p.Main.WaitingBehind) > 0 {
		p.line("  waiting behind the main thread: %s", p.names(p.Main.WaitingBehind))
	}
}

func (p printer) printWaits(chain []int) {
	for _, thread := range chain {
		if lock := p.Threads[thread].WaitsFor; lock != "" {
			p.line("    %s waits for %s", p.name(thread), lock)
		}
	}
}

// printGroups prints each stack once, with the commonest first.
func (p printer) printGroups() {
	groups := slices.Clone(p.Groups)
	slices.SortStableFunc(groups, func(a, b threaddump.Group) int {
		return len(b.Threads) - len(a.Threads)
	})
	for _, group := range groups {
		p.line("  stack of %s: %s", count(len(group.Threads)), p.names(group.Threads))
		for _, frame := range group.Stack.Frames {
			p.line("    at %s", frame)
		}
		if group.Stack.IsCutOff {
			p.line("    (cut off)")
		}
	}
}

func (p printer) describe(blocker threaddump.Blocker) string {
	switch blocker.Cause {
	case threaddump.CauseDeadlock:
		return "the deadlock of " + p.names(blocker.Threads)
	case threaddump.CauseUnknownOwner:
		return "the unknown owner of " + blocker.Lock
	case threaddump.CauseSeveralOwners:
		return "the holders of " + blocker.Lock + ": " + p.names(blocker.Threads)
	case threaddump.CauseCutOffThread:
		return p.names(blocker.Threads) + ", which is cut off"
	default:
		return p.names(blocker.Threads)
	}
}

func (p printer) name(thread int) string {
	return strings.TrimSpace(shorten(p.Threads[thread].Name) + " #" + shorten(p.Threads[thread].ID))
}

// A thread is named once for each lock that it shares, so a very long name or
// id would make the output far larger than the upload.
func shorten(text string) string {
	const shown = 200 // characters
	if start := fmt.Sprintf("%.*s", shown, text); len(start) < len(text) {
		return start + "…"
	}
	return text
}

// names lists the first few threads, and counts the others.
func (p printer) names(threads []int) string {
	const shown = 4
	var names []string
	for _, thread := range threads[:min(len(threads), shown)] {
		names = append(names, p.name(thread))
	}
	if len(threads) > shown {
		return fmt.Sprintf("%s and %d more", strings.Join(names, ", "), len(threads)-shown)
	}
	return strings.Join(names, ", ")
}

// line replaces control characters, so that an upload can't send commands to the terminal.
func (p printer) line(format string, args ...any) {
	fmt.Fprintln(p.out, strings.Map(func(r rune) rune {
		if unicode.IsControl(r) && r != '\t' {
			return unicode.ReplacementChar
		}
		return r
	}, fmt.Sprintf(format, args...)))
}

func count(threads int) string {
	if threads == 1 {
		return "1 thread"
	}
	return fmt.Sprintf("%d threads", threads)
}

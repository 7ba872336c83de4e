package main

import (
	"fmt"
	"io"
	"slices"
	"strings"
	"unicode"

	"threaddump"
)

// A printer writes one report for people to read.
type printer struct {
	out io.Writer
	*threaddump.Report
	stuckFor  []int            // the count of dumps for each thread, or 0 if it isn't stuck
	summaries []blockerSummary // one for each blocker
	previous  []blockerSummary // the previous report's summaries
}

// A blockerSummary has all that the next report's text needs of a blocker, so
// that the whole of a large report isn't kept for it.
type blockerSummary struct {
	description string
	heldUp      int
}

func newPrinter(out io.Writer, report *threaddump.Report, previous []blockerSummary) printer {
	p := printer{out: out, Report: report, previous: previous}
	p.stuckFor = make([]int, len(report.Threads))
	for _, stuck := range report.Stuck {
		p.stuckFor[stuck.Thread] = stuck.Dumps
	}
	p.summaries = make([]blockerSummary, len(report.Blockers))
	for at, blocker := range report.Blockers {
		p.summaries[at] = blockerSummary{p.describe(blocker), len(blocker.HeldUp)}
	}
	return p
}

func (p printer) print() {
	ending := ""
	if p.IsCutShort {
		ending = ", cut short"
	}
	p.line("%s: %s%s", strings.TrimSpace("dump "+p.Label), count(len(p.Threads)), ending)

	for _, cycle := range p.Deadlocks {
		p.line("  deadlock")
		p.printWaits(cycle)
	}
	p.printMain()
	p.printBlockers()
	for _, cleared := range p.Cleared {
		p.line("  cleared: %s", p.previous[cleared].description)
	}
	p.printStuck()
	p.printGroups()
	p.line("")
}

func (p printer) printMain() {
	if p.Main == nil {
		return
	}
	if p.Main.Blocker != nil {
		blocker := p.Blockers[*p.Main.Blocker]
		p.line("  main thread held up by %s%s", p.describe(blocker), likelyOwner(blocker))
		p.printWaits(p.Main.Chain)
	} else {
		p.printMainWithoutWait()
	}
	if len(p.Main.WaitingBehind) > 0 {
		p.line("  waiting behind the main thread: %s", p.names(p.Main.WaitingBehind))
	}
}

// printMainWithoutWait says if the main thread hangs on something other than a lock.
func (p printer) printMainWithoutWait() {
	main := p.Main.Thread
	thread := p.Threads[main]
	if p.stuckFor[main] > 0 {
		p.line("  main thread stuck for %d dumps%s: %s", p.stuckFor[main], p.place(thread.Group), p.name(main))
	} else if thread.State == threaddump.Blocked {
		p.line("  main thread blocked%s: %s", p.place(thread.Group), p.name(main))
	}
}

func (p printer) printWaits(chain []int) {
	for _, thread := range chain {
		if lock := p.Threads[thread].WaitsFor; lock != "" {
			p.line("    %s waits for %s", p.name(thread), lock)
		}
	}
}

func (p printer) printBlockers() {
	for at, blocker := range p.Blockers {
		stuck := 0
		for _, thread := range blocker.HeldUp {
			if p.stuckFor[thread] > 0 {
				stuck++
			}
		}
		p.line("  %s held up by %s%s (%s; %d of them stuck)",
			count(len(blocker.HeldUp)), p.summaries[at].description, likelyOwner(blocker), p.trend(blocker), stuck)

		if blocker.Cause == threaddump.CauseThread || blocker.Cause == threaddump.CauseCutOffThread {
			steady := 0
			if blocker.SteadyFrames != nil {
				steady = *blocker.SteadyFrames
			}
			p.printStack(p.Groups[p.Threads[blocker.Threads[0]].Group].Stack, steady)
		}
	}
}

func (p printer) trend(blocker threaddump.Blocker) string {
	if blocker.Continues == nil {
		return string(blocker.Trend)
	}
	before := p.previous[*blocker.Continues].heldUp
	return fmt.Sprintf("%s for %d dumps; held up %d before", blocker.Trend, blocker.Dumps, before)
}

// printStuck prints a line for each stack. It leaves out the threads that wait
// for a lock, which their blocker's line has counted.
func (p printer) printStuck() {
	var groups []int
	threads, dumps := map[int][]int{}, map[int]int{}
	for thread, stuckFor := range p.stuckFor {
		if stuckFor == 0 || p.Threads[thread].WaitsFor != "" {
			continue
		}
		group := p.Threads[thread].Group
		if threads[group] == nil {
			groups = append(groups, group)
			dumps[group] = stuckFor
		}
		threads[group] = append(threads[group], thread)
		dumps[group] = min(dumps[group], stuckFor)
	}

	for _, group := range groups {
		p.line("  %s stuck for %d dumps%s: %s",
			count(len(threads[group])), dumps[group], p.place(group), p.names(threads[group]))
	}
}

// place gives the group's innermost frame, if it has any.
func (p printer) place(group int) string {
	if frames := p.Groups[group].Stack.Frames; len(frames) > 0 {
		return " at " + frames[0]
	}
	return ""
}

// printGroups prints each stack once, with the commonest first.
func (p printer) printGroups() {
	groups := slices.Clone(p.Groups)
	slices.SortStableFunc(groups, func(a, b threaddump.Group) int {
		return len(b.Threads) - len(a.Threads)
	})
	for _, group := range groups {
		p.line("  stack of %s: %s", count(len(group.Threads)), p.names(group.Threads))
		p.printStack(group.Stack, 0)
	}
}

// printStack marks this many of the outermost frames as steady.
func (p printer) printStack(stack threaddump.Stack, steady int) {
	for depth, frame := range stack.Frames {
		if depth < len(stack.Frames)-steady {
			p.line("    at %s", frame)
		} else {
			p.line("    steady at %s", frame)
		}
	}
	if stack.IsCutOff {
		p.line("    (cut off)")
	}
}

func (p printer) describe(blocker threaddump.Blocker) string {
	switch blocker.Cause {
	case threaddump.CauseDeadlock:
		return "the deadlock of " + p.names(blocker.Threads)
	case threaddump.CauseUnknownOwner:
		return "the unknown owner of " + blocker.Lock
	case threaddump.CauseSeveralOwners:
		return "the holders of " + blocker.Lock + ": " + p.names(blocker.Threads)
	case threaddump.CauseCutOffThread:
		return p.names(blocker.Threads) + ", which is cut off"
	default:
		return p.names(blocker.Threads)
	}
}

// likelyOwner isn't part of a blocker's description, which is printed again when
// it clears. By then the count of dumps would be wrong.
func likelyOwner(blocker threaddump.Blocker) string {
	owner := blocker.LikelyOwner
	if owner == nil {
		return ""
	}
	ago := "1 dump"
	if owner.DumpsAgo != 1 {
		ago = fmt.Sprintf("%d dumps", owner.DumpsAgo)
	}
	// The library has already shortened the name and the id.
	return fmt.Sprintf(", likely %s, seen %s ago", nameWithID(owner.Name, owner.ID), ago)
}

func (p printer) name(thread int) string {
	return nameWithID(shorten(p.Threads[thread].Name), shorten(p.Threads[thread].ID))
}

func nameWithID(name, id string) string {
	return strings.TrimSpace(name + " #" + id)
}

// A thread is named once for each lock that it shares, so a very long name or
// id would make the output far larger than the upload. The library shortens only
// a likely owner's, in core/likely_owners.stet. The limit here is meant to be the
// same, so that a thread reads alike both ways, which
// TestALikelyOwnerIsNamedAsAnyOtherThreadIs checks.
func shorten(text string) string {
	const shown = 200 // characters
	if start := fmt.Sprintf("%.*s", shown, text); len(start) < len(text) {
		return start + "…"
	}
	return text
}

// names lists the first few threads, and counts the others.
func (p printer) names(threads []int) string {
	const shown = 4
	var names []string
	for _, thread := range threads[:min(len(threads), shown)] {
		names = append(names, p.name(thread))
	}
	if len(threads) > shown {
		return fmt.Sprintf("%s and %d more", strings.Join(names, ", "), len(threads)-shown)
	}
	return strings.Join(names, ", ")
}

// line replaces control characters, so that an upload can't send commands to the terminal.
func (p printer) line(format string, args ...any) {
	fmt.Fprintln(p.out, strings.Map(func(r rune) rune {
		if unicode.IsControl(r) && r != '\t' {
			return unicode.ReplacementChar
		}
		return r
	}, fmt.Sprintf(format, args...)))
}

func count(threads int) string {
	if threads == 1 {
		return "1 thread"
	}
	return fmt.Sprintf("%d threads", threads)
}

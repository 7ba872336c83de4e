# threaddump

This library helps a triage team find out why an app froze. It reads the thread dumps that the app uploads, folds identical stacks together, and follows lock waits to the few threads that are holding up the rest. It reports deadlocks, what the main thread is waiting behind and which threads appear stuck, even when a dump is cut short. It is written in Stet, and a Go service calls it through cgo.

## Find a deadlock from Go

You need Stet, Go 1.22 or later, and a C compiler. From the top of this project, build the library, and make a Go module that uses it:

```sh
stet release hosts/bridge.stet --lib c --name threaddump -o hosts/go/lib
mkdir -p tmp/demo
cd tmp/demo
go mod init demo
go mod edit -require threaddump@v0.0.0 -replace threaddump=../../hosts/go
```

Save this program there as main.go. It pushes one dump in two chunks, as they might come from the network. The dump has two threads, and each waits for the lock that the other holds.

```go
package main

import (
	"fmt"
	"log"

	"threaddump"
)

func main() {
	reader, err := threaddump.NewReader(threaddump.Options{MaxMemory: 1 << 30})
	if err != nil {
		log.Fatal(err)
	}
	defer reader.Close()

	show(reader.Push([]byte("dump\nthread 1 blocked ui\nholds a\nwaits b\nthread 2 blo")))
	show(reader.Push([]byte("cked sync\nholds b\nwaits a\n")))
	show(reader.EndUpload()) // This reports a last dump that has no end.
}

func show(events []threaddump.Event, err error) {
	if err != nil {
		log.Fatal(err)
	}
	for _, event := range events {
		if event.BadLine != nil {
			fmt.Println("line", event.BadLine.Number, event.BadLine.Message)
			continue
		}
		for _, cycle := range event.Report.Deadlocks {
			for _, index := range cycle {
				thread := event.Report.Threads[index]
				fmt.Println(thread.Name, "is deadlocked on", thread.WaitsFor)
			}
		}
	}
}
```

Then `go run .` prints:

```text
ui is deadlocked on b
sync is deadlocked on a
```

## Read a file of dumps

The project also has a small command, `triage`, which prints reports for people to read. [examples/freeze.txt](examples/freeze.txt) has two dumps of an app that freezes, and the second is cut short. Once the library is built, run this from the top of the project:

```sh
go run -C hosts/go ./cmd/triage ../../examples/freeze.txt
```

The report on the second dump begins:

```text
dump 09:44:05: 4 threads, cut short
  deadlock
    sync #7 waits for db
    backup #8 waits for cache
  main thread held up by the deadlock of sync #7, backup #8
    ui #1 waits for cache
    sync #7 waits for db
    backup #8 waits for cache
  3 threads held up by the deadlock of sync #7, backup #8 (unsure; 2 of them stuck)
  1 thread held up by the unknown owner of socket (unsure; 0 of them stuck)
```

## What's proved, and what's only tested

Stet's compiler proves these things of the library, for uploads of any size:

- A report has the threads that the text gives, however that text was split into chunks.
- A deadlock is reported only when every wait in its cycle is in the same dump, and none is missed if each of its locks has one holder.
- Group sizes add up exactly to the number of threads that were read.
- A lock that no thread holds has an unknown owner, and nobody is blamed for a lock that they don't hold.
- The stuck threads, the main thread's chain, and all that a report says about earlier ones follow the rules below.
- Given enough memory, reading always finishes and never panics, short of 2^63 lines or dumps.

These things are only tested:

- The JSON and the Go code carry events to a caller intact. The tests cover concurrent callers, the memory limit and how `Push` splits a large chunk.
- `triage` prints what is described here.
- Time and output stay in proportion to an upload, and memory doesn't grow with the number of dumps.
- A blocker, which is what a chain of waits ends at, never has two earlier ones that it could continue.
- Groups, and blockers that hold up equally many, come in the right order. The order of deadlocks, and which thread of a cycle comes first, are checked only by examples.

The proofs can't know about text that was lost before it reached the library. [The last section](#the-proofs-in-detail) says exactly what they cover, and where they stop. To check it all, run `stet prove --thorough` and `stet test --thorough --scripts`.

The rest of this page gives the finer rules.

## Using a Reader

Use one Reader for each frozen process, and give it the uploads oldest first. A chunk may stop at any byte, and may be a whole stored upload: one call needs no more of `MaxMemory` than the same text does in pieces of 64 KiB, and no other caller's text gets into the middle of it. The events that it returns are in Go's heap, which `MaxMemory` doesn't limit. Call `EndUpload` after each upload, so that half a line can't run into the next one.

A Reader keeps the current dump and the previous one, with each distinct stack folded, and the previous report's blockers, with their likely owners' whole ids. Three dumps of 300,000 threads with 20 frames each, 1 GB in all, took `triage` 8 s and 0.7 GB when they had 100 distinct stacks, and 32 s and 5.4 GB when no two stacks were alike. The layout has no size limits, so set `MaxMemory` if uploads come from strangers.

## The layout

[examples/freeze.txt](examples/freeze.txt) is a sample. The text is UTF-8, with LF or CR LF line breaks. Indentation, blank lines and lines that begin with `#` are ignored.

| Line | Meaning |
|-|-|
| `dump LABEL` | Begins a dump. The label is optional, and is any text, such as a time. |
| `thread ID STATE NAME` | Begins a thread. The id is one word, and is unique in its dump. The name is optional, and is any text. |
| `main` | This is the main thread. A dump has one at most. |
| `at FRAME` | One frame of the thread's stack, with the innermost first. It is any text. |
| `holds LOCK` | The thread holds this lock, whose name is one word. |
| `waits LOCK` | The thread is waiting to take this lock. It waits for one at most. |
| `end` | Ends the dump. |

**An app must replace NULs and line breaks** in a label, a name or a frame, as with spaces, since the layout has no way to write them. What follows a line break is read as a line of its own, and could end the dump.

A state is `running`, `blocked` (on a lock, a disk or the network) or `idle` (asleep, or waiting for work). A thread's `main`, `at`, `holds` and `waits` lines may come in any order. Keep ids and lock names the same from one dump to the next. A thread that waits on a condition has let go of that lock, so write neither `holds` nor `waits` for it.

**A dump is cut short** if the upload ends, another dump begins or a bad line comes before its `end`. It is still reported. A last line with no line break is dropped, unless it is `end`. The last thread is counted, and the locks on its whole lines are used, but its stack is marked as cut off. So it has a group of its own, and isn't called stuck.

**A bad line** is reported with its number. The lines after it are skipped until the next `dump`. Any line with a NUL byte is bad, even a comment, since a crash may leave a run of them where text was.

**Two lines clash** if the second repeats an id or `main` in one dump, or `waits` in one thread. The second is a bad line, and text may have been lost anywhere between them. So the dump is cut short just before the thread that has the first, and a report can't join two dumps or two threads there.

## What a report has

[hosts/go/report.go](hosts/go/report.go) has the types. A thread is given by its index in `Threads`, unless it is a likely owner.

| Field | What it has |
|-|-|
| `Groups` | Each distinct stack, with its threads. |
| `Waits` | Each waiting thread, its lock and the lock's owner, which is `known`, `unknown` or `several`. |
| `Deadlocks` | Each cycle of waits, through locks that have one owner. A thread that waits for its own lock is a cycle. |
| `Blockers` | What the chains of waits end at, with the threads that each holds up, and the worst first. Each also has `Continues`, `Dumps`, `Trend`, `SteadyFrames` and `LikelyOwner`, as below. |
| `Cleared` | The previous report's blockers that have cleared, by their rising indexes in its `Blockers`. |
| `Main` | The chain that the main thread waits behind, and the threads that wait behind it. |
| `Stuck` | The threads that are [unmoved](#following-blockers) since the previous dump. One that is idle or has no frames is left out, unless it waits for a lock or holds one that is waited for. |

## Following blockers

A thread is **unmoved** if it is whole in both this dump and the previous, with the same id, name, state, stack and locks, even if it is idle or has no frames.

A blocker **continues** one in the Reader's previous report, even across uploads, when both are:

- one unmoved thread, whichever of its locks are waited for;
- one thread, cut off or not, with the same id, which is the known owner of the same waited-for lock in both dumps;
- deadlocks of the same ids, each waiting for the same lock as before;
- the unknown owner of the same lock; or
- several holders of the same lock.

`Continues` is that one's index, and `Dumps` is how many reports in a row have had the blocker, counting this one. Its `Trend` is the first of these that fits:

| Trend | When |
|-|-|
| `frozen` | It continues, blames at least one thread, and all that it blames are stuck. |
| `busy` | It continues, and a thread that it blames is whole in both dumps and has changed its name, state, stack or locks. |
| `lasting` | It continues. |
| `handed_over` | It is one thread, and is the known owner of a waited-for lock that was waited for, with another known owner, in the previous report. |
| `new` | There is a previous dump, and neither it nor this one is cut short. |
| `unsure` | Otherwise. |

**Steady frames** show which call a spinning thread never leaves. For a blocker that is one thread, `SteadyFrames` is how many outermost frames its stacks have in common, over all its reports in a row, leaving out cut-off stacks. It may be 0, and is absent unless this stack and an earlier one are whole.

A blocker of the previous report has **cleared** when this dump isn't cut short, nothing continues it, and no thread that it held up still waits for the lock that it waited for then, going by id. But it doesn't clear if it blames at least one thread, and all that it blames are unmoved.

## Likely owners

In a dump that is cut short, a blocker that is the unknown owner of a lock has a `LikelyOwner`, even across uploads:

- If exactly one thread, cut off or not, held that lock in the Reader's previous report, it is that thread, seen 1 dump ago. Nobody need have been waiting for the lock then.
- If the blocker continues one that had a likely owner, it is the same thread, seen one more dump ago.
- Otherwise there is none.

But a thread that this dump shows whole, going by id, is never a likely owner in it. That blocker then has none, and so passes none on. A thread that is cut off or missing may still be named.

In JSON it is `"likely_owner":{"dumps_ago":1,"thread":1,"id":"3","name":"evictor"}`. The id and name are those in the report that saw it, and `thread` is its index in **that** report. One thread may be repeated for many locks and dumps, so after 200 characters of an id or a name, the rest is replaced by `…`.

## What triage prints

`triage [-json] [FILE...]` reads one process's uploads in order, or standard input. It exits with 1 after a bad line or a file that it can't read. With `-json`, it prints each report as a line of JSON. Without it, it shows just the first 200 characters of a thread's name or id.

In these three dumps, a thread spins with a lock, and the last dump is cut before that thread:

```sh
tr ';' '\n' <<EOF | go run -C hosts/go ./cmd/triage
dump 1;thread 1 blocked ui;main;waits pool;thread 3 running evictor;holds pool;at get:6;at run
thread 20 running;at poll;thread 21 blocked;waits socket;end
dump 2;thread 1 blocked ui;main;waits pool;thread 3 running evictor;holds pool;at get:7;at run
thread 20 running;at poll;end
dump 3;thread 1 blocked ui;main;waits pool
EOF
```

The second report has these lines:

```text
  1 thread held up by evictor #3 (busy for 2 dumps; held up 1 before; 1 of them stuck)
    at get:7
    steady at run
  cleared: the unknown owner of socket
  1 thread stuck for 2 dumps at poll: #20
```

A blocker's line has its [trend](#following-blockers), and one that is a thread has its stack below. Stuck threads that wait for a lock are only counted there. The others get a line for each stack, with the smallest of their counts of dumps.

In the third report, the blocker's line and the main thread's name the [likely owner](#likely-owners), which a `cleared` line never does:

```text
  main thread held up by the unknown owner of pool, likely evictor #3, seen 1 dump ago
```

A main thread that waits for no lock gets a line such as `main thread stuck for 2 dumps at read: ui #1` if it is stuck, or else `main thread blocked at read: ui #1` if its state is `blocked`. The line gives its innermost frame, if it has any.

## Limits

- **"Behind the main thread" means both directions:** the waits that hold it up, and the threads that queue up after it.
- **No chain goes through a lock with several holders,** since a dump doesn't say whether a waiter needs all of them to let go, or any one. So a real deadlock on a read lock shows only as a blocker, as when two readers both wait to write. And a cut dump may report a cycle through a lock whose second holder was cut off.
- **Stuck means unmoved in two dumps in a row.** The time between them plays no part, so the same dump pushed twice makes every working thread appear stuck.
- **A thread that is missing or cut off in one dump starts its counts again,** so one cut dump can hide how long a hang has lasted.
- **A hung thread that was cut off in the previous dump isn't unmoved,** so it may be called cleared.
- **The previous dump is the last one that was reported.** A dump whose `dump` line is damaged is skipped, so a thread that moved in it and came back appears stuck.
- **A clash drops the threads in doubt,** even if they were really from one dump and deadlocked.
- **`end` has no label or count, so lost text may go unnoticed.** If an app is killed in the middle of a line and then appends its next dump, and nothing clashes, the two are read as one and may show a false deadlock. An app that restarts should begin a new upload.
- **A trend compares just the last two dumps,** while `Dumps` counts the blocker's whole run. So one that is `frozen` for 3 dumps may have been `busy` in the second.
- **Several holders are `frozen` when those that remain are stuck,** even if another has just let go.
- **A blocker can end without clearing,** as when its lock changes hands, it is missing from a cut dump, or its threads are unmoved and nobody waits for them now. Later reports don't mention it, and it begins again if a waiter comes back.
- **A likely owner may have let go since.** If the dump that saw it was cut too, a second holder may have been cut off.

## The proofs in detail

The proofs cover the Stet library, from the bytes that it is given to the events that it returns, at any size.

**From text to threads**

- The dumps and bad lines that are reported, and each report's threads, depend on the text alone, however it was split into chunks.
- Each whole `dump` line gives exactly one report. Its threads come from the unbroken run of lines that follows, up to the first `end`, `dump` or bad line. It is marked as cut short exactly when that run doesn't stop at an `end`.
- A report has one thread for each `thread` line of that run, in order, with the id, state, name, frames and locks that were written. After a clash, it has just those before the thread with the first of the two lines. Only the last thread of a cut dump is marked as cut off, and no half line is used.
- A line is bad exactly when the layout says so, as when an id repeats. It is reported with its number and problem, unless lines are already being skipped.
- No report uses a line that has a NUL byte.

**What a report says about those threads**

- Group sizes add up exactly to the number of threads. Each thread is in one group, which has its stack. No group is empty, and no two have the same stack, though a cut-off stack counts as different from a whole one.
- Every wait is listed once. Its owner is unknown exactly when no thread holds the lock, and a known owner is the lock's only holder.
- Every wait in a reported deadlock is in that dump, for a lock that only the next thread holds. No such cycle is missed or listed twice.
- Each blocker has the right cause, threads and lock, and lists exactly the threads whose waits lead to it. Each waiting thread is under one blocker, and the one that holds up the most comes first.
- Every thread that a blocker blames (those in its `Threads`) holds a lock that one of its held-up threads waits for.
- The main thread's chain begins at it, each step is a real wait, and it neither repeats nor stops early. Its blocker is the one that holds it up, and the threads behind it are exactly those whose waits lead to it.
- The stuck threads are exactly those that [`Stuck`](#what-a-report-has) describes. Each count is the number of reports in a row, from this Reader, that show the thread unmoved.

**What a report says about earlier ones**

- A blocker continues an earlier one exactly when [the rules](#following-blockers) say so. Its count of dumps is then one more than that one's, and is otherwise 1.
- Each blocker's trend and steady frames, and the list of those that cleared, are exactly as described above.
- A blocker is never frozen if a thread that it blames has moved since the previous dump, and never cleared while a thread that it held up still waits for the same lock, or while it blames some threads and all of them are unmoved. A cut dump has no new or cleared blocker.
- A blocker has a likely owner exactly when [the rules](#likely-owners) give it one. It has that thread's index, its id and name up to 200 characters, and the right count of dumps.
- A dump that isn't cut short never has a likely owner. A likely owner was the lock's only holder in the report that is said to have seen it, and is never a thread that its own dump shows whole.

It is also proved that reading always finishes and never panics, short of 2^63 lines or dumps.

**Where the proofs stop**

- They rest on Stet's standard library, and on the rules as they are written out in [core/meaning.stet](core/meaning.stet), [written.stet](core/written.stet), [transcript.stet](core/transcript.stet), [reported.stet](core/reported.stet), [stillness.stet](core/stillness.stet), [continuity.stet](core/continuity.stet) and beside the code. Tests check those against examples, and against slow models on generated uploads that may be cut short.
- They speak only of the threads that were read. In a cut dump, a lock's "only holder" may share it with a thread that was lost. That goes for known owners, deadlocks and likely owners alike.
- A dump is what the text says it is. If text is lost from the middle of an upload, and no bad line shows it, two dumps or two threads are read as one, and may show a deadlock that never existed. It is only tested that when one loss does cause a bad line, no report mixes two dumps or two threads. Even then, a loss that leaves just the `end` of `at Http.send` makes the dump look whole, so a blocker may wrongly clear.
- They say nothing of how much time or memory a call takes. Tests check that time and output stay in proportion to uploads of many shapes, and that memory doesn't grow with the number of dumps. If a call needs more than `MaxMemory`, Go gets an error, that call's reports are lost and the Reader is closed.

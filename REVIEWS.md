# Reviews

## 2027-01-09, after likely owners (d711e6f)

**No bug was found.**

### What was tried
- 6,000 generated series of uploads (35,678 reports, 1,110 likely owners), against a separate model written from README.md. They had ties, shared locks, shuffled threads, frames such as `end`, CR LF, clashes and cuts at any byte. All of triage's JSON, bad line numbers and exit codes agreed, as did the trends and likely owners in its text.
- 17 shapes of upload at sizes of 50,000 and 200,000 threads or lines, such as long chains, equal blockers, near-identical stacks and many cut dumps after a large one. Time and output grew in proportion, and the slowest took 7 s.
- From Go: 5,800 memory limits from 1 byte up, 50,000 Readers at once, a million uploads, and 12,000 dumps of random sizes within 13 MiB. There was no crash or leak.
- Names of 199 to 202 characters, UTF-16, a missing file, a full disk, triage piped into itself, and README.md's build steps and Go example in a fresh clone.
- Each of README.md's limits. They behave as it says.

### For the owner to decide
These gaps could hurt a user. In the inputs, `;` is a line break, and A is `dump;thread 1 blocked ui;main;waits pool;thread 3 running evictor;holds pool;end;`.

1. **A likely owner is named against the cut dump's own evidence** (the open question in NOTES.md). After A, `dump;thread 3 blocked evictor;main;waits pool;thread 1 idle ui;` prints `likely evictor #3` right above `evictor #3 waits for pool`. It is also named if thread 3 is whole and idle without the lock, or has another name now. The ticket asks for this.
2. **Pushing a stored upload in one call needs far more memory than pushing it in pieces.** A Reader keeps just two dumps, but a call also holds all the reports that it returns. 1,000 dumps of 300 threads (28 MB) need a `MaxMemory` of 0.8 MB if pushed one by one, and about 290 MB in one `Push`. Below that, every report is lost, with an error. README.md now advises small chunks. Should `Push` split large ones itself?
3. **One rare loss of text gives a false report, although it causes a bad line.** Take `dump;thread 1 blocked ui;waits pool;at Http.send;thread 3 running evictor;holds pool;end;` twice, and lose `waits pool;at Http.s` from the second, which leaves `end`. That dump is reported as whole, with `cleared: evictor #3`, and the bad line follows. README.md said that nothing false is reported then. No streaming reader could tell, so this review corrects the sentence.
4. **The likely owner is lost after one dump that is cut too early.** A, `dump;` and `dump;thread 1 blocked ui;main;waits pool;` name nobody. That is the ticket's case 8, but a clash at a dump's first thread leaves just such an empty report.
5. **Some gaps that the owner has settled still give a wrong answer with little or no warning:**
   - `dump 1;thread 1 blocked;holds a;waits b;at Fodump 2;thread 2 blocked;holds b;waits a;end;` is two dumps that ran together. It shows a deadlock in a whole dump, and exits with 0. If the two begin with the same id instead, there is a bad line and neither has any thread reported, though the second is intact.
   - A cut dump can show a deadlock, or supply a likely owner, through a shared lock whose second holder was cut off.
   - A pushed twice, as when an upload is retried, makes `evictor #3` `frozen`.

## 2027-01-09, a second look, where the first didn't go (c9695d5)

**No bug was found.**

### What was tried
All of it ran against a release build, from Go or through triage.
- Text: every Unicode character but a space, a tab or LF in an id, a name, a frame and a lock, and 300,000 random texts with quotes, NULs and broken UTF-8. Valid text came back exactly, and a broken frame was a bad line. Keywords as names and frames, and terminal escapes, did no harm.
- A caller's buffers: nil, a field of a struct that has pointers, and read-only memory between unmapped pages that is wiped after each call.
- 16 Readers whose every `Push` ran on a new system thread, under the CPU profiler, while other Readers ran out of memory on those threads. The reports matched those of a single `Push`.
- 17 shapes aimed at hashing, sorting and escaping, such as 200,000 stacks with the same frames in other orders, or the same letters split in other places. Four times the input took at most about five times as long. A 2.2 GB frame and a 4 MB one pushed a byte at a time both arrived whole.
- Long runs: 400,000 dumps with cuts, clashes and junk fitted a `MaxMemory` of 100 KB. Over 300 dumps of 100,000 threads, the process leveled off at 180 MB. README.md's 1 GB examples took 5 s and 0.4 GB, and 44 s and 5.2 GB.
- triage with a link, a folder, an empty file, a live pipe, and one dump split over two files.

### For the owner to decide
Each of these follows the rules as written, but could mislead. In the inputs, `;` is a line break, U is `thread 1 blocked ui;main;waits a;` and E is `thread 3 running evictor;holds a;holds b;at spin;`.

1. **A hung thread is called `cleared` while it still holds up the main thread.** Take `dump;`, U, E and `end;`, and then the same with `waits b`. The second report prints `main thread held up by evictor #3`, calls that blocker `new`, and then prints `cleared: evictor #3` and `1 thread stuck for 2 dumps at spin: evictor #3`. Case 7 of the ticket on trends asks for this when the holder changes locks, but here it hasn't moved at all. It is also `cleared` if thread 1 just stops waiting, as after a timeout, so it never becomes `frozen` while its waiter comes and goes. Should the `cleared` line name the lock, or say that the thread is still stuck?
2. **triage's text doesn't say that the main thread is stuck, unless it waits for a lock.** Take two equal dumps with blocked threads 2 to 5, each named `w`, and then `thread 1 blocked ui;main;`, all `at read;at run;`. The only finding is `5 threads stuck for 2 dumps at read: w #2, w #3, w #4, w #5 and 1 more`. Neither `ui` nor `main` appears in the text, though a main thread that hangs on a disk is a common freeze. The JSON has it.
3. **One cut dump wipes out the record of a hang.** Take U and E in two whole dumps, then a dump cut after U, and then the whole one again. `evictor #3` is `frozen for 2 dumps`, then the likely owner, and then `unsure; 0 of them stuck`, with no thread called stuck. Nothing ever moved. NOTES.md says that the counts start again, but README.md's limits don't.
4. **Some damage that could be recognized gives no bad line, and triage exits with 0.**
   - A crash can leave a run of NULs in a file. In `dump 1;thread 1 blocked;holds a;waits b;at Fo␀␀␀␀␀␀o;thread 2 blocked;holds b;waits a;end;` they are read as part of a frame, so if they covered the start of another dump, the deadlock is false.
   - An upload whose line breaks are CR alone, with one last LF, is a cut dump of 0 threads that has all of the text as its label.
5. **A line break in a thread's name or a frame can end the dump,** since the layout has no way to write one. After a whole dump of U and E, take `dump;thread 2 running SQL begin;end;` followed by U, E and `end;`. It is reported as whole, with `cleared: evictor #3`, before the bad line. This is the first review's gap 3, but with no text lost. README.md calls a name or a frame "any text", and doesn't tell an app to replace line breaks.

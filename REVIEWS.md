# Reviews

## 2027-01-09, after likely owners (d711e6f)

**No bug was found.**

### What was tried
- 6,000 generated series of uploads (35,678 reports, 1,110 likely owners), against a separate model written from README.md. They had ties, shared locks, shuffled threads, frames such as `end`, CR LF, clashes and cuts at any byte. All of triage's JSON, bad line numbers and exit codes agreed, as did the trends and likely owners in its text.
- 17 shapes of upload at sizes of 50,000 and 200,000 threads or lines, such as long chains, equal blockers, near-identical stacks and many cut dumps after a large one. Time and output grew in proportion, and the slowest took 7 s.
- From Go: 5,800 memory limits from 1 byte up, 50,000 Readers at once, a million uploads, and 12,000 dumps of random sizes within 13 MiB. There was no crash or leak.
- Names of 199 to 202 characters, UTF-16, a missing file, a full disk, triage piped into itself, and README.md's build steps and Go example in a fresh clone.
- Each of README.md's limits. They behave as it says.

### For the owner to decide
These gaps could hurt a user. In the inputs, `;` is a line break, and A is `dump;thread 1 blocked ui;main;waits pool;thread 3 running evictor;holds pool;end;`.

1. **A likely owner is named against the cut dump's own evidence** (the open question in NOTES.md). After A, `dump;thread 3 blocked evictor;main;waits pool;thread 1 idle ui;` prints `likely evictor #3` right above `evictor #3 waits for pool`. It is also named if thread 3 is whole and idle without the lock, or has another name now. The ticket asks for this.
2. **Pushing a stored upload in one call needs far more memory than pushing it in pieces.** A Reader keeps just two dumps, but a call also holds all the reports that it returns. 1,000 dumps of 300 threads (28 MB) need a `MaxMemory` of 0.8 MB if pushed one by one, and about 290 MB in one `Push`. Below that, every report is lost, with an error. README.md now advises small chunks. Should `Push` split large ones itself?
3. **One rare loss of text gives a false report, although it causes a bad line.** Take `dump;thread 1 blocked ui;waits pool;at Http.send;thread 3 running evictor;holds pool;end;` twice, and lose `waits pool;at Http.s` from the second, which leaves `end`. That dump is reported as whole, with `cleared: evictor #3`, and the bad line follows. README.md said that nothing false is reported then. No streaming reader could tell, so this review corrects the sentence.
4. **The likely owner is lost after one dump that is cut too early.** A, `dump;` and `dump;thread 1 blocked ui;main;waits pool;` name nobody. That is the ticket's case 8, but a clash at a dump's first thread leaves just such an empty report.
5. **Some gaps that the owner has settled still give a wrong answer with little or no warning:**
   - `dump 1;thread 1 blocked;holds a;waits b;at Fodump 2;thread 2 blocked;holds b;waits a;end;` is two dumps that ran together. It shows a deadlock in a whole dump, and exits with 0. If the two begin with the same id instead, there is a bad line and neither has any thread reported, though the second is intact.
   - A cut dump can show a deadlock, or supply a likely owner, through a shared lock whose second holder was cut off.
   - A pushed twice, as when an upload is retried, makes `evictor #3` `frozen`.

# Notes

## Rules that must always hold
1. A deadlock is reported only when every wait in its cycle appears in the same dump, and no such cycle is missed if each of its locks has one holder.
2. Group sizes add up exactly to the threads read. Each thread is in one group, with all the others that have the same stack and no more.
3. A lock whose owner is missing is reported as unknown. Nobody is blamed for a lock that they don't hold.
4. A thread is called stuck only if it is unmoved since the previous dump that was reported, and a blocker is frozen only if all the threads that it blames are.
5. A dump that is cut short is still reported, says that it was cut, and has no new blocker.
6. A report's threads come from one dump alone. There is one for each `thread` line that was read, with all of its frames and locks, except for those that a clash puts in doubt. Half a line or half a stack is never taken for a whole one, and no line that has a NUL byte is used.
7. A blocker never clears in a dump that is cut short, or while a thread that it held up still waits for the same lock, or when it blames some threads and all of them are unmoved.
8. Only a dump that is cut short has a likely owner. It was the lock's only holder in the report that is said to have seen it, and is never a thread that the cut dump shows whole.
9. The reports don't depend on how the text was split into chunks.
10. No upload crashes or hangs the service, however damaged it is. Time and output stay in proportion to its size, and a Reader's memory doesn't grow with the number of dumps.

## Other rules
- Threads are grouped by their frames alone, compared byte for byte. Their states, names and locks play no part.
- Groups are in the order that they first appear. Blockers that hold up equally many are in the order of their first waiter.
- A thread's held locks are reported sorted, each once. Its locks have changed if it holds different ones, or waits for a different one.
- Invalid UTF-8 in a thread's name or a dump's label becomes U+FFFD. In an id, a lock or a frame, it makes the line bad.
- A byte order mark at the start of a line is ignored.
- Half a line that isn't inside a dump is reported as a bad line, since no report would show that it was dropped. Its problem is `unfinished`, even if it has a NUL byte.
- A whole line with a NUL byte has the problem `nul_byte`, whatever else is wrong with it. So it never clashes with another.
- triage's lines for stuck threads are in the order of each line's first thread, and give the stack's innermost frame.
- triage says `main thread blocked` of a main thread that is cut off too, though its `waits` line may have been lost.

# Notes

## Open questions
- **Which way is "behind the main thread"?** It could mean the waits that hold the main thread up, or the threads that queue up after it. A report gives both.
- **What if several threads hold one lock?** The spec speaks of one owner. A dump doesn't say whether a waiter needs all of the holders to let go, as with a read lock, or any one, as with a semaphore. So the owner is reported as `several`, and no chain or deadlock is followed through that lock. A real deadlock on a read lock shows only as a blocker, even when it's one on either reading, as when two readers both wait to write. Reporting those would need a deadlock to be a set of threads, and not always a cycle. And a cut dump may report a cycle through a lock whose second holder was cut off.
- **When does a thread "appear stuck"?** We say so once it is unchanged in two dumps in a row, unless it is just idle. The time between dumps plays no part, so the same dump pushed twice makes every busy thread appear stuck.
- **What is "the previous dump" after one was lost?** If a `dump` line is damaged, that whole dump is skipped as a bad line. The next is compared with the last one that was reported, so a thread that moved and came back in between appears stuck. Starting the counts again after every bad line would instead hide stuck threads whenever there is junk between dumps. A third way is to start them again only when `thread` lines were skipped.
- **Should the layout be able to show that text was lost?** If an app is killed in the middle of a line and then appends its next dump, the two run together. A repeated id usually shows this, and then every thread from that id's first use on is left out, even where they were really from one dump and deadlocked. We chose that over reporting a false deadlock. If nothing repeats, the false one is still possible. Repeating the label and a count of lines on `end` would show more losses, but changes the layout. Until then, an app that restarts should begin a new upload.

## Rules that must always hold
1. A deadlock is reported only when every wait in its cycle appears in the same dump, and no such cycle is missed if each of its locks has one holder.
2. Group sizes add up exactly to the threads read. Each thread is in one group, with all the others that have the same stack and no more.
3. A lock whose owner is missing is reported as unknown. Nobody is blamed for a lock that they don't hold.
4. A thread is called stuck only if it hasn't moved since the previous dump that was reported.
5. A dump that is cut short is still reported, and says that it was cut. Half a line or half a stack is never taken for a whole one.
6. The reports don't depend on how the text was split into chunks.
7. No upload crashes or hangs the service, however damaged it is. Time and output stay roughly in proportion to its size.
8. A report's threads come from one dump alone. There is one for each `thread` line that was read, with all of its frames and locks, except for those that a clash puts in doubt.

## Other rules
- Threads are grouped by their frames alone, compared byte for byte. Their states, names and locks play no part.
- A thread that is missing or cut off in one dump starts its count of unchanged dumps again.
- A thread's held locks are reported sorted, each once.
- Invalid UTF-8 in a thread's name or a dump's label becomes U+FFFD. In an id, a lock or a frame, it makes the line bad.
- A byte order mark at the start of a line is ignored.
- Half a line that isn't inside a dump is reported as a bad line, since no report would show that it was dropped.
- Groups are in the order that they first appear. Blockers that hold up equally many are in the order of their first waiter.

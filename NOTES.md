# Notes

## Open questions
- Should a probe be dropped after a long silence from the host that launched it? For now it isn't,
  since a dead host looks just like heavy loss, and cycles would be found later. So if that host
  can't be reached, and no recall arrives, the probe of an ended wait is repeated until the host
  answers or the waits that carry it end. It aborts nobody.

## Rules that must always hold
1. Every real cycle is broken, once its hosts are up and some of their messages get through.
2. A cycle loses exactly one job, its youngest, however many hosts discover it at once.
3. A probe from a wait that has ended never aborts the job, even if it's waiting again.
4. A job that isn't on a cycle is never aborted, even if it's queued behind one.
5. Two jobs never hold the same resource, whatever is lost, repeated, reordered or crashed.
6. The same script and seed always give the same report.
7. No part of a script is ever silently ignored, except a comment.
8. A job that holds no lock never sends a probe.
9. The probes of an ended wait die out, within a few seconds at the default retry if messages are
   getting through.

## Other rules
- A crash doesn't kill a host's jobs or free their locks, so a host that never returns blocks
  everyone who needs them. Otherwise a crash could break a cycle just after a probe had passed, no
  host could know in time, and that cycle would lose two jobs.
- A job can't give up waiting, for the same reason. A wait ends only when the lock is granted or the
  job is aborted.
- Retries don't back off, however long a wait lasts.
- An aborted job releases its locks and doesn't run again.
- A job that's due while its host is down starts at the restart, and keeps the age that its `at` gives.
- Crashes of one host that overlap or touch are one outage.
- A script is refused if a job locks what it holds or unlocks what it doesn't, or if a time isn't a
  whole number of milliseconds.
- Hosts, resources and jobs each have their own names, of one word.
- A script may begin with a byte-order mark, and have tabs between words.
- Where `network` and `link` lines overlap, the later line wins for the faults that it names. What
  counts is when a message is sent. If there are several `retry` lines, the last wins.
- A repeated message arrives twice, and each copy has its own delay.
- A host's messages to itself arrive at once, suffer no faults and aren't counted. One that reaches a
  host that's down is dropped, but isn't counted as lost.
- A wait's first probe goes out at its host's next retry, so even a cycle on one host takes that long.
- The report says that no job holds a resource if its grant or its release hasn't arrived, though
  the resource's host still has it locked.
- A run stops as soon as every job has ended. Nothing happens at the instant of `--until` or after.
- The report says that `--until` stopped the run unless all that's left was canceled by a crash, or
  is due on a host whose outage has begun and never ends. Anything else counts, even if it couldn't
  help a job, such as a live host's later crash.

# Notes

## Rules that must always hold
They hold whatever is lost, delayed, repeated, reordered or crashed, and across all of a job's runs.

1. Every real cycle is broken, once its hosts are up and some of their messages get through. Links may
   work in turns, so long as each direction works for spells of three retries. On the same terms, locks
   are granted and freed, and a job that's run again with no limit finishes in the end.
2. A cycle loses exactly one job, however many hosts discover it at once: its youngest unprotected
   job, or its youngest if all are protected. No other job is ever aborted, even if it's queued behind
   a cycle.
3. Nothing left over from an ended wait or an earlier run, however late or often it arrives, gets any
   job aborted, even one that's waiting again. Nor does it give a later run a lock, or take one from it.
4. Two jobs never hold the same resource.
5. A job that holds no lock never sends a probe.
6. The probes of an ended wait die out, within a few seconds at the default retry if messages are
   getting through, or within a few rounds if links work in turns.
7. Protection moves no job ahead in a lock's queue, in the order of starts or in the report.
8. The same script and seed always give the same report.
9. No part of a script is ever silently ignored, except a comment.

## Other rules

### Scripts
- Hosts, resources and jobs each have their own names, of one word.
- A script may begin with a byte-order mark, and have tabs between words.
- A script is refused if a job locks what it holds or unlocks what it doesn't, or if a time isn't a
  whole number of milliseconds.
- A `limit` is written in digits alone, with no sign or point.
- A `protect` line is refused if even a bare colon follows the name.

### Waits and pauses
- A wait ends only when the lock is granted or the job is aborted. If a job could give up, or a crash
  could free its locks, a cycle could break just after a probe had passed. No host could know in time,
  and that cycle would lose two jobs.
- A wait's first probe goes out at its host's next retry, so even a cycle on one host takes that long.
- If the host that launched a probe can't be reached, and no recall arrives, an ended wait's probe is
  repeated until that host answers or the waits that carry it end.
- A job in its pause holds nothing and waits for no lock. The pause doesn't wait for its releases to
  arrive, so a later run may queue behind its own earlier one.
- Twice 0ms is 0ms, so after `after 0ms`, `double up to` lengthens no pause.

### Messages and crashes
- A message meets the faults that are in force when it's sent.
- A repeated message arrives twice, and each copy has its own delay.
- A host's messages to itself arrive at once, suffer no faults and aren't counted.
- A message that reaches a host that's down isn't counted as lost.
- An echo for a host that never returns goes on at each retry until `--until`, unless it's a grant or
  a probe that the lock has no more use for.
- Crashes of one host that overlap or touch are one outage.
- A job that's due while its host is down starts at the restart, and keeps the age that its `at` gives.
- After a crash, a host begins its jobs' work and pauses again from the oldest job to the youngest.

### The report
- Aborts are reported in order of time, and then from the oldest job.
- The report says that no job holds a resource if its grant or its release hasn't arrived, though
  the resource's host still has it locked.
- The simulation stops as soon as every job has ended. Nothing happens at the instant of `--until` or
  after.
- The report says that `--until` stopped the simulation unless all that's left was canceled by a
  crash, or is due on a host whose outage has begun and never ends. Anything else counts, even if it
  couldn't help a job, such as a live host's later crash, or the ten retries for which a host keeps a
  reply in case it has to echo it.

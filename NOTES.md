# Notes

## Rules that must always hold
1. Every real cycle is broken, once its hosts are up and some of their messages get through, even if
   they can only be heard in turns. Locks are granted and freed on the same terms.
2. A cycle loses exactly one job, however many hosts discover it at once: its youngest unprotected
   job, or its youngest if all are protected.
3. A probe from a wait that has ended never aborts the job, even if it's waiting again.
4. A job that isn't on a cycle is never aborted, even if it's queued behind one.
5. Two jobs never hold the same resource, whatever is lost, repeated, reordered or crashed.
6. The same script and seed always give the same report.
7. No part of a script is ever silently ignored, except a comment.
8. A job that holds no lock never sends a probe.
9. The probes of an ended wait die out, within a few seconds at the default retry if messages are
   getting through, or within a few rounds if links work in turns.
10. Nothing left over from an earlier run of a job, however late or often it arrives, gives a later
    run a lock, takes one from it, or gets any job aborted.
11. With no limit, a job that's run again finishes in the end, once the hosts are up and some
    messages get through, even in turns.
12. A protected job is never aborted in place of an unprotected one, whatever is lost, delayed,
    repeated or crashed.
13. Protection moves no job ahead in a lock's queue, in the order of starts or in the report.

All of these hold across a job's runs.

## Other rules
- A crash doesn't kill a host's jobs or free their locks, so a host that never returns blocks
  everyone who needs them. Otherwise a crash could break a cycle just after a probe had passed, no
  host could know in time, and that cycle would lose two jobs.
- A job can't give up waiting, for the same reason. A wait ends only when the lock is granted or the
  job is aborted.
- Retries don't back off, however long a wait lasts.
- Nor do echoes. One for a host that never returns goes on until `--until`, unless it's a grant or a
  probe that the lock has no more use for.
- Silence drops no probe. If the host that launched it can't be reached, and no recall arrives, an
  ended wait's probe is repeated until that host answers or the waits that carry it end. It aborts
  nobody.
- An aborted job releases its locks, and runs again only if a `rerun` line covers it and its limit
  isn't used up. It keeps its age, and pauses first, holding nothing and waiting for no lock.
- A pause doesn't wait for the job's releases to arrive, so a later run may queue behind its own
  earlier one. A crash starts the same pause again in full, and uses up none of the limit.
- Twice 0ms is 0ms, so after `after 0ms`, `double up to` lengthens no pause.
- A `limit` is written in digits alone, with no sign or point.
- A `protect` line is refused if even a bare colon follows the name.
- Aborts are reported in order of time, and then from the oldest job.
- A job that's due while its host is down starts at the restart, and keeps the age that its `at` gives.
- After a crash, a host begins its jobs' work and pauses again from the oldest job to the youngest.
- Crashes of one host that overlap or touch are one outage.
- A script is refused if a job locks what it holds or unlocks what it doesn't, or if a time isn't a
  whole number of milliseconds.
- Hosts, resources and jobs each have their own names, of one word.
- A script may begin with a byte-order mark, and have tabs between words.
- A message meets the faults that are in force when it's sent.
- A repeated message arrives twice, and each copy has its own delay.
- A host's messages to itself arrive at once, suffer no faults and aren't counted. One that reaches a
  host that's down is dropped, but isn't counted as lost.
- A wait's first probe goes out at its host's next retry, so even a cycle on one host takes that long.
- The report says that no job holds a resource if its grant or its release hasn't arrived, though
  the resource's host still has it locked.
- The simulation stops as soon as every job has ended, which a job in its pause hasn't. Nothing
  happens at the instant of `--until` or after.
- The report says that `--until` stopped the simulation unless all that's left was canceled by a
  crash, or is due on a host whose outage has begun and never ends. Anything else counts, even if it
  couldn't help a job, such as a live host's later crash, or the ten retries for which a host keeps a
  reply in case it has to echo it.

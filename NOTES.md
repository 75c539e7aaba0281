# Notes

## Open questions
- **Should a crash kill the host's jobs?** The spec leaves crashes to the builder. Here a host keeps
  its jobs and locks on disk, so a crash frees nothing. If it killed jobs, it could break a cycle
  just after a probe had passed, no host could know in time, and that cycle would lose two jobs.
  The price is that a host that never returns blocks everyone who needs its locks.
- **May a job give up waiting?** The spec doesn't say, and here it can't, for the same reason. A
  wait ends only when the lock is granted or the job is aborted.

## Rules that must always hold
1. Every real cycle is broken, once its hosts are up and some of their messages get through.
2. A cycle loses exactly one job, its youngest, however many hosts discover it at once.
3. A probe from a wait that has ended never aborts the job, even if it's waiting again.
4. A job that isn't on a cycle is never aborted, even if it's queued behind one.
5. Two jobs never hold the same resource, whatever is lost, repeated, reordered or crashed.
6. The same script and seed always give the same report.

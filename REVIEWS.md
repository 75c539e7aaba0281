# Reviews

## 2027-01-06, at 15a0641

One bug, which needs a lost request to show. No cycle lost the wrong job, or went unbroken.

### What I tried
- 20,000 random scripts that mix `protect`, `rerun`, tied starts, up to 70% loss, repeats, long delays,
  overlapping crashes and an early `--until`. A separate checker replayed each trace against its
  script, and checked the steps, locks, pauses, limits, report and exit code, and the victims of
  53,559 aborts. All were right, and every job ended if it was given the time.
- By hand: bad and repeated `protect` lines, names that look like keywords or aren't ASCII, comments,
  tabs and CR LF, times of up to 30,000 years, and the edges of `--until` and `--seed`. Also a script
  that's empty, doubled, cut short or behind a link, the report as a script, and a full disk.
- Large runs: a payroll job among 500 transfers (once protected, it finishes on its first run), 2,000
  transfers with a host that never returns, 100,000 jobs on one lock (11s), one job with 100,000 locks,
  and a cycle and a chain of 1,000 jobs.

### Bug: a protect line can move its job ahead for a lock

    host a: x, y
    host b: z
    job old on a: lock x, lock y, unlock x, unlock y, work 5s
    job first on a: lock z, work 1s
    job young on a: lock y, lock x, lock z, work 1s
    crash b for 1s
    rerun: after 0ms
    protect young

With or without the last line, `--trace` shows that `first` asks for z at 0s, and `young` at 100ms.

**The right answer** is that `first` gets z first, as it does without that line. The ticket says that a
protected job "waits its turn for a lock", and NOTES.md's rule 13 that protection moves no job ahead
in a lock's queue. Both jobs are on one host, `first` is older and asked sooner, and nothing is random
or reordered by the network.

**The program** gives z to `young`, on each of 20 seeds:

| | `first` locks z | `young` locks z |
|-|-|-|
| without `protect young` | 1.002s | 2.004s |
| with it | 2.004s | 1.002s |

It's the same with `link a to b for 1s: loss 100%` in place of the crash. A job can also overtake with
no `protect` line, which no rule forbids. Here `second` gets z before `first`:

    host a
    host b: z
    job other on a: work 5ms
    job first on a: lock z, work 1s
    job second on a at 1ms: lock z, work 1s
    crash b for 1s

### For the owner to decide
README.md or NOTES.md names each of these gaps. I tried them, and they could hurt a user.
- **Should the report say when a protected job is aborted?** If both jobs of a cycle are protected, the
  younger is aborted "as the youngest job on this cycle", with exit code 0. Nothing shows that it was
  protected, so it looks as if the `protect` line was ignored.
- **Is it acceptable that a long wait takes minutes to simulate?** Retries don't back off. Take 1,000
  jobs, each on its own host with its own resource. `j0` has `lock r0, work 1m`, `j1` has
  `lock r1, work 10ms, lock r0`, and so on. There's no deadlock, but that takes 361 million messages
  and nearly 6 real minutes. With 300 jobs it takes 18 seconds.
- **Should a host that never returns keep its jobs' locks?** A job on a live host that needs one waits
  for good, even if it's protected. The report does name the host, and the exit code is 1.
- **Should the report say whose release never arrived?** If a link fails for good while a job holds a
  remote lock, that job finishes, and the next "still waits for x, which no job holds". Nothing points
  to the job or the link that's to blame.

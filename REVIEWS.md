# Reviews

## 2027-01-06, at 15a0641

One bug, which needs a lost request to show. No cycle lost the wrong job, or went unbroken.

### What I tried
- 20,000 random scripts that mix `protect`, `rerun`, tied starts, up to 70% loss, repeats, long delays,
  overlapping crashes and an early `--until`. A separate checker replayed each trace against its
  script, and checked the steps, locks, pauses, limits, report and exit code, and the victims of
  53,559 aborts. All were right, and every job ended if it was given the time.
- By hand: bad and repeated `protect` lines, names that look like keywords or aren't ASCII, comments,
  tabs and CR LF, times of up to 30,000 years, and the edges of `--until` and `--seed`. Also a script
  that's empty, doubled, cut short or behind a link, the report as a script, and a full disk.
- Large runs: a payroll job among 500 transfers (once protected, it finishes on its first run), 2,000
  transfers with a host that never returns, 100,000 jobs on one lock (11s), one job with 100,000 locks,
  and a cycle and a chain of 1,000 jobs.

### Bug: a protect line can move its job ahead for a lock

    host a: x, y
    host b: z
    job old on a: lock x, lock y, unlock x, unlock y, work 5s
    job first on a: lock z, work 1s
    job young on a: lock y, lock x, lock z, work 1s
    crash b for 1s
    rerun: after 0ms
    protect young

With or without the last line, `--trace` shows that `first` asks for z at 0s, and `young` at 100ms.

**The right answer** is that `first` gets z first, as it does without that line. The ticket says that a
protected job "waits its turn for a lock", and NOTES.md's rule 13 that protection moves no job ahead
in a lock's queue. Both jobs are on one host, `first` is older and asked sooner, and nothing is random
or reordered by the network.

**The program** gives z to `young`, on each of 20 seeds:

| | `first` locks z | `young` locks z |
|-|-|-|
| without `protect young` | 1.002s | 2.004s |
| with it | 2.004s | 1.002s |

It's the same with `link a to b for 1s: loss 100%` in place of the crash. A job can also overtake with
no `protect` line, which no rule forbids. Here `second` gets z before `first`:

    host a
    host b: z
    job other on a: work 5ms
    job first on a: lock z, work 1s
    job second on a at 1ms: lock z, work 1s
    crash b for 1s

### For the owner to decide
README.md or NOTES.md names each of these gaps. I tried them, and they could hurt a user.
- **Should the report say when a protected job is aborted?** If both jobs of a cycle are protected, the
  younger is aborted "as the youngest job on this cycle", with exit code 0. Nothing shows that it was
  protected, so it looks as if the `protect` line was ignored.
- **Is it acceptable that a long wait takes minutes to simulate?** Retries don't back off. Take 1,000
  jobs, each on its own host with its own resource. `j0` has `lock r0, work 1m`, `j1` has
  `lock r1, work 10ms, lock r0`, and so on. There's no deadlock, but that takes 361 million messages
  and nearly 6 real minutes. With 300 jobs it takes 18 seconds.
- **Should a host that never returns keep its jobs' locks?** A job on a live host that needs one waits
  for good, even if it's protected. The report does name the host, and the exit code is 1.
- **Should the report say whose release never arrived?** If a link fails for good while a job holds a
  remote lock, that job finishes, and the next "still waits for x, which no job holds". Nothing points
  to the job or the link that's to blame.

## 2027-01-06, at 4b6a2ea

A second look, where the review above didn't go. Three bugs, none of which aborts the wrong job.

### What I tried
- 4,000 random scripts with reruns and protection, under faults that follow a pattern. Every job
  finished with hosts that crash more often than they retry, with no delay at all, and with delays of
  hundreds of retries. With links that work one at a time, 994 of 1,000 didn't finish (bug 1).
- 5,000 mixes of overlapping `network`, `link` and `crash` lines against a separate model, and 10,000
  spellings of times against exact fractions. All agreed.
- 3,000 runs with hosts that never return, each cut short by `--until` and compared with a longer run.
  The traces agreed, and the report named `--until` whenever more time showed more.
- 4,000 scripts through the builds from before `rerun` or `protect`. Each printed just what it does now.
- By hand: items and options that are given twice (bug 2), ISO times, and a folder as the script.
- Large runs: 100,000 hosts (2s), 20,000 jobs that hold locks behind one cycle (5s), 100,000 unlocks in
  reverse order (9s), many long jobs beside one that waits (bug 3), and thousands of crashes.

### Bug 1: a cycle isn't broken while the two directions of a link take turns

    cat > turns.txt <<END
    host a
    host b: x, y
    job old on a: lock x, work 1s, lock y
    job young on a: lock y, work 1s, lock x
    END
    for t in $(seq 1 20 3600); do
      echo "link a to b at ${t}s for 10s: loss 100%"
      echo "link b to a at $((t + 10))s for 10s: loss 100%"
    done >> turns.txt
    tmp/main turns.txt --until 1h

**The right answer** is that `young` is aborted within a few turns. NOTES.md's rule 1 says that every
real cycle is broken "once its hosts are up and some of their messages get through". No host crashes,
and each direction loses nothing for 10 seconds in every 20.

**The program** leaves both jobs deadlocked for the whole hour, with exit code 1, though about 72,000
messages arrive. It aborts `young` only when the turns stop, at 3601.006s with `--until 2h`. With
`network: delay 1ms..30ms, repeat 5%` added, it's still stuck on all of 20 seeds. With a random 50%
loss in place of the turns, the abort comes within 3 seconds.

Rule 11 fails in the same way. Move x to `a` and `young` to `b`, and add `rerun: after 0ms`. Then
`young` is aborted at 11.001s, but an hour later each job "still waits for y, which no job holds".

If the owner means these rules only for links that sometimes work both ways at once, NOTES.md and
README.md should say so.

### Bug 2: a fault that's named twice on a line is silently ignored

    host a
    host b: x
    job j on a: lock x
    network: loss 100%, delay 5ms, loss 0%

**The right answer** is to refuse line 4 with exit code 2, as `rerun: after 1s, after 2s` is refused.
Rule 7 says that no part of a script is ever silently ignored, except a comment. NOTES.md lets a later
line override an earlier one, but nothing says that of the items on one line.

**The program** prints just what it does without `loss 100%`: "3 sent, 0 lost", with exit code 0. It's
the same for `delay` and `repeat`, and on a `link` line. So an operator who types a second `loss` in
place of `repeat` tests another network than the one they meant, and isn't told.

### Bug 3: one waiting job makes a run take minutes, if many others are working on its host

    awk 'BEGIN {
      print "host a\nhost b: x\nhost c"
      for (i = 0; i < 100000; i++) printf "job j%d on a: work 4h\n", i
      print "job holder on b: lock x, work 4h\njob waiter on a: lock x"
    }' | tmp/main - --until 5h

**The right answer** should come in about a second. With `waiter on c` it takes 0.3s, for the same
jobs and the same 144,004 messages. There's no chain and no probe, so it isn't a cost that README.md names.

**The program** takes 149s, and every job finishes. It needs a large script: 10,000 jobs that work for
8 hours take 6s, against 0.1s.

### For the owner to decide
- **Is it acceptable that memory grows with each crash of a busy host?** Take 10,000 jobs with `work 1h`
  on one host, which crashes for 300ms each second. One crash takes 40 MB, 1,000 take 1.5 GB, and 3,000
  take 4.5 GB. Every job finishes.
- **Should a `network` line silently undo an earlier `link` line?** After `link a to b: loss 100%`, the
  line `network: loss 1%` mends that link for the whole run. NOTES.md says that the later line wins,
  but README.md doesn't, and a job's own `rerun` line wins wherever it stands.

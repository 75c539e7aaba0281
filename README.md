# deadlock

Jobs on different hosts lock resources, and sometimes wait for each other in a circle that no one
host can see. Such a circle is a deadlock, or *cycle*. This program has the rules by which hosts find
a cycle and abort just one job on it, the *victim*. A waiting job sends a small message, a *probe*, to
the job that it waits for, which passes it on if it's waiting too. A probe that comes home suggests
a cycle.

The program runs those rules in a simulator. You write a script of hosts, jobs and faults, such as
lost messages and crashes, and it tells you which jobs were aborted and why.

## Running a script

This is examples/cycle.txt:

    # Three jobs on three hosts wait in a circle, and a fourth is queued behind them.
    host east: orders
    host west: stock
    host north: ledger

    job billing on east: lock orders, work 50ms, lock stock, work 20ms
    job restock on west at 10ms: lock stock, work 50ms, lock ledger, work 20ms
    job audit on north at 20ms: lock ledger, work 50ms, lock orders, work 20ms
    job export on west at 30ms: lock orders, work 20ms

    network: loss 20%, repeat 10%, delay 1ms..30ms
    crash west at 150ms for 500ms

Build the program and run the script:

    stet build
    tmp/main examples/cycle.txt

It prints this report:

    audit was aborted at 952ms, as the youngest job on this cycle:
      audit waits for orders, held by billing
      billing waits for stock, held by restock
      restock waits for ledger, held by audit

    JOB      HOST   START  OUTCOME
    billing  east   0s     finished at 1.033s
    restock  west   10ms   finished at 988ms
    audit    north  20ms   aborted at 952ms
    export   west   30ms   finished at 1.071s

    Jobs: 3 finished, 1 aborted, 0 unfinished
    Messages: 94 sent, 18 lost, 4 repeated

The report has a paragraph for each abort, a row for each job, and the totals. Here the victim is
`audit`, since it's the *youngest* job on the cycle, which means that it was due to start last. The
job `export` is younger still, but it only waits behind the cycle, so it's spared. All times are
simulated, and the same script and options always give the same report.

| Option | What it does |
|-|-|
| `--seed N` | Draws other random faults. The default is 1. |
| `--until 1h` | Stops the run at this simulated time. The default is 10 minutes. |
| `--trace` | Prints what each job and probe does, before the report. |
| `-` in place of the file | Reads the script from standard input. |

The exit code is 0 if every job finished or was aborted, 1 if some are unfinished, 2 for a bad
script or option, 3 if output was lost, and 4 if the hosts were caught breaking a rule.

The other examples show probes that come home and rightly abort nobody:

    tmp/main examples/stale.txt --trace       # its job has moved on to another wait
    tmp/main examples/phantom.txt --trace     # it went round a cycle that never was
    tmp/main examples/second_lap.txt --trace  # and so did the one that was sent to make sure

## Writing a script

| Statement | Meaning |
|-|-|
| `host east: orders, mail` | Declares a host, and any resources that live on it. Declare them before you use them. |
| `job a on east at 10ms: lock mail, work 1s, unlock mail` | Declares a job and its steps. It releases what it still holds when it ends. |
| `network at 1s for 2s: loss 20%, repeat 5%, delay 1ms..30ms` | Sets the faults on every link. By default a message arrives once, after 1ms. |
| `link east to west at 1s for 2s: loss 100%` | Does the same for one direction of one link. |
| `crash east at 1s for 500ms` | Takes the host down for that time. |
| `retry 100ms` | Sets the time between *retries*, at which a host sends again whatever may have been lost. This is the default. |
| `rerun a: after 1s, double up to 1m, limit 3` | Runs the job again if it's aborted. Without a name, it covers every job that has no line of its own. |
| `protect a` | Passes over the job when a cycle's victim is chosen. |

Without `at`, the time is 0s, and without `for`, it lasts forever. Of two jobs with the same `at`, the
one on the later line is younger. `#` begins a comment at the start of a line, or after a space or a
tab. Anywhere else it's an ordinary character, as in `row#1`. Lines end in LF or CR LF. A carriage
return with more text after it on its line is refused, even in a comment.

**Faults.** A `network` or `link` line may name each fault only once. Where such lines overlap, the
later one wins for the faults that it names, even a `network` line over a `link` line. If there are
several `retry` lines, the last wins. Hosts are meant to cope with any loss so long as each direction
of a link keeps working for spells of three retries, even if no two directions work at once.

**Crashes.** A crash doesn't kill a host's jobs or free their locks, so a host that never returns
blocks everyone who needs them. The host misses the messages that arrive while it's down, and any
work that was in progress starts again when it's back.

**Reruns.** An aborted job releases its locks, and only runs again if a `rerun` line covers it. That
line's items come in any order, and a job's own line takes nothing from the one without a name.
- `after TIME` is required. An aborted job pauses this long, and then starts again from its first
  step, with the same age. A crash starts the pause again in full, and uses up none of the limit.
- `double up to TIME` makes each later pause twice the one before, but no longer than this.
- `limit N` is how many times the job may be run again. Without it there's no limit.

The report then has a paragraph for every abort, and a line that counts the reruns that have started.
A job's row says how its latest run went, as in `finished at 165ms, on run 2`. A job in its pause
shows `waits to start run 2`, and is unfinished.

**Protection.** A `protect` line names one job that an earlier line declares, and a job may have only
one such line. A cycle loses its youngest unprotected job, even if that's the oldest on it. If a
younger job was passed over, the abort's paragraph says `as the youngest unprotected job on this
cycle`. **A protected job can still be aborted** if every job on its cycle is protected: the cycle has
to be broken, so it loses its youngest. Protection doesn't make a job older, or move it ahead in the
order of starts, in a lock's queue or in the report.

## What it costs

A long chain of waiting jobs is costly for as long as it waits, even with no cycle. Each job sends the
probes of those behind it again at every retry, and retries never slow down. With
`network: loss 10%, repeat 10%, delay 1ms..10ms`, a cycle of 300 jobs in the worst order takes about
2.5 million messages, and two seconds to simulate. At 80% loss, a probe takes under two simulated
minutes to go round a cycle of 100 jobs, if each job and the resource that it holds are on different
hosts.

Take five hosts and 200 accounts, with `network: loss 10%, repeat 5%, delay 1ms..20ms`. Start 2,000
jobs, 20ms apart, that each lock three random accounts and work 20ms after each. That takes 29,000
messages. With `crash h1 at 10s for 5s` it takes about 16 million, and 6 to 8 real seconds. Jobs pile
up during the outage, and then form long chains in which all hold locks. About 860 are aborted, and
the last job ends after 7 simulated minutes. test/costs.sh has these two runs, and the one at 80% loss.

With 50 accounts in place of 200, and no outage, those 2,000 jobs are crowded. Reruns get all of the
work done, but at a price, and need `--until 10h`:

| `rerun:` | Finished | Aborts | Most reruns of one job | Messages | Simulated time | Real time |
|-|-|-|-|-|-|-|
| no line | 667 | 1,333 | 0 | 4.8 million | 8 minutes | 2s |
| `after 50ms` | 2,000 | 88,356 | 137 | 429 million | 7.4 hours | 170s |
| `after 50ms, double up to 1m` | 2,000 | 53,686 | 60 | 255 million | 4.5 hours | 95s |
| `after 1s, double up to 1h` | 2,000 | 15,699 | 12 | 74 million | 1.8 hours | 30s |

So an abort costs about 4,800 messages either way, and doubling helps by making fewer of them, the
more so if the pauses can grow long enough to thin the crowd. The costliest run takes 120 MB of memory,
and prints 28 MB. Another seed can move these figures by 15%. `PROGRAM=tmp/main slow/crowded.sh`
repeats the three that have reruns.

## What is proved, and what is only tested

**These rules are proved,** for any number of hosts and jobs, whatever is lost, delayed, repeated or
reordered, whenever hosts restart, and however often jobs are run again:
- A job is aborted only if, at that moment, it's on a cycle and is the youngest unprotected job
  there, or the youngest if all are protected. So a job that only waits behind a cycle is spared, and
  a protected job is never aborted while any job on its cycle is unprotected.
- A cycle never loses more than one job. It stays whole until its victim is aborted, and that ends it.
- A probe from a wait that has ended aborts nobody, even if its job is waiting again.
- Two jobs never hold the same resource.

It's also proved that a script's jobs are listed by their start, which gives them their ages. And the
compiler checks that the script reader, the simulator and the report use no real clock, fresh random
numbers or other input, so that a seed repeats its run.

**The proofs have limits.** They don't say that a cycle is ever found, that a job ever gets its lock or
finishes, that a probe ever dies out, or that the program never panics. They assume that a host's
jobs, locks and clock survive a crash. They rely on the simulator to give each job a different age,
and to mark as protected just the jobs that the script protects. They cover what hosts do, and not
what the simulator prints about it.

**Two things are checked on every run.** An observer, which sees all the hosts and shares no rule with
them, checks each lock and abort against who really waits for whom. It also supplies the cycles in
the report. And a host panics if it's given another host's message or job, or a job that it has
already started, since the proofs rely on that.

**The rest is only tested,** mostly on thousands of random scripts, and on random jobs against a
network that's more hostile than the simulator's:
- Every cycle is broken in the end and every job ends, with or without protection, and even if links
  work in turns. With no limit, a job that's run again finishes.
- The probes of an ended wait die out within 30 retries once the network behaves, and those of a live
  wait keep their progress under heavy loss.
- Each job gets the steps, age, protection, pauses and limit that its script gives.
- A host repeats requests in the order in which they were made, and resumes work by age. Protection
  moves no job ahead in the report. With no random faults, it changes no start and no lock's turn
  before a script's first abort.
- A long wait isn't slowed by the jobs around it, and crashes leave no timers to pile up.
- The script reader, the simulator's faults and timers, the observer and the report do as this page
  says, with up to 100,000 jobs.

## For programmers: how hosts find a cycle

**A probe follows the waits.** It goes from a waiting job to the host of the resource, and from there
to the job that holds it. It only gets past jobs that would be chosen as the victim after its own job,
so just the victim's probe comes home, and a probe only ever aborts its own job. A job's id says how
old it is and whether it's protected, so hosts can't disagree. A job that holds no lock can't be on a
cycle, so it sends no probe.

**Clocks confirm the cycle.** A probe sees each wait at a different time, so one trip round, or *lap*,
doesn't show that the waits were ever all there at once. Each host therefore keeps a logical (Lamport)
clock, a counter that it stamps on its messages and moves past each stamp that it receives. A probe
has the wait that launched it, the clock's reading at its launch, and a *flag* that's set if it passes
a wait that began later. If it comes home without the flag, all those waits overlapped, and the cycle
is real. Otherwise the job sends a fresh probe on another lap. src/probes.stet has the argument.

**Retries make up for loss.** At each retry, a waiting job resends its request, its own probe, and the
latest probe from each job behind it, so a loss costs one hop and not a whole lap. A host also resends
each release until it's acknowledged. A lock queues requests as they arrive, and a host repeats its
requests in the order in which its jobs asked, whatever their age or protection, even after a crash.

**Echoes cope with links that work in turns.** A reply would never arrive if the way in and the way out
were never open together. So when a host hears nothing from an asker for a whole retry, it sends a copy
of its latest replies at each retry. Such a copy is an *echo*, and it's sent until a *receipt* comes
back to say that it arrived. A host echoes a probe for a lock's holder while the asker still has a job
in the queue, a grant that was asked for twice, and the acknowledgment of a release or word of a wait's
end that was asked for three times. Echoes and receipts count as messages in the report.

**The probes of an ended wait are dropped.** A host that passes on a probe asks the host that launched
it whether that wait has ended. It asks at each retry until it's answered, and again within ten
retries. Once it hears that the wait has ended, it drops those probes for good, but silence drops
nothing. In case an aborted job's host can no longer be asked, taking its request out of a queue also
sends a *recall*, a message that follows its probes along the chain once to say that the wait is over.

**A rerun can't be mistaken for an earlier run.** Each request names its step, and steps are counted on
through all of a job's runs. So whatever an earlier run left behind is just a late message about a step
that's over. A job keeps its age, so in time all the jobs that would be spared in its place have
ended, and it can't be a victim.

**A crash loses little.** Jobs, locks, the clock, what the host has heard of waits and the replies that
it may echo stand for what a real host would keep on disk. It loses its timers, and the probes that its
jobs were passing on.

## For programmers: where things are

| In src/ | What it has |
|-|-|
| hosts.stet | The rules that one host follows, with jobs.stet, locks.stet, probes.stet, news.stet and reruns.stet. |
| guarantees.stet | What's proved of one host for every input, rule by rule, in terms that promises.stet defines. |
| fleet.stet | All the hosts together, and the claims about the whole system. |
| safety/ | The proofs of those claims. graph.stet says what a cycle is. |
| echoes.stet | Echoes and receipts, as a layer between the hosts and the network. |
| simulation.stet | The simulator, with network.stet and observer.stet. |
| main.stet | The command, with script.stet and times.stet to read a script, and report.stet to print. |

The claims about the whole system rest on one fact about the network, that a message which arrives was
really sent. The simulator and the echoes are proved to keep to that, but which replies are echoed, and
when, is only tested. The proof shows that the waits which a probe passed without being flagged were
all under way at its launch (safety/overlap.stet), and that such a cycle can't have come apart since
(safety/cycles.stet).

`stet prove --thorough` checks the proofs, and `stet test --thorough --scripts` runs the tests in src/
and test/. NOTES.md has the rules that a change has to keep, and some finer points of behavior.

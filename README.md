# deadlock

Jobs on different hosts lock resources, and sometimes wait for each other in a circle that no one
host can see. This has the rules by which hosts find such a cycle and abort one job on it, and a
simulator that tries them on a network that loses, delays and repeats messages and crashes hosts.

    stet build
    tmp/main examples/cycle.txt

prints

    audit was aborted at 756ms, as the youngest job on this cycle:
      audit waits for orders, held by billing
      billing waits for stock, held by restock
      restock waits for ledger, held by audit

    JOB      HOST   START  OUTCOME
    billing  east   0s     finished at 825ms
    restock  west   10ms   finished at 786ms
    audit    north  20ms   aborted at 756ms
    export   west   30ms   finished at 851ms

    Jobs: 3 finished, 1 aborted, 0 unfinished
    Messages: 95 sent, 18 lost, 4 repeated

`--seed N` picks other faults, `--until 1h` lets the run go past 10 simulated minutes, and `-` reads
the script from standard input. `--trace` shows what each job and probe does:

    tmp/main examples/stale.txt --trace      # a probe comes home to a job that has moved on
    tmp/main examples/phantom.txt --trace    # a probe comes home round a cycle that never was

The exit code is 0 if every job finished or was aborted, 1 if some are unfinished, 2 for a bad
script or option, 3 if output was lost, and 4 if the hosts were caught breaking a rule.

## Scripts

| Statement | Meaning |
|-|-|
| `host east: orders, mail` | A host, and any resources that live on it. Declare them before you use them. |
| `job a on east at 10ms: lock mail, work 1s, unlock mail` | A job and its steps. It releases what it still holds when it ends. |
| `network at 1s for 2s: loss 20%, repeat 5%, delay 1ms..30ms` | Faults on every link. By default a message arrives once, after 1ms. |
| `link east to west at 1s for 2s: loss 100%` | The same for one direction of one link. |
| `crash east at 1s for 500ms` | The host is down for that time. |
| `retry 100ms` | How often hosts resend. This is the default. |

Without `at`, the time is 0s, and without `for`, it lasts forever. `#` begins a comment.

## The rules that hosts follow

- **Probes.** A waiting job's probe goes to the host of the resource, and from there to the job that
  holds it. If that job is waiting too, it passes the probe on. A probe has three things: the wait
  that launched it, the logical time of its launch, and one flag.
- **The victim** is the youngest job on the cycle: the one with the latest `at`, or in a tie the later
  line. A probe only gets past older jobs, and only ever aborts its own job when it comes home.
- **Confirming.** Messages carry Lamport clocks. The flag is set if the probe passes a wait that began
  after its launch. If it comes home unflagged, all those waits overlapped, and the cycle is real. If
  it's flagged, the job sends a fresh one. src/probes.stet has the argument.
- **Retries.** At each retry a waiting job resends its request, its own probe, and the latest probe
  from each job behind it. So a loss costs one hop and not a whole lap. The price is traffic: a cycle
  of 300 jobs in the worst order takes about 2 million messages, and over a second to simulate.
- **Crashes.** Jobs, locks and the clock are on disk and survive. The host loses its timers, the probes
  that it was relaying and the messages that arrive while it's down. Work in progress starts again.

src/hosts.stet has the rules, with jobs.stet, locks.stet and probes.stet. The rest is the simulator.

## How sure is it?

**Proved,** about one host or lock at a time, for every input:
- A host aborts a job only when it gets an unflagged probe that names the wait that the job is in at
  that moment. A job's step never goes back, so once a wait is granted, its probes stay stale.
- A wait accepts for passing on only the probes of younger jobs, never clears the flag, and sets it if
  it began after the launch itself. So a probe can get through a chain of waits only if it's from a job
  that's younger than all of them. That the host then sends just those probes is only tested.
- A host's clock moves past the stamp on each message that it gets, and stamps each that it sends.
- A lock's queue is in order of arrival, only its holder's release takes the lock from the holder, and
  a request that it has already heard of or released is never queued again.

**Checked on every run,** by an observer that sees all hosts at once and also supplies the cycles in
the report: each aborted job is on a real cycle at that instant and is its youngest, and no two jobs
hold one resource. So no cycle loses two jobs, and queued jobs are spared. These aren't proved for
the system as a whole. Tests also check them on 10,000 random workloads against a hostile network.

**Only tested:** that every cycle is broken in the end, that a seed repeats its run, and the script
reader, the simulator and the report, with up to 100,000 jobs.

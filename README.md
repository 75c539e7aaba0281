# deadlock

Jobs on different hosts lock resources, and sometimes wait for each other in a circle that no one
host can see. This has the rules by which hosts find such a cycle and abort one job on it, and a
simulator that tries them on a network that loses, delays and repeats messages and crashes hosts.

    stet build
    tmp/main examples/cycle.txt

prints

    audit was aborted at 952ms, as the youngest job on this cycle:
      audit waits for orders, held by billing
      billing waits for stock, held by restock
      restock waits for ledger, held by audit

    JOB      HOST   START  OUTCOME
    billing  east   0s     finished at 1.033s
    restock  west   10ms   finished at 988ms
    audit    north  20ms   aborted at 952ms
    export   west   30ms   finished at 1.071s

    Jobs: 3 finished, 1 aborted, 0 unfinished
    Messages: 94 sent, 18 lost, 4 repeated

`--seed N` picks other faults, `--until 1h` lets the run go past 10 simulated minutes, and `-` reads
the script from standard input. `--trace` shows what each job and probe does:

    tmp/main examples/stale.txt --trace       # a probe comes home to a job that has moved on
    tmp/main examples/phantom.txt --trace     # a probe comes home round a cycle that never was
    tmp/main examples/second_lap.txt --trace  # and so does the one that's sent to confirm it

The exit code is 0 if every job finished or was aborted, 1 if some are unfinished, 2 for a bad
script or option, 3 if output was lost, and 4 if the hosts were caught breaking a rule.

## Scripts

| Statement | Meaning |
|-|-|
| `host east: orders, mail` | A host, and any resources that live on it. Declare them before you use them. |
| `job a on east at 10ms: lock mail, work 1s, unlock mail` | A job and its steps. It releases what it still holds when it ends. |
| `network at 1s for 2s: loss 20%, repeat 5%, delay 1ms..30ms` | Faults on every link. By default a message arrives once, after 1ms. |
| `link east to west at 1s for 2s: loss 100%` | The same for one direction of one link. |
| `crash east at 1s for 500ms` | The host is down for that time. |
| `retry 100ms` | How often hosts resend. This is the default. |
| `rerun a: after 1s, double up to 1m, limit 3` | Runs the job again if it's aborted. Without a name, it covers every job that has no line of its own. |
| `protect a` | The job is passed over when a cycle's victim is chosen. |

Without `at`, the time is 0s, and without `for`, it lasts forever. `#` begins a comment at the start
of a line, or after a space or a tab. Anywhere else it's an ordinary character, as in `row#1`. Lines
end in LF or CR LF. A carriage return with more text after it on its line is refused, even in a comment.

A `network` or `link` line may name each fault only once. Where such lines overlap, the later one wins
for the faults that it names, even a `network` line over a `link` line. If there are several `retry`
lines, the last wins.

A `rerun` line's items come in any order, and a job's own line takes nothing from the one without a name.
- `after TIME` is required. An aborted job pauses this long, and then starts again from its first step.
- `double up to TIME` makes each later pause twice the one before, but no longer than this.
- `limit N` is how many times the job may be run again. Without it there's no limit.

The report then has a paragraph for every abort, and a line that counts the reruns that have started.
A job's row says how its latest run went, as in `finished at 165ms, on run 2`. A job in its pause
shows `waits to start run 2`, and is unfinished.

A `protect` line names one job that an earlier line declares, and a job may have only one such line.
A cycle loses its youngest unprotected job, even if that's the oldest on it. If a younger job was
passed over, the abort's paragraph says `as the youngest unprotected job on this cycle`. **A protected
job can still be aborted** if every job on its cycle is protected: the cycle has to be broken, so it
loses its youngest. Protection doesn't make a job older, or move it ahead in the order of starts, in a
lock's queue or in the report.

## The rules that hosts follow

- **Probes.** A waiting job's probe goes to the host of the resource, and from there to the job that
  holds it. If that job is waiting too, it passes the probe on. A probe has three things: the wait
  that launched it, the logical time of its launch, and one flag. A job that holds no lock can't be
  on a cycle, so it sends no probe, and only repeats its request.
- **The victim** is the youngest unprotected job on the cycle, or the youngest if all are protected.
  The youngest is the one with the latest `at`, or in a tie the later line. A probe only gets past
  jobs that would be chosen after its own, and only ever aborts its own job when it comes home. A
  job's id says whether it's protected, so no host has to be told, or can forget.
- **Confirming.** Messages carry Lamport clocks. The flag is set if the probe passes a wait that began
  after its launch. If it comes home unflagged, all those waits overlapped, and the cycle is real. If
  it's flagged, the job sends a fresh one. src/probes.stet has the argument.
- **Retries.** At each retry a waiting job resends its request, its own probe, and the latest probe
  from each job behind it. So a loss costs one hop and not a whole lap. The price is traffic: a cycle
  of 300 jobs in the worst order takes about 2.5 million messages, and two seconds to simulate. A
  long chain of waiting jobs is costly too, even with no cycle, for as long as it waits.
- **Echoes.** A host's replies would never arrive if the way in and the way out worked in turns. So
  when it hears nothing from an asker for a whole retry, it echoes its latest replies at each retry,
  until their receipts come back. That covers a probe for a lock's holder while the asker still has a
  job in the queue, a grant that was asked for twice, and the acknowledgment of a release or word of a
  wait's end that was asked for three times. So it's enough that each direction keeps working for
  spells of three retries, even if no two work at once. Echoes and receipts count as messages.
- **Queues.** A lock queues requests as they arrive. A host repeats its requests in the order in which
  its jobs asked, whatever their age or protection, and also after a crash.
- **Ended waits.** A host that relays a probe asks the host that launched it whether that wait has
  ended. It asks at each retry until it's answered, and again within ten retries. Once it hears that
  the wait has ended, it drops its probes for good. Silence drops nothing, so loss costs a live
  probe none of its progress. When an aborted job's request is taken out of its queue, a recall also
  follows its probes along the chain, once, in case its host can no longer be asked.
- **Reruns.** A job keeps its age however often it's run, so in time all the jobs that it gives way
  to have ended, and it can't be a victim. Each request names its step, and steps are counted on
  through all of a job's runs. So whatever an earlier run left behind is just a late message about a
  step that's over.
- **Crashes.** Jobs, locks, the clock, what the host has heard of waits and the replies that it may
  echo are on disk and survive. The host loses its timers, the probes that its jobs were relaying and
  the messages that arrive while it's down. Work in progress starts again, and so does a pause.

src/hosts.stet has the rules, with jobs.stet, locks.stet, probes.stet, news.stet and reruns.stet, and
echoes.stet stands between a host and the network. promises.stet and safety/ are only for proofs, and
fleet.stet holds all the hosts together. The rest is the simulator.

## What it costs

Take five hosts and 200 accounts, with `network: loss 10%, repeat 5%, delay 1ms..20ms`. Start 2,000
jobs, 20ms apart, that each lock three random accounts and work 20ms after each. That takes 29,000
messages. With `crash h1 at 10s for 5s` it takes about 16 million, and 6 to 8 real seconds. Jobs pile
up during the outage, and then form long chains in which all hold locks. About 860 are aborted, and
the last job ends after 7 simulated minutes.

At 80% loss, a probe takes under two simulated minutes to go round a cycle of 100 jobs, if each job
and the resource that it holds are on different hosts. test/costs.sh has these runs.

With 50 accounts in place of 200, and no outage, those 2,000 jobs are crowded. Reruns get all of the
work done, but at a price, and need `--until 10h`:

| `rerun:` | Finished | Aborts | Most reruns of one job | Messages | Simulated time | Real time |
|-|-|-|-|-|-|-|
| no line | 667 | 1,333 | 0 | 4.8 million | 8 minutes | 2s |
| `after 50ms` | 2,000 | 88,356 | 137 | 429 million | 7.4 hours | 170s |
| `after 50ms, double up to 1m` | 2,000 | 53,686 | 60 | 255 million | 4.5 hours | 95s |
| `after 1s, double up to 1h` | 2,000 | 15,699 | 12 | 74 million | 1.8 hours | 30s |

So an abort costs about 4,800 messages either way, and doubling helps by making fewer of them, the
more so if the pauses can grow long enough to thin the crowd. The costliest run takes 120 MB of memory,
and prints 28 MB. Another seed can move these figures by 15%. `PROGRAM=tmp/main slow/crowded.sh`
repeats the three that have reruns.

## How sure is it?

**Proved of the whole system,** for any number of hosts and jobs, whatever is lost, delayed, repeated
or reordered, whenever hosts restart, and however often jobs are run again:
- A job is aborted only if, at that moment, it's on a cycle and is the youngest unprotected job
  there, or the youngest if all are protected. So a job that's only queued behind a cycle is spared.
- A protected job is never aborted while any job on its cycle is unprotected.
- A cycle never loses more than one job. It stays whole until its victim is aborted, and that ends it.
- Two jobs never hold the same resource.

src/fleet.stet has these claims, and safety/graph.stet says what a cycle is. They rest on one fact
about the network, that a message which arrives was really sent, and the simulator is proved to keep
to it, echoes included. The proof shows that the waits which an unflagged probe passed were all under
way at the logical time of its launch (safety/overlap.stet), and that such a cycle can't have come
apart since (safety/cycles.stet).

**Proved of each host,** for every input, leaving aside its echoes of what it has already sent:
- It aborts a job just when that job's latest probe, from the wait that it's still in, comes home
  unflagged by way of a lock that it holds. A wait that has ended never comes back, and its probes
  abort nobody.
- A wait and each probe that it launches are dated by the host's logical clock. The clock moves past
  the stamp on each message that the host gets, and stamps each that it sends.
- A job passes on only the probes of jobs that would be aborted before it, and only those that came
  by way of a lock that it holds. It never clears the flag, and sets it if its wait began after the
  launch. A lock sends each probe on to its holder unchanged.
- Whatever a job gives up is remembered until its release is acknowledged, even across a crash. Each
  retry sends all such releases and every wait's request. While there are any, the host has asked
  for its retry timer.
- A job that holds no lock sends no probe. For any other waiting job, each retry sends all of its
  probes, apart from those of waits that the host has heard have ended.
- Asked whether a wait has ended, it answers truly. It sends a recall only when that wait's release or
  word of its end arrives.
- At each retry it drops the probes that it relays for waits that an answer or a recall has said are
  over. It asks about the other waits, unless it has an answer on record.
- An abort gives up, for good, every request that the job has made so far. A grant, a probe or any
  other message that reaches the job's host about such a request changes no job's locks and aborts
  nobody.
- An abort is final just if the job has no rerun left. Otherwise the job keeps its age and any
  protection, uses one of its limit, and has a timer set for its pause. With `double up to`, the next
  pause is twice as long, up to that time.
- A job in its pause holds nothing and waits for no lock, and only that timer ends the pause. A
  restart sets the timer again in full, and uses up none of the limit.
- A lock queues requests in the order in which they reach it, and only its holder's release takes the
  lock from the holder. A release always takes its request out of the queue, and a request that the
  lock has already heard of or released is never queued again.

It's also proved that a script's jobs are listed by their start, which gives them their ages. The
compiler checks that the script reader, the simulator and the report use no real clock, fresh random
numbers or other input, so that a seed repeats its run.

**Where the proofs stop.** They don't say that a cycle is ever found, that a job ever gets its lock
or finishes, that a probe ever dies out, or that the program never panics. They assume that jobs, locks
and the clock survive a crash. They rely on the simulator to give each job a different age, and to
mark as protected just the jobs that the script protects. They cover what hosts do, and not what the
simulator prints about it.

**Checked on every run:** a host panics if it's given another host's message or job, or a job that
it has already started, which the proofs rely on. And an observer, which shares no rule with the
hosts, checks each lock and abort that they report against the graph of waits. It also supplies the
cycles in the report.

**Only tested:**
- That every cycle is broken in the end, and every job ends: on 10,000 random workloads against a
  hostile network, and 2,000 random scripts in the simulator.
- Which replies are echoed and when, and that every job ends though no two directions ever work at
  once: on 400 random scripts, and on cycles among up to eight hosts.
- That with no limit, a job that's run again finishes in the end: on 5,000 random workloads, in which
  any message may turn up again in a later run.
- That each job gets the pauses and the limit that its `rerun` line gives, on 2,000 random scripts.
- That the jobs which a script protects are the ones that hosts pass over, and that every job still
  ends, or with reruns finishes, on 2,000 random scripts. That they end or finish is also tested on
  6,000 random workloads against the hostile network.
- That a host repeats requests in the order in which they were made, and resumes work by age, on
  2,000 random workloads against the hostile network, with reruns and protection and without.
- That protection moves no job ahead in the report, and that it changes no start and no lock's turn
  before a script's first abort, with no random faults.
- That an ended wait's probes die out within 30 retries once the network behaves, on 2,000 random
  workloads, with reruns and without, and that a live wait's probes keep their progress under
  heavy loss.
- That a job takes the steps that its script gives, in order, and from the first on each run.
- That of two jobs that start together, the one on the later line is younger.
- That a long wait isn't slowed by the jobs around it, and that crashes leave no timers to pile up.
- The rest of the script reader, the simulator's faults and timers, the observer and the report, with
  up to 100,000 jobs.

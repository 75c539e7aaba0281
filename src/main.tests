// These tests run the real main on a simulated machine.
import server/scenarios { CommandResult, run_command, start_command, write_file }

const examples = embed "../examples/"

with scenarios

// Runs the scene on a new machine that has the tool and the examples.
fn with_tool(scene: fn()) {
  scenarios.run(main, autostart: false, () => {
    for (name, bytes) in examples { write_file(name, bytes) }
    scene()
  })
}

fn run_tool(arguments: Str, input: Str = "") -> CommandResult {
  var result = CommandResult {}
  with_tool(() => { result = run_command(arguments, input: input) })
  result
}

// Two jobs that deadlock on one host, and the same two with a host each.
const pair = """
  host a: x, y
  job old on a: lock x, work 10ms, lock y, work 30ms
  job young on a: lock y, work 10ms, lock x, work 5ms
  """

const remote_pair = pair.replace("x, y", "x\nhost b: y").replace("young on a", "young on b")

test "the report says who was aborted, and on what cycle" {
  stdout = """
    young was aborted at 102ms, as the youngest job on this cycle:
      young waits for x, held by old
      old waits for y, held by young

    JOB    HOST  START  OUTCOME
    old    a     0s     finished at 133ms
    young  b     0s     aborted at 102ms

    Jobs: 1 finished, 1 aborted, 0 unfinished
    Messages: 11 sent, 0 lost, 0 repeated

    """
  expect run_tool("-", remote_pair) == CommandResult { stdout }
}

test "jobs that can't finish are reported, with exit code 1" {
  stdout = """
    JOB    HOST  START  OUTCOME
    old    a     0s     still waits for y, held by young
    young  b     0s     still has work to do
    late   b     1s     not started

    Jobs: 0 finished, 0 aborted, 3 unfinished
    Messages: 39 sent, 0 lost, 0 repeated
    Hosts still down: b
    Stopped at 2s, the limit set by --until

    """
  expect run_tool("- --until 2s", "{remote_pair}\njob late on b at 1s\ncrash b at 5ms")
    == CommandResult { exit_code: 1, stdout }
}

test "--until isn't blamed for jobs on a host that's down for good" {
  input = """
    host a: x
    host b
    job j on b: lock x, work 1h
    job k on b at 2h: lock x
    crash b at 500ms
    """
  stdout = """
    JOB  HOST  START  OUTCOME
    j    b     0s     still has work to do
    k    b     7200s  not started

    Jobs: 0 finished, 0 aborted, 2 unfinished
    Messages: 2 sent, 0 lost, 0 repeated
    Hosts still down: b

    """
  expect run_tool("-", input) == CommandResult { exit_code: 1, stdout }
}

test "--until is named while a live host is still retrying" {
  stdout = """
    JOB  HOST  START  OUTCOME
    j    b     0s     still waits for x, which no job holds

    Jobs: 0 finished, 0 aborted, 1 unfinished
    Messages: 10 sent, 0 lost, 0 repeated
    Hosts still down: a
    Stopped at 1s, the limit set by --until

    """
  expect run_tool("- --until 1s", "host a: x\nhost b\njob j on b: lock x\ncrash a\n")
    == CommandResult { exit_code: 1, stdout }
}

test "a job that holds no lock repeats its request, and sends no probe" {
  input = """
    host a: x
    host b: y
    job first on a: lock x, work 950ms
    job second on b: lock y, unlock y, lock x
    """
  stdout = """
    JOB     HOST  START  OUTCOME
    first   a     0s     finished at 950ms
    second  b     0s     finished at 951ms

    Jobs: 2 finished, 0 aborted, 0 unfinished
    Messages: 12 sent, 0 lost, 0 repeated

    """
  expect run_tool("-", input) == CommandResult { stdout }
}

test "a seed gives the same run each time, and another seed another" {
  first = run_tool("cycle.txt --seed 7")
  expect first.exit_code == 0 and first.stdout.starts_with("audit was aborted")
  expect run_tool("cycle.txt --seed 7") == first
  expect run_tool("cycle.txt --seed 8") != first
}

test "the trace shows each lap and crash, and then the same report" {
  trace = """
          0s  a: old starts
          0s  a: old asks for x
          0s  b: young starts
          0s  b: young asks for y
          0s  a: old locks x
          0s  b: young locks y
        10ms  a: old asks for y
        10ms  b: young asks for x
        50ms  a: crashes
        70ms  a: restarts
       101ms  a: old passes on a probe from young
       102ms  b: young gets its probe back with the cycle confirmed, and is aborted
       103ms  a: old locks y
       133ms  a: old finishes
    """
  input = "{remote_pair}\ncrash a at 50ms for 20ms"
  expect run_tool("- --trace", input).stdout == "{trace}\n\n{run_tool("-", input).stdout}"
}

test "an aborted job's probe isn't passed on a minute later" {
  input = """
    host a: w, x, y, z
    job keeper on a: lock w, work 90.05s
    job old on a: lock x, work 10ms, lock z, work 60.05s, lock w
    job mid on a: lock y, work 10ms, lock x
    job young on a: lock z, work 10ms, lock y
    """
  stdout = """
          0s  a: keeper starts
          0s  a: keeper asks for w
          0s  a: old starts
          0s  a: old asks for x
          0s  a: mid starts
          0s  a: mid asks for y
          0s  a: young starts
          0s  a: young asks for z
          0s  a: keeper locks w
          0s  a: old locks x
          0s  a: mid locks y
          0s  a: young locks z
        10ms  a: old asks for z
        10ms  a: mid asks for x
        10ms  a: young asks for y
       100ms  a: old passes on a probe from mid
       100ms  a: mid passes on a probe from young
       100ms  a: old passes on a probe from young
       100ms  a: young gets its probe back with the cycle confirmed, and is aborted
       100ms  a: old locks z
      60.15s  a: old asks for w
       60.2s  a: old passes on a probe from mid
      90.05s  a: keeper finishes
      90.05s  a: old locks w
      90.05s  a: old finishes
      90.05s  a: mid locks x
      90.05s  a: mid finishes

    young was aborted at 100ms, as the youngest job on this cycle:
      young waits for y, held by mid
      mid waits for x, held by old
      old waits for z, held by young

    JOB     HOST  START  OUTCOME
    keeper  a     0s     finished at 90.05s
    old     a     0s     finished at 90.05s
    mid     a     0s     finished at 90.05s
    young   a     0s     aborted at 100ms

    Jobs: 3 finished, 1 aborted, 0 unfinished
    Messages: 0 sent, 0 lost, 0 repeated

    """
  expect run_tool("- --trace", input) == CommandResult { stdout }
}

test "the examples show a stale probe and a false cycle, and neither costs a job" {
  stale = run_tool("stale.txt --trace").stdout
  expect stale.contains("151ms  west: report asks for stock\n   501ms  west: report ignores its")
  expect stale.contains("Jobs: 3 finished, 0 aborted")

  phantom = run_tool("phantom.txt --trace").stdout
  expect phantom.contains("export gets its probe back, but it met a newer wait")
  expect phantom.contains("restock was aborted") and phantom.contains("2 finished, 1 aborted")
}

test "a second lap round a false cycle costs no job either" {
  result = run_tool("second_lap.txt --trace")
  expect result.exit_code == 0
  expect result.stdout.count("export gets its probe back, but it met a newer wait") == 2
  expect result.stdout.contains("\nrestock was aborted")
  expect result.stdout.contains("\nrestock2 was aborted")
  expect result.stdout.contains("Jobs: 3 finished, 2 aborted")
}

test "names may contain #, and their deadlock is found" {
  input = """
    #two rows
    host db: row#1, row#2 #both here
    job pay#1 on db: lock row#1, work 10ms, lock row#2\t# after a tab
    job pay#2 on db: lock row#2, work 10ms, lock row#1
    """
  stdout = """
    pay#2 was aborted at 100ms, as the youngest job on this cycle:
      pay#2 waits for row#1, held by pay#1
      pay#1 waits for row#2, held by pay#2

    JOB    HOST  START  OUTCOME
    pay#1  db    0s     finished at 100ms
    pay#2  db    0s     aborted at 100ms

    Jobs: 1 finished, 1 aborted, 0 unfinished
    Messages: 0 sent, 0 lost, 0 repeated

    """
  expect run_tool("-", input) == CommandResult { stdout }
}

test "lines may end in CR LF" {
  stdout = """
    JOB  HOST  START  OUTCOME
    j    a     0s     finished at 0s

    Jobs: 1 finished, 0 aborted, 0 unfinished
    Messages: 0 sent, 0 lost, 0 repeated

    """
  expect run_tool("-", "# one\r\nhost a: x # two\r\njob j on a: lock x\r\n")
    == CommandResult { stdout }
}

test "an aborted job pauses and runs again" {
  input = "{pair}\nrerun: after 50ms"
  stdout = """
          0s  a: old starts
          0s  a: old asks for x
          0s  a: young starts
          0s  a: young asks for y
          0s  a: old locks x
          0s  a: young locks y
        10ms  a: old asks for y
        10ms  a: young asks for x
       100ms  a: old passes on a probe from young
       100ms  a: young gets its probe back with the cycle confirmed, and is aborted
       100ms  a: old locks y
       130ms  a: old finishes
       150ms  a: young starts run 2
       150ms  a: young asks for y
       150ms  a: young locks y
       160ms  a: young asks for x
       160ms  a: young locks x
       165ms  a: young finishes

    young was aborted at 100ms, as the youngest job on this cycle:
      young waits for x, held by old
      old waits for y, held by young

    JOB    HOST  START  OUTCOME
    old    a     0s     finished at 130ms
    young  a     0s     finished at 165ms, on run 2

    Jobs: 2 finished, 0 aborted, 0 unfinished
    Reruns: 1, at most 1 for one job
    Messages: 0 sent, 0 lost, 0 repeated

    """
  expect run_tool("- --trace", input) == CommandResult { stdout }
}

test "a job keeps its age on a rerun, so one that was due later is the victim" {
  input = """
    rerun: after 50ms
    {pair}
    job late on a at 140ms: lock x, work 35ms, lock y
    """
  stdout = """
    young was aborted at 100ms, as the youngest job on this cycle:
      young waits for x, held by old
      old waits for y, held by young

    late was aborted at 200ms, as the youngest job on this cycle:
      late waits for y, held by young
      young waits for x, held by late

    JOB    HOST  START  OUTCOME
    old    a     0s     finished at 130ms
    young  a     0s     finished at 205ms, on run 2
    late   a     140ms  finished at 285ms, on run 2

    Jobs: 3 finished, 0 aborted, 0 unfinished
    Reruns: 2, at most 1 for one job
    Messages: 0 sent, 0 lost, 0 repeated

    """
  expect run_tool("-", input) == CommandResult { stdout }
}

test "a job in its pause is unfinished, and its rerun isn't counted yet" {
  input = """
    host a: x, y, p, q
    job old on a: lock x, work 10ms, lock y, unlock y, work 230ms, lock y, unlock y, work 230ms, lock y
    job young on a: lock y, work 10ms, lock x
    job old2 on a: lock p, work 10ms, lock q
    job young2 on a: lock q, work 10ms, lock p
    rerun young: after 0ms
    rerun young2: after 1s
    """
  stdout = """
    young was aborted at 100ms, as the youngest job on this cycle:
      young waits for x, held by old
      old waits for y, held by young

    young2 was aborted at 100ms, as the youngest job on this cycle:
      young2 waits for p, held by old2
      old2 waits for q, held by young2

    JOB     HOST  START  OUTCOME
    old     a     0s     still has work to do
    young   a     0s     still waits for x, held by old, on run 2
    old2    a     0s     finished at 100ms
    young2  a     0s     waits to start run 2

    Jobs: 1 finished, 0 aborted, 3 unfinished
    Reruns: 1, at most 1 for one job
    Messages: 0 sent, 0 lost, 0 repeated
    Stopped at 250ms, the limit set by --until

    """
  expect run_tool("- --until 250ms", input) == CommandResult { exit_code: 1, stdout }
}

test "each job's pauses double on their own, up to the longest" {
  input = """
    host a: x, y, p, q
    job old on a: lock x, work 10ms, lock y, unlock y, work 230ms, lock y, unlock y, work 230ms, lock y
    job young on a: lock y, work 10ms, lock x
    job old2 on a: lock p, work 10ms, lock q, unlock q, work 230ms, lock q
    job young2 on a: lock q, work 10ms, lock p
    rerun: double up to 70ms, after 30ms
    """
  stdout = """
    young was aborted at 100ms, as the youngest job on this cycle:
      young waits for x, held by old
      old waits for y, held by young

    young2 was aborted at 100ms, as the youngest job on this cycle:
      young2 waits for p, held by old2
      old2 waits for q, held by young2

    young was aborted at 400ms, as the youngest job on this cycle:
      young waits for x, held by old
      old waits for y, held by young

    young2 was aborted at 400ms, as the youngest job on this cycle:
      young2 waits for p, held by old2
      old2 waits for q, held by young2

    young was aborted at 700ms, as the youngest job on this cycle:
      young waits for x, held by old
      old waits for y, held by young

    JOB     HOST  START  OUTCOME
    old     a     0s     finished at 700ms
    young   a     0s     finished at 780ms, on run 4
    old2    a     0s     finished at 400ms
    young2  a     0s     finished at 470ms, on run 3

    Jobs: 4 finished, 0 aborted, 0 unfinished
    Reruns: 5, at most 3 for one job
    Messages: 0 sent, 0 lost, 0 repeated

    """
  expect run_tool("-", input) == CommandResult { stdout }
}

test "an abort is final once the job's limit is used up" {
  input = """
    host a: x, y, p, q
    job old on a: lock x, work 10ms, lock y, unlock y, work 230ms, lock y, unlock y, work 230ms, lock y
    job young on a: lock y, work 10ms, lock x
    job old2 on a: lock p, work 10ms, lock q
    job young2 on a: lock q, work 10ms, lock p
    rerun young: after 50ms, limit 1
    rerun: after 1s, limit 0
    """
  stdout = """
    young was aborted at 100ms, as the youngest job on this cycle:
      young waits for x, held by old
      old waits for y, held by young

    young2 was aborted at 100ms, as the youngest job on this cycle:
      young2 waits for p, held by old2
      old2 waits for q, held by young2

    young was aborted at 400ms, as the youngest job on this cycle:
      young waits for x, held by old
      old waits for y, held by young

    JOB     HOST  START  OUTCOME
    old     a     0s     finished at 630ms
    young   a     0s     aborted at 400ms, on run 2
    old2    a     0s     finished at 100ms
    young2  a     0s     aborted at 100ms

    Jobs: 2 finished, 2 aborted, 0 unfinished
    Reruns: 1, at most 1 for one job
    Messages: 0 sent, 0 lost, 0 repeated

    """
  expect run_tool("-", input) == CommandResult { stdout }
}

test "a crash begins a pause again, and uses up none of the limit" {
  input = "{pair}\nrerun young: after 50ms, double up to 1s, limit 1\ncrash a at 140ms for 1s"
  stdout = """
    young was aborted at 100ms, as the youngest job on this cycle:
      young waits for x, held by old
      old waits for y, held by young

    JOB    HOST  START  OUTCOME
    old    a     0s     finished at 130ms
    young  a     0s     finished at 1.205s, on run 2

    Jobs: 2 finished, 0 aborted, 0 unfinished
    Reruns: 1, at most 1 for one job
    Messages: 0 sent, 0 lost, 0 repeated

    """
  expect run_tool("-", input) == CommandResult { stdout }
}

test "a protected job is passed over, even if that leaves only the oldest" {
  input = "{pair}\nprotect young"
  stdout = """
    old was aborted at 100ms, as the youngest unprotected job on this cycle:
      old waits for y, held by young
      young waits for x, held by old

    JOB    HOST  START  OUTCOME
    old    a     0s     aborted at 100ms
    young  a     0s     finished at 105ms

    Jobs: 1 finished, 1 aborted, 0 unfinished
    Messages: 0 sent, 0 lost, 0 repeated

    """
  expect run_tool("-", input) == CommandResult { stdout }
}

test "a cycle loses its youngest unprotected job, and not one that's queued behind it" {
  input = """
    host a: p, q, r, s, t
    job one on a: lock p, work 10ms, lock q, work 5ms
    job two on a at 1ms: lock q, work 10ms, lock r, work 5ms
    job three on a at 2ms: lock r, work 10ms, lock s, work 5ms
    job four on a at 3ms: lock s, work 10ms, lock p, work 5ms
    protect four # month end
    protect three
    job behind on a at 20ms: lock t, lock p, work 5ms
    """
  stdout = """
    two was aborted at 100ms, as the youngest unprotected job on this cycle:
      two waits for r, held by three
      three waits for s, held by four
      four waits for p, held by one
      one waits for q, held by two

    JOB     HOST  START  OUTCOME
    one     a     0s     finished at 105ms
    two     a     1ms    aborted at 100ms
    three   a     2ms    finished at 115ms
    four    a     3ms    finished at 110ms
    behind  a     20ms   finished at 115ms

    Jobs: 4 finished, 1 aborted, 0 unfinished
    Messages: 0 sent, 0 lost, 0 repeated

    """
  expect run_tool("-", input) == CommandResult { stdout }
}

test "an abort only says 'unprotected' if a younger job was passed over" {
  input = """
    host a: x, y, p, q
    job old2 on a: lock p, work 10ms, lock q
    job young2 on a: lock q, work 10ms, lock p
    job old on a: lock x, work 10ms, lock y, work 30ms
    job young on a: lock y, work 10ms, lock x, work 5ms
    protect old2
    protect young
    """
  stdout = """
    young2 was aborted at 100ms, as the youngest job on this cycle:
      young2 waits for p, held by old2
      old2 waits for q, held by young2

    old was aborted at 100ms, as the youngest unprotected job on this cycle:
      old waits for y, held by young
      young waits for x, held by old

    JOB     HOST  START  OUTCOME
    old2    a     0s     finished at 100ms
    young2  a     0s     aborted at 100ms
    old     a     0s     aborted at 100ms
    young   a     0s     finished at 105ms

    Jobs: 2 finished, 2 aborted, 0 unfinished
    Messages: 0 sent, 0 lost, 0 repeated

    """
  expect run_tool("-", input) == CommandResult { stdout }
}

test "a job that's aborted in a protected one's place is run again" {
  input = "{pair}\nprotect young\nrerun: after 50ms"
  stdout = """
    old was aborted at 100ms, as the youngest unprotected job on this cycle:
      old waits for y, held by young
      young waits for x, held by old

    JOB    HOST  START  OUTCOME
    old    a     0s     finished at 190ms, on run 2
    young  a     0s     finished at 105ms

    Jobs: 2 finished, 0 aborted, 0 unfinished
    Reruns: 1, at most 1 for one job
    Messages: 0 sent, 0 lost, 0 repeated

    """
  expect run_tool("-", input) == CommandResult { stdout }
}

test "a protected job starts in its turn, and waits its turn for a lock" {
  input = """
    host a: x
    job first on a: lock x, work 10ms
    job second on a: lock x, work 10ms
    job third on a: lock x, work 10ms
    protect third
    """
  stdout = """
          0s  a: first starts
          0s  a: first asks for x
          0s  a: second starts
          0s  a: second asks for x
          0s  a: third starts
          0s  a: third asks for x
          0s  a: first locks x
        10ms  a: first finishes
        10ms  a: second locks x
        20ms  a: second finishes
        20ms  a: third locks x
        30ms  a: third finishes

    JOB     HOST  START  OUTCOME
    first   a     0s     finished at 10ms
    second  a     0s     finished at 20ms
    third   a     0s     finished at 30ms

    Jobs: 3 finished, 0 aborted, 0 unfinished
    Messages: 0 sent, 0 lost, 0 repeated

    """
  expect run_tool("- --trace", input) == CommandResult { stdout }
}

test "a cycle of protected jobs loses its youngest, in the usual words" {
  expect run_tool("-", "{remote_pair}\nprotect old\nprotect young") == run_tool("-", remote_pair)
}

test "a later network line wins over a link line" {
  input = """
    host a
    host b: x
    job j on a: lock x
    link a to b: loss 100%, delay 5ms
    network: loss 0%
    """
  stdout = """
    JOB  HOST  START  OUTCOME
    j    a     0s     finished at 6ms

    Jobs: 1 finished, 0 aborted, 0 unfinished
    Messages: 3 sent, 0 lost, 0 repeated

    """
  expect run_tool("-", input) == CommandResult { stdout }
}

test "each crash begins the work on its own host again" {
  input = """
    host a
    host b
    job long on a: work 1h
    job short on a: work 800ms, work 800ms
    job apart on b: work 1h
    crash a at 1s for 300ms
    crash a at 2s for 300ms
    crash a at 3s for 300ms
    """
  stdout = """
    JOB    HOST  START  OUTCOME
    long   a     0s     finished at 3603.3s
    short  a     0s     finished at 4.1s
    apart  b     0s     finished at 3600s

    Jobs: 3 finished, 0 aborted, 0 unfinished
    Messages: 0 sent, 0 lost, 0 repeated

    """
  expect run_tool("- --until 3h", input) == CommandResult { stdout }
}

test "a protected job's repeated request doesn't overtake an earlier one" {
  input = """
    host a: x, y
    host b: z
    job old on a: lock x, lock y, unlock x, unlock y, work 5s
    job first on a: lock z, work 1s
    job young on a: lock y, lock x, unlock x, unlock y, lock z, work 1s
    crash b for 1s
    rerun: after 0ms
    protect young
    """
  stdout = """
    old was aborted at 100ms, as the youngest unprotected job on this cycle:
      old waits for y, held by young
      young waits for x, held by old

    JOB    HOST  START  OUTCOME
    old    a     0s     still has work to do, on run 2
    first  a     0s     still has work to do
    young  a     0s     still waits for z, held by first

    Jobs: 0 finished, 0 aborted, 3 unfinished
    Reruns: 1, at most 1 for one job
    Messages: 22 sent, 0 lost, 0 repeated
    Stopped at 1.003s, the limit set by --until

    """
  expect run_tool("- --until 1003ms", input) == CommandResult { exit_code: 1, stdout }
}

test "a job that ends doesn't change the order of its host's repeated requests" {
  input = """
    host a
    host b: z
    job other on a: work 5ms
    job first on a: lock z, work 1s
    job second on a at 1ms: lock z, work 1s
    crash b for 1s
    """
  stdout = """
    JOB     HOST  START  OUTCOME
    other   a     0s     finished at 5ms
    first   a     0s     still has work to do
    second  a     1ms    still waits for z, held by first

    Jobs: 1 finished, 0 aborted, 2 unfinished
    Messages: 23 sent, 0 lost, 0 repeated
    Stopped at 1.003s, the limit set by --until

    """
  expect run_tool("- --until 1003ms", input) == CommandResult { exit_code: 1, stdout }
}

test "after a crash, requests are repeated in the order of asking, and not by age" {
  input = """
    host a
    host b: z
    job elder on a: work 50ms, lock z, work 1s
    job junior on a at 1ms: lock z, work 1s
    link a to b for 100ms: loss 100%
    crash a at 60ms for 500ms
    protect elder
    """
  stdout = """
    JOB     HOST  START  OUTCOME
    elder   a     0s     still waits for z, held by junior
    junior  a     1ms    still has work to do

    Jobs: 0 finished, 0 aborted, 2 unfinished
    Messages: 5 sent, 2 lost, 0 repeated
    Stopped at 563ms, the limit set by --until

    """
  expect run_tool("- --until 563ms", input) == CommandResult { exit_code: 1, stdout }
}

test "a script is read from a file, and its last retry line wins" {
  with_tool(() => {
    input = """
      host a: r
      host b
      job j on b: lock r
      crash a for 1s
      retry 50ms
      retry 700ms
      """
    stdout = """
      JOB  HOST  START  OUTCOME
      j    b     0s     finished at 1.402s

      Jobs: 1 finished, 0 aborted, 0 unfinished
      Messages: 5 sent, 0 lost, 0 repeated

      """
    write_file("slow.txt", input)
    expect run_command("slow.txt") == CommandResult { stdout }
  })
}

test "a grant is echoed once its link works, though the way back has failed" {
  input = """
    host a
    host b: x
    job j on a: lock x
    link b to a for 1s: loss 100%
    link a to b at 1s: loss 100%
    """
  stdout = """
    JOB  HOST  START  OUTCOME
    j    a     0s     finished at 1.102s

    Jobs: 1 finished, 0 aborted, 0 unfinished
    Messages: 25 sent, 14 lost, 0 repeated

    """
  expect run_tool("-", input) == CommandResult { stdout }
}

test "crashes that touch are one outage, and a job that's due meanwhile starts at the restart" {
  input = """
    host a
    job busy on a: work 2s
    job late on a at 1500ms: work 1s
    crash a at 1s for 2s
    crash a at 3s for 2s
    """
  stdout = """
          0s  a: busy starts
          1s  a: crashes
          5s  a: restarts
          5s  a: late starts
          6s  a: late finishes
          7s  a: busy finishes

    JOB   HOST  START  OUTCOME
    busy  a     0s     finished at 7s
    late  a     1.5s   finished at 6s

    Jobs: 2 finished, 0 aborted, 0 unfinished
    Messages: 0 sent, 0 lost, 0 repeated

    """
  expect run_tool("- --trace", input) == CommandResult { stdout }
}

test "a cycle on one host loses its youngest job if both are protected" {
  input = "{pair}\nprotect young\nprotect old"
  stdout = """
    young was aborted at 100ms, as the youngest job on this cycle:
      young waits for x, held by old
      old waits for y, held by young

    JOB    HOST  START  OUTCOME
    old    a     0s     finished at 130ms
    young  a     0s     aborted at 100ms

    Jobs: 1 finished, 1 aborted, 0 unfinished
    Messages: 0 sent, 0 lost, 0 repeated

    """
  expect run_tool("-", input) == CommandResult { stdout }
}

test "each copy of a repeated request is answered" {
  input = """
    host a: r
    host b
    job j on b: lock r
    link b to a: repeat 100%
    """
  stdout = """
    JOB  HOST  START  OUTCOME
    j    b     0s     finished at 2ms

    Jobs: 1 finished, 0 aborted, 0 unfinished
    Messages: 4 sent, 0 lost, 2 repeated

    """
  expect run_tool("- --seed 7", input) == CommandResult { stdout }
}

test "no job is said to hold a resource whose release hasn't arrived" {
  input = """
    host a: x
    host b
    job first on b: lock x, work 10ms
    job second on a at 20ms: lock x
    link b to a at 5ms: loss 100%
    """
  stdout = """
    JOB     HOST  START  OUTCOME
    first   b     0s     finished at 12ms
    second  a     20ms   still waits for x, which no job holds

    Jobs: 1 finished, 0 aborted, 1 unfinished
    Messages: 5 sent, 3 lost, 0 repeated
    Stopped at 250ms, the limit set by --until

    """
  expect run_tool("- --until 250ms", input) == CommandResult { exit_code: 1, stdout }
}

// The problem that the tool names as it refuses the script, with exit code 2 and no other output.
fn refusal(lines: [Str]) -> Text {
  result = run_tool("-", lines.join("\n"))
  expect result.exit_code == 2 and result.stdout == ""
  result.stderr.strip_prefix("deadlock: ")?.strip_suffix("\n") else panic("not the usual form")
}

test refusal {
  // Lines and comments
  ["# a comment\rhost a: x\rjob j on a: lock x\r"]            =>
    "line 1: the line has more text after a carriage return"
  ["host db: row", "job j on db: lock row# a comment"]        =>
    "line 2: expected 'lock RESOURCE', 'unlock RESOURCE' or 'work TIME', not 'lock row# a comment'"

  // Hosts and jobs
  ["host a", "host a"]                                        => "line 2: there's already a host named 'a'"
  ["host a: x", "job j on a: lock x, unlock x, lock x", "job k on a: lock x, work 1s, lock x"] =>
    "line 3: the job already holds 'x'"
  ["\u{feff}host a", "job j on a: work 1.5s", "job k on a: work 1.5ms"] =>
    "line 3: expected a time in whole milliseconds, such as 20ms or 1.5s, not '1.5ms'"

  // Faults
  ["host a", "host b: x", "job j on a: lock x", "network: loss 100%, delay 5ms, loss 0%"] =>
    "line 4: the line has 'loss' twice"
  ["host a", "host b: x", "link a to b at 1s for 2s: delay 5ms, delay 5ms", "job j on a: lock x"] =>
    "line 3: the line has 'delay' twice"
  ["network: repeat 5%, loss 1%, repeat 10%", "host a: x", "job j on a: lock x"] =>
    "line 1: the line has 'repeat' twice"

  // Reruns
  [pair, "rerun young: after 1s", "rerun: after 1s", "rerun young: after 2s"] =>
    "line 6: there's already a rerun line for 'young'"
  [pair, "rerun: after 2s, double up to 1s"]                  =>
    "line 4: 'double up to' can't be shorter than 'after'"

  // Protection
  ["host a: x", "protect late", "job late on a: lock x"]      =>
    "line 2: no earlier line declares the job 'late'"
  [pair, "protect young", "rerun: after 1s", "protect young"] =>
    "line 6: there's already a protect line for 'young'"
  [pair, "protect young always"]                              => "line 4: expected 'protect JOB'"
}

test "a missing file, one that isn't text and a bad option are refused with exit code 2" {
  with_tool(() => {
    expect run_command("x")
      == CommandResult { exit_code: 2, stderr: "deadlock: \"x\": no such file or folder\n" }

    write_file("binary", [u8(0xff)])
    expect run_command("binary")
      == CommandResult { exit_code: 2, stderr: "deadlock: the script isn't UTF-8\n" }
    expect run_command("cycle.txt --until 0s").exit_code == 2
  })
}

// No script can make the hosts break a rule, so that code is only tried here.
test "the exit codes are those in the README" {
  exits: List<Exit> = [:all_ended, :unfinished, :bad_input, :output_lost, :rule_broken]
  expect exits.map(exit => exit.code) == [0, 1, 2, 3, 4]
}

test "a reader that goes away ends the tool with 141" {
  with_tool(() => {
    process = start_command("cycle.txt")
    process.close_output()
    expect process.wait_for_exit(1m) == 141
  })
}

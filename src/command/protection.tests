// What the tool prints for scripts with protect lines.
import server/scenarios { CommandResult }
import ../main { pair, remote_pair, run_tool }

with scenarios

// The victim

test "a protected job is passed over, even if that leaves only the oldest" {
  input = "{pair}\nprotect young"
  stdout = """
    old was aborted at 100ms, as the youngest unprotected job on this cycle:
      old waits for y, held by young
      young waits for x, held by old

    JOB    HOST  START  OUTCOME
    old    a     0s     aborted at 100ms
    young  a     0s     finished at 105ms

    Jobs: 1 finished, 1 aborted, 0 unfinished
    Messages: 0 sent, 0 lost, 0 repeated

    """
  expect run_tool("-", input) == CommandResult { stdout }
}

test "a cycle loses its youngest unprotected job, and not one that's queued behind it" {
  input = """
    host a: p, q, r, s, t
    job one on a: lock p, work 10ms, lock q, work 5ms
    job two on a at 1ms: lock q, work 10ms, lock r, work 5ms
    job three on a at 2ms: lock r, work 10ms, lock s, work 5ms
    job four on a at 3ms: lock s, work 10ms, lock p, work 5ms
    protect four # month end
    protect three
    job behind on a at 20ms: lock t, lock p, work 5ms
    """
  stdout = """
    two was aborted at 100ms, as the youngest unprotected job on this cycle:
      two waits for r, held by three
      three waits for s, held by four
      four waits for p, held by one
      one waits for q, held by two

    JOB     HOST  START  OUTCOME
    one     a     0s     finished at 105ms
    two     a     1ms    aborted at 100ms
    three   a     2ms    finished at 115ms
    four    a     3ms    finished at 110ms
    behind  a     20ms   finished at 115ms

    Jobs: 4 finished, 1 aborted, 0 unfinished
    Messages: 0 sent, 0 lost, 0 repeated

    """
  expect run_tool("-", input) == CommandResult { stdout }
}

test "an abort only says 'unprotected' if a younger job was passed over" {
  input = """
    host a: x, y, p, q
    job old2 on a: lock p, work 10ms, lock q
    job young2 on a: lock q, work 10ms, lock p
    job old on a: lock x, work 10ms, lock y, work 30ms
    job young on a: lock y, work 10ms, lock x, work 5ms
    protect old2
    protect young
    """
  stdout = """
    young2 was aborted at 100ms, as the youngest job on this cycle:
      young2 waits for p, held by old2
      old2 waits for q, held by young2

    old was aborted at 100ms, as the youngest unprotected job on this cycle:
      old waits for y, held by young
      young waits for x, held by old

    JOB     HOST  START  OUTCOME
    old2    a     0s     finished at 100ms
    young2  a     0s     aborted at 100ms
    old     a     0s     aborted at 100ms
    young   a     0s     finished at 105ms

    Jobs: 2 finished, 2 aborted, 0 unfinished
    Messages: 0 sent, 0 lost, 0 repeated

    """
  expect run_tool("-", input) == CommandResult { stdout }
}

test "a cycle of protected jobs loses its youngest, in the usual words" {
  expect run_tool("-", "{remote_pair}\nprotect old\nprotect young") == run_tool("-", remote_pair)
}

test "a cycle on one host loses its youngest job if both are protected" {
  input = "{pair}\nprotect young\nprotect old"
  stdout = """
    young was aborted at 100ms, as the youngest job on this cycle:
      young waits for x, held by old
      old waits for y, held by young

    JOB    HOST  START  OUTCOME
    old    a     0s     finished at 130ms
    young  a     0s     aborted at 100ms

    Jobs: 1 finished, 1 aborted, 0 unfinished
    Messages: 0 sent, 0 lost, 0 repeated

    """
  expect run_tool("-", input) == CommandResult { stdout }
}

test "a job that's aborted in a protected one's place is run again" {
  input = "{pair}\nprotect young\nrerun: after 50ms"
  stdout = """
    old was aborted at 100ms, as the youngest unprotected job on this cycle:
      old waits for y, held by young
      young waits for x, held by old

    JOB    HOST  START  OUTCOME
    old    a     0s     finished at 190ms, on run 2
    young  a     0s     finished at 105ms

    Jobs: 2 finished, 0 aborted, 0 unfinished
    Reruns: 1, at most 1 for one job
    Messages: 0 sent, 0 lost, 0 repeated

    """
  expect run_tool("-", input) == CommandResult { stdout }
}

// Starts and queues

test "a protected job starts in its turn, and waits its turn for a lock" {
  input = """
    host a: x
    job first on a: lock x, work 10ms
    job second on a: lock x, work 10ms
    job third on a: lock x, work 10ms
    protect third
    """
  stdout = """
          0s  a: first starts
          0s  a: first asks for x
          0s  a: second starts
          0s  a: second asks for x
          0s  a: third starts
          0s  a: third asks for x
          0s  a: first locks x
        10ms  a: first finishes
        10ms  a: second locks x
        20ms  a: second finishes
        20ms  a: third locks x
        30ms  a: third finishes

    JOB     HOST  START  OUTCOME
    first   a     0s     finished at 10ms
    second  a     0s     finished at 20ms
    third   a     0s     finished at 30ms

    Jobs: 3 finished, 0 aborted, 0 unfinished
    Messages: 0 sent, 0 lost, 0 repeated

    """
  expect run_tool("- --trace", input) == CommandResult { stdout }
}

test "a protected job's repeated request doesn't overtake an earlier one" {
  input = """
    host a: x, y
    host b: z
    job old on a: lock x, lock y, unlock x, unlock y, work 5s
    job first on a: lock z, work 1s
    job young on a: lock y, lock x, unlock x, unlock y, lock z, work 1s
    crash b for 1s
    rerun: after 0ms
    protect young
    """
  stdout = """
    old was aborted at 100ms, as the youngest unprotected job on this cycle:
      old waits for y, held by young
      young waits for x, held by old

    JOB    HOST  START  OUTCOME
    old    a     0s     still has work to do, on run 2
    first  a     0s     still has work to do
    young  a     0s     still waits for z, held by first

    Jobs: 0 finished, 0 aborted, 3 unfinished
    Reruns: 1, at most 1 for one job
    Messages: 22 sent, 0 lost, 0 repeated
    Stopped at 1.003s, the limit set by --until

    """
  expect run_tool("- --until 1003ms", input) == CommandResult { exit_code: 1, stdout }
}

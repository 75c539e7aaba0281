// What the tool prints for scripts with rerun lines.
import server/scenarios { CommandResult }
import ../main { pair, run_tool }

with scenarios

test "an aborted job pauses and runs again" {
  input = "{pair}\nrerun: after 50ms"
  stdout = """
          0s  a: old starts
          0s  a: old asks for x
          0s  a: young starts
          0s  a: young asks for y
          0s  a: old locks x
          0s  a: young locks y
        10ms  a: old asks for y
        10ms  a: young asks for x
       100ms  a: old passes on a probe from young
       100ms  a: young gets its probe back with the cycle confirmed, and is aborted
       100ms  a: old locks y
       130ms  a: old finishes
       150ms  a: young starts run 2
       150ms  a: young asks for y
       150ms  a: young locks y
       160ms  a: young asks for x
       160ms  a: young locks x
       165ms  a: young finishes

    young was aborted at 100ms, as the youngest job on this cycle:
      young waits for x, held by old
      old waits for y, held by young

    JOB    HOST  START  OUTCOME
    old    a     0s     finished at 130ms
    young  a     0s     finished at 165ms, on run 2

    Jobs: 2 finished, 0 aborted, 0 unfinished
    Reruns: 1, at most 1 for one job
    Messages: 0 sent, 0 lost, 0 repeated

    """
  expect run_tool("- --trace", input) == CommandResult { stdout }
}

test "a job keeps its age on a rerun, so one that was due later is the victim" {
  input = """
    rerun: after 50ms
    {pair}
    job late on a at 140ms: lock x, work 35ms, lock y
    """
  stdout = """
    young was aborted at 100ms, as the youngest job on this cycle:
      young waits for x, held by old
      old waits for y, held by young

    late was aborted at 200ms, as the youngest job on this cycle:
      late waits for y, held by young
      young waits for x, held by late

    JOB    HOST  START  OUTCOME
    old    a     0s     finished at 130ms
    young  a     0s     finished at 205ms, on run 2
    late   a     140ms  finished at 285ms, on run 2

    Jobs: 3 finished, 0 aborted, 0 unfinished
    Reruns: 2, at most 1 for one job
    Messages: 0 sent, 0 lost, 0 repeated

    """
  expect run_tool("-", input) == CommandResult { stdout }
}

test "a job in its pause is unfinished, and its rerun isn't counted yet" {
  input = """
    host a: x, y, p, q
    job old on a: lock x, work 10ms, lock y, unlock y, work 230ms, lock y, unlock y, work 230ms, lock y
    job young on a: lock y, work 10ms, lock x
    job old2 on a: lock p, work 10ms, lock q
    job young2 on a: lock q, work 10ms, lock p
    rerun young: after 0ms
    rerun young2: after 1s
    """
  stdout = """
    young was aborted at 100ms, as the youngest job on this cycle:
      young waits for x, held by old
      old waits for y, held by young

    young2 was aborted at 100ms, as the youngest job on this cycle:
      young2 waits for p, held by old2
      old2 waits for q, held by young2

    JOB     HOST  START  OUTCOME
    old     a     0s     still has work to do
    young   a     0s     still waits for x, held by old, on run 2
    old2    a     0s     finished at 100ms
    young2  a     0s     waits to start run 2

    Jobs: 1 finished, 0 aborted, 3 unfinished
    Reruns: 1, at most 1 for one job
    Messages: 0 sent, 0 lost, 0 repeated
    Stopped at 250ms, the limit set by --until

    """
  expect run_tool("- --until 250ms", input) == CommandResult { exit_code: 1, stdout }
}

test "each job's pauses double on their own, up to the longest" {
  input = """
    host a: x, y, p, q
    job old on a: lock x, work 10ms, lock y, unlock y, work 230ms, lock y, unlock y, work 230ms, lock y
    job young on a: lock y, work 10ms, lock x
    job old2 on a: lock p, work 10ms, lock q, unlock q, work 230ms, lock q
    job young2 on a: lock q, work 10ms, lock p
    rerun: double up to 70ms, after 30ms
    """
  stdout = """
    young was aborted at 100ms, as the youngest job on this cycle:
      young waits for x, held by old
      old waits for y, held by young

    young2 was aborted at 100ms, as the youngest job on this cycle:
      young2 waits for p, held by old2
      old2 waits for q, held by young2

    young was aborted at 400ms, as the youngest job on this cycle:
      young waits for x, held by old
      old waits for y, held by young

    young2 was aborted at 400ms, as the youngest job on this cycle:
      young2 waits for p, held by old2
      old2 waits for q, held by young2

    young was aborted at 700ms, as the youngest job on this cycle:
      young waits for x, held by old
      old waits for y, held by young

    JOB     HOST  START  OUTCOME
    old     a     0s     finished at 700ms
    young   a     0s     finished at 780ms, on run 4
    old2    a     0s     finished at 400ms
    young2  a     0s     finished at 470ms, on run 3

    Jobs: 4 finished, 0 aborted, 0 unfinished
    Reruns: 5, at most 3 for one job
    Messages: 0 sent, 0 lost, 0 repeated

    """
  expect run_tool("-", input) == CommandResult { stdout }
}

test "an abort is final once the job's limit is used up" {
  input = """
    host a: x, y, p, q
    job old on a: lock x, work 10ms, lock y, unlock y, work 230ms, lock y, unlock y, work 230ms, lock y
    job young on a: lock y, work 10ms, lock x
    job old2 on a: lock p, work 10ms, lock q
    job young2 on a: lock q, work 10ms, lock p
    rerun young: after 50ms, limit 1
    rerun: after 1s, limit 0
    """
  stdout = """
    young was aborted at 100ms, as the youngest job on this cycle:
      young waits for x, held by old
      old waits for y, held by young

    young2 was aborted at 100ms, as the youngest job on this cycle:
      young2 waits for p, held by old2
      old2 waits for q, held by young2

    young was aborted at 400ms, as the youngest job on this cycle:
      young waits for x, held by old
      old waits for y, held by young

    JOB     HOST  START  OUTCOME
    old     a     0s     finished at 630ms
    young   a     0s     aborted at 400ms, on run 2
    old2    a     0s     finished at 100ms
    young2  a     0s     aborted at 100ms

    Jobs: 2 finished, 2 aborted, 0 unfinished
    Reruns: 1, at most 1 for one job
    Messages: 0 sent, 0 lost, 0 repeated

    """
  expect run_tool("-", input) == CommandResult { stdout }
}

test "a crash begins a pause again, and uses up none of the limit" {
  input = "{pair}\nrerun young: after 50ms, double up to 1s, limit 1\ncrash a at 140ms for 1s"
  stdout = """
    young was aborted at 100ms, as the youngest job on this cycle:
      young waits for x, held by old
      old waits for y, held by young

    JOB    HOST  START  OUTCOME
    old    a     0s     finished at 130ms
    young  a     0s     finished at 1.205s, on run 2

    Jobs: 2 finished, 0 aborted, 0 unfinished
    Reruns: 1, at most 1 for one job
    Messages: 0 sent, 0 lost, 0 repeated

    """
  expect run_tool("-", input) == CommandResult { stdout }
}

// What the tool prints when messages are lost or repeated, or hosts crash.
import server/scenarios { CommandResult }
import ../main { run_tool }

with scenarios

// The network

test "a later network line wins over a link line" {
  input = """
    host a
    host b: x
    job j on a: lock x
    link a to b: loss 100%, delay 5ms
    network: loss 0%
    """
  stdout = """
    JOB  HOST  START  OUTCOME
    j    a     0s     finished at 6ms

    Jobs: 1 finished, 0 aborted, 0 unfinished
    Messages: 3 sent, 0 lost, 0 repeated

    """
  expect run_tool("-", input) == CommandResult { stdout }
}

test "each copy of a repeated request is answered" {
  input = """
    host a: r
    host b
    job j on b: lock r
    link b to a: repeat 100%
    """
  stdout = """
    JOB  HOST  START  OUTCOME
    j    b     0s     finished at 2ms

    Jobs: 1 finished, 0 aborted, 0 unfinished
    Messages: 4 sent, 0 lost, 2 repeated

    """
  expect run_tool("- --seed 7", input) == CommandResult { stdout }
}

test "a grant is echoed once its link works, though the way back has failed" {
  input = """
    host a
    host b: x
    job j on a: lock x
    link b to a for 1s: loss 100%
    link a to b at 1s: loss 100%
    """
  stdout = """
    JOB  HOST  START  OUTCOME
    j    a     0s     finished at 1.102s

    Jobs: 1 finished, 0 aborted, 0 unfinished
    Messages: 25 sent, 14 lost, 0 repeated

    """
  expect run_tool("-", input) == CommandResult { stdout }
}

// Crashes

test "each crash begins the work on its own host again" {
  input = """
    host a
    host b
    job long on a: work 1h
    job short on a: work 800ms, work 800ms
    job apart on b: work 1h
    crash a at 1s for 300ms
    crash a at 2s for 300ms
    crash a at 3s for 300ms
    """
  stdout = """
    JOB    HOST  START  OUTCOME
    long   a     0s     finished at 3603.3s
    short  a     0s     finished at 4.1s
    apart  b     0s     finished at 3600s

    Jobs: 3 finished, 0 aborted, 0 unfinished
    Messages: 0 sent, 0 lost, 0 repeated

    """
  expect run_tool("- --until 3h", input) == CommandResult { stdout }
}

test "crashes that touch are one outage, and a job that's due meanwhile starts at the restart" {
  input = """
    host a
    job busy on a: work 2s
    job late on a at 1500ms: work 1s
    crash a at 1s for 2s
    crash a at 3s for 2s
    """
  stdout = """
          0s  a: busy starts
          1s  a: crashes
          5s  a: restarts
          5s  a: late starts
          6s  a: late finishes
          7s  a: busy finishes

    JOB   HOST  START  OUTCOME
    busy  a     0s     finished at 7s
    late  a     1.5s   finished at 6s

    Jobs: 2 finished, 0 aborted, 0 unfinished
    Messages: 0 sent, 0 lost, 0 repeated

    """
  expect run_tool("- --trace", input) == CommandResult { stdout }
}

// The order of repeated requests

test "a job that ends doesn't change the order of its host's repeated requests" {
  input = """
    host a
    host b: z
    job other on a: work 5ms
    job first on a: lock z, work 1s
    job second on a at 1ms: lock z, work 1s
    crash b for 1s
    """
  stdout = """
    JOB     HOST  START  OUTCOME
    other   a     0s     finished at 5ms
    first   a     0s     still has work to do
    second  a     1ms    still waits for z, held by first

    Jobs: 1 finished, 0 aborted, 2 unfinished
    Messages: 23 sent, 0 lost, 0 repeated
    Stopped at 1.003s, the limit set by --until

    """
  expect run_tool("- --until 1003ms", input) == CommandResult { exit_code: 1, stdout }
}

test "after a crash, requests are repeated in the order of asking, and not by age" {
  input = """
    host a
    host b: z
    job elder on a: work 50ms, lock z, work 1s
    job junior on a at 1ms: lock z, work 1s
    link a to b for 100ms: loss 100%
    crash a at 60ms for 500ms
    protect elder
    """
  stdout = """
    JOB     HOST  START  OUTCOME
    elder   a     0s     still waits for z, held by junior
    junior  a     1ms    still has work to do

    Jobs: 0 finished, 0 aborted, 2 unfinished
    Messages: 5 sent, 2 lost, 0 repeated
    Stopped at 563ms, the limit set by --until

    """
  expect run_tool("- --until 563ms", input) == CommandResult { exit_code: 1, stdout }
}

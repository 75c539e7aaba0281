// What the tool prints when jobs are unfinished, and when it names --until.
import server/scenarios { CommandResult }
import ../main { remote_pair, run_tool }

with scenarios

test "jobs that can't finish are reported, with exit code 1" {
  stdout = """
    JOB    HOST  START  OUTCOME
    old    a     0s     still waits for y, held by young
    young  b     0s     still has work to do
    late   b     1s     not started

    Jobs: 0 finished, 0 aborted, 3 unfinished
    Messages: 39 sent, 0 lost, 0 repeated
    Hosts still down: b
    Stopped at 2s, the limit set by --until

    """
  expect run_tool("- --until 2s", "{remote_pair}\njob late on b at 1s\ncrash b at 5ms")
    == CommandResult { exit_code: 1, stdout }
}

test "--until isn't blamed for jobs on a host that's down for good" {
  input = """
    host a: x
    host b
    job j on b: lock x, work 1h
    job k on b at 2h: lock x
    crash b at 500ms
    """
  stdout = """
    JOB  HOST  START  OUTCOME
    j    b     0s     still has work to do
    k    b     7200s  not started

    Jobs: 0 finished, 0 aborted, 2 unfinished
    Messages: 2 sent, 0 lost, 0 repeated
    Hosts still down: b

    """
  expect run_tool("-", input) == CommandResult { exit_code: 1, stdout }
}

test "--until is named while a live host is still retrying" {
  stdout = """
    JOB  HOST  START  OUTCOME
    j    b     0s     still waits for x, which no job holds

    Jobs: 0 finished, 0 aborted, 1 unfinished
    Messages: 10 sent, 0 lost, 0 repeated
    Hosts still down: a
    Stopped at 1s, the limit set by --until

    """
  expect run_tool("- --until 1s", "host a: x\nhost b\njob j on b: lock x\ncrash a\n")
    == CommandResult { exit_code: 1, stdout }
}

test "no job is said to hold a resource whose release hasn't arrived" {
  input = """
    host a: x
    host b
    job first on b: lock x, work 10ms
    job second on a at 20ms: lock x
    link b to a at 5ms: loss 100%
    """
  stdout = """
    JOB     HOST  START  OUTCOME
    first   b     0s     finished at 12ms
    second  a     20ms   still waits for x, which no job holds

    Jobs: 1 finished, 0 aborted, 1 unfinished
    Messages: 5 sent, 3 lost, 0 repeated
    Stopped at 250ms, the limit set by --until

    """
  expect run_tool("- --until 250ms", input) == CommandResult { exit_code: 1, stdout }
}
